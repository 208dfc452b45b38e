// Where a history's heading places an aircraft, and how it passes over strays.
import server/scenarios
import ../main { with_tool }
import ./helpers { history_of, output_of }

with scenarios

test "the last movement gives the location" {
  with_tool(() => {
    expect history_of(["1 OUT U21 080850 LHR CDG"]).lines()[0]
      == "N12: taxiing out at LHR for CDG since 2027-01-08 08:50"
    expect history_of(["2 OFF U21 080900 LHR"]).lines()[0]
      == "N12: airborne from LHR since 2027-01-08 09:00"
    expect history_of(["3 ON U21 080955 CDG"]).lines()[0]
      == "N12: taxiing in at CDG since 2027-01-08 09:55"
    expect history_of(["1 OFF U21 080900 LHR", "2 CNL 1"])
      == "N12: location unknown\n  0 minutes flown\n"
  })
}

test "a takeoff with a garbled number doesn't show a parked aircraft as airborne" {
  with_tool(() => {
    log = """
      G-EUPA 1 OUT BA304 080800 LHR CDG
      G-EUPA 200 OFF BA304 080810 LHR
      G-EUPA 3 ON BA304 080900 CDG
      G-EUPA 4 IN BA304 080910 CDG
      """

    expect output_of("history", log) == """
      G-EUPA: parked at CDG since 2027-01-08 09:10, unless #200 is right
        date        flight  from  plan  to   out    off  on     in     flown  outcome
        2027-01-08  BA304   LHR   CDG   CDG  08:00  -    09:00  09:10      ?  as planned
        ?           BA304   LHR   -     -    -      ?    -      -          ?  no arrival reported
        0 minutes flown, not counting 2 journeys marked ?
        missing: #2
        missing: #5 to #199
        unreported: OFF of BA304 (see #1)
        unreported: how it got from CDG (#4) to LHR (#200)
        unreported: OUT of BA304 (see #200)
        doubted: #200 says 080810, which is out of order

      """
  })
}

test "the location follows later flights, past several stray movements" {
  with_tool(() => {
    log = """
      G-EUPA 1 OUT BA304 080800 LHR CDG
      G-EUPA 200 OFF BA304 080810 LHR
      G-EUPA 3 ON BA304 080900 CDG
      G-EUPA 4 IN BA304 080910 CDG
      G-EUPA 5 OUT BA305 081000 CDG LHR
      G-EUPA 60 OFF BA305 081015 CDG
      G-EUPA 7 ON BA305 081110 LHR
      G-EUPA 8 IN BA305 081120 LHR
      G-EUPA 9 OUT BA430 081300 LHR AMS
      G-EUPA 10 OFF BA430 081320 LHR
      """

    expect output_of("history", log) == """
      G-EUPA: airborne from LHR for AMS since 2027-01-08 13:20, unless #200 is right
        date        flight  from  plan  to   out    off    on     in     flown  outcome
        2027-01-08  BA304   LHR   CDG   CDG  08:00  -      09:00  09:10      ?  as planned
        2027-01-08  BA305   CDG   LHR   LHR  10:00  -      11:10  11:20      ?  as planned
        2027-01-08  BA430   LHR   AMS   -    13:00  13:20  -      -          ?  no arrival reported
        ?           BA305   CDG   -     -    -      ?      -      -          ?  no arrival reported
        ?           BA304   LHR   -     -    -      ?      -      -          ?  no arrival reported
        0 minutes flown, not counting 5 journeys marked ?
        missing: #2
        missing: #6
        missing: #11 to #59
        missing: #61 to #199
        unreported: OFF of BA304 (see #1)
        unreported: OFF of BA305 (see #5)
        unreported: ON, IN of BA430 (see #9)
        unreported: OUT, ON, IN of BA305 (see #60)
        doubted: #60 says 081015, which is out of order
        unreported: OUT of BA304 (see #200)
        doubted: #200 says 080810, which is out of order

      """
  })
}

test "a stray needs both a doubted time and two missing numbers, and may be all there is" {
  with_tool(() => {
    log = """
      N1 1 OUT UA1 080800 ORD EWR
      N1 2 OFF UA1 080810 ORD
      N1 4 IN UA1 080010 EWR
      N2 1 OUT UA2 080800 ORD EWR
      N2 2 OFF UA2 080810 ORD
      N2 9 IN UA3 081500 BOS
      N3 1 OUT UA4 080800 ORD EWR
      N3 3 ON UA4 081000 EWR
      N3 6 OFF UA4 080810 ORD
      N4 3 ON UA5 081000 EWR
      N4 6 OFF UA5 080810 ORD
      """

    expect output_of("history", log) == """
      N1: parked at EWR
        date        flight  from  plan  to   out    off    on  in  flown  outcome
        2027-01-08  UA1     ORD   EWR   EWR  08:00  08:10  -   ?       ?  as planned
        0 minutes flown, not counting 1 journey marked ?
        missing: #3
        unreported: ON of UA1 (see #1)
        doubted: #4 says 080010, which is out of order

      N2: parked at BOS since 2027-01-08 15:00
        date        flight  from  plan  to   out    off    on  in     flown  outcome
        2027-01-08  UA2     ORD   EWR   -    08:00  08:10  -   -          ?  no arrival reported
        2027-01-08  UA3     -     -     BOS  -      -      -   15:00      ?  parked, may not have flown
        0 minutes flown, not counting 2 journeys marked ?
        missing: #3 to #8
        unreported: ON, IN of UA2 (see #1)
        unreported: OUT of UA3 (see #9)

      N3: taxiing in at EWR, unless #6 is right
        date        flight  from  plan  to   out    off  on  in  flown  outcome
        2027-01-08  UA4     ORD   EWR   EWR  08:00  -    ?   -       ?  as planned
        ?           UA4     ORD   -     -    -      ?    -   -       ?  no arrival reported
        0 minutes flown, not counting 2 journeys marked ?
        missing: #2
        missing: #4 to #5
        unreported: OFF of UA4 (see #1)
        doubted: #3 says 081000, which is out of order
        unreported: how it got from EWR (#3) to ORD (#6)
        doubted: #6 says 080810, which is out of order

      N4: airborne from ORD
        date  flight  from  plan  to   out  off  on  in  flown  outcome
        ?     UA5     -     -     EWR  -    -    ?   -       ?  arrived, plan unknown
        ?     UA5     ORD   -     -    -    ?    -   -       ?  no arrival reported
        0 minutes flown, not counting 2 journeys marked ?
        missing: #1 to #2
        missing: #4 to #5
        unreported: OUT, OFF of UA5 (see #3)
        doubted: #3 says 081000, which is out of order
        unreported: how it got from EWR (#3) to ORD (#6)
        doubted: #6 says 080810, which is out of order

      """
  })
}
