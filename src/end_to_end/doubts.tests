// Times that are out of order, and journeys that would take over a day.
import server/scenarios
import ../main { with_tool }
import ./helpers { history_of, output_of }

with scenarios

test "journeys whose times overlap aren't shown overlapping" {
  with_tool(() => {
    first = [
      "1 OUT U21 080850 LHR CDG",
      "2 OFF U21 080900 LHR",
      "3 ON U21 081000 CDG",
      "4 IN U21 081010 CDG",
    ]
    second = ["5 OUT U22 080930 CDG LHR", "6 OFF U22 080940 CDG", "7 ON U22 081200 LHR"]
    expect history_of(first[..] + second) == """
      N12: taxiing in at LHR since 2027-01-08 12:00
        date        flight  from  plan  to   out    off    on     in  flown  outcome
        2027-01-08  U21     LHR   CDG   CDG  08:50  09:00  ?      ?       ?  as planned
        2027-01-08  U22     CDG   LHR   LHR  ?      ?      12:00  -       ?  as planned
        0 minutes flown, not counting 2 journeys marked ?
        doubted: #3 says 081000, which is out of order
        doubted: #4 says 081010, which is out of order
        doubted: #5 says 080930, which is out of order
        doubted: #6 says 080940, which is out of order

      """
  })
}

test "a clock that's set back in flight doesn't add weeks of flying" {
  with_tool(() => {
    lines = [
      "1 OUT U21 080850 LHR CDG",
      "2 OFF U21 080900 LHR",
      "3 ON U21 051000 CDG",
      "4 IN U21 051010 CDG",
    ]
    expect history_of(lines).lines()[3..] == [
      "  0 minutes flown, not counting 1 journey marked ?",
      "  doubted: U21 (see #1) would have flown for over a day",
    ]
  })
}

const slow_taxi = """
  G-EUPA 1 OUT BA304 180800 LHR CDG
  G-EUPA 2 OFF BA304 080810 LHR
  G-EUPA 3 ON BA304 080900 CDG
  G-EUPA 4 IN BA304 080910 CDG
  """

test "a 21-day taxi is doubted, and isn't compared, until it's corrected" {
  with_tool(() => {
    expect output_of("history", slow_taxi) == """
      G-EUPA: parked at CDG since 2027-01-08 09:10
        date        flight  from  plan  to   out    off       on        in        flown  outcome
        2026-12-18  BA304   LHR   CDG   CDG  08:00  08:10+21  09:00+21  09:10+21     50  as planned
        50 minutes flown
        doubted: BA304 (see #1) would have taken over a day

      """

    expect output_of("compare", slow_taxi)
      == "Ordinary flights: 0 the same, 0 different. Other journeys, not compared: 1.\n"
    expect output_of("history", "G-EUPA 5 COR 1 OUT BA304 080800 LHR CDG\n{slow_taxi}") == """
      G-EUPA: parked at CDG since 2027-01-08 09:10
        date        flight  from  plan  to   out    off    on     in     flown  outcome
        2027-01-08  BA304   LHR   CDG   CDG  08:00  08:10  09:00  09:10     50  as planned, corrected by #5
        50 minutes flown

      """
  })
}

test "any kind of journey that takes over 24 hours gets one warning" {
  with_tool(() => {
    log = """
      N1 1 OUT UA1 070910 ORD EWR
      N1 2 OFF UA1 080710 ORD
      N1 3 ON UA1 080900 EWR
      N1 4 IN UA1 080910 EWR
      N2 1 OUT UA2 070800 ORD EWR
      N2 2 IN UA2 080801 ORD
      N3 1 OUT UA3 070800 ORD EWR
      N3 2 OFF UA3 070810 ORD
      N3 3 ON UA3 081000 EWR
      N3 4 IN UA3 081010 EWR
      N4 2 OFF UA4 030810 ORD
      N4 3 ON UA4 031000 EWR
      N4 4 IN UA4 081010 EWR
      """

    expect output_of("history", log) == """
      N1: parked at EWR since 2027-01-08 09:10
        date        flight  from  plan  to   out    off      on       in       flown  outcome
        2027-01-07  UA1     ORD   EWR   EWR  09:10  07:10+1  09:00+1  09:10+1    110  as planned
        110 minutes flown

      N2: parked at ORD since 2027-01-08 08:01
        date        flight  from  plan  to   out    off  on  in       flown  outcome
        2027-01-07  UA2     ORD   EWR   ORD  08:00  -    -   08:01+1      0  returned to gate
        0 minutes flown
        doubted: UA2 (see #1) would have taken over a day

      N3: parked at EWR since 2027-01-08 10:10
        date        flight  from  plan  to   out    off    on       in       flown  outcome
        2027-01-07  UA3     ORD   EWR   EWR  08:00  08:10  10:00+1  10:10+1      ?  as planned
        0 minutes flown, not counting 1 journey marked ?
        doubted: UA3 (see #1) would have flown for over a day

      N4: parked at EWR since 2027-01-08 10:10
        date        flight  from  plan  to   out  off    on     in       flown  outcome
        2027-01-03  UA4     ORD   -     EWR  -    08:10  10:00  10:10+5    110  arrived, plan unknown
        110 minutes flown
        missing: #1
        unreported: OUT of UA4 (see #2)
        doubted: UA4 (see #2) would have taken over a day

      """

    expect output_of("compare", "{slow_taxi}\n{log}")
      == "Ordinary flights: 1 the same, 0 different. Other journeys, not compared: 4.\n"
  })
}
