// How corrections are applied, and which ones are warned of.
import server/scenarios
import ../main { with_tool }
import ./helpers { history_of, output_of, round_trip_on_the_5th }

with scenarios

test "a correction may arrive first, stand in for a lost message, or restore a canceled one" {
  with_tool(() => {
    log = """
      G-A 7 COR 3 ON BA1 080905 CDG
      G-A 6 CNL 3
      G-A 5 COR 2 OFF BA1 080812 LHR
      G-A 4 IN BA1 080910 CDG
      G-A 3 ON BA1 080900 CDG
      G-A 1 OUT BA1 080800 LHR CDG
      G-B 4 CNL 2
      G-B 1 OUT BA2 080800 LHR CDG
      G-B 2 OFF BA2 080810 LHR
      G-B 3 IN BA2 080830 LHR
      """

    expect output_of("history", log) == """
      G-A: parked at CDG since 2027-01-08 09:10
        date        flight  from  plan  to   out    off    on     in     flown  outcome
        2027-01-08  BA1     LHR   CDG   CDG  08:00  08:12  09:05  09:10     53  as planned, corrected by #5 #7
        53 minutes flown

      G-B: parked at LHR since 2027-01-08 08:30
        date        flight  from  plan  to   out    off  on  in     flown  outcome
        2027-01-08  BA2     LHR   CDG   LHR  08:00  -    -   08:30      0  returned to gate
        0 minutes flown

      """
  })
}

test "a correction that names a disputed correction doesn't add a movement" {
  with_tool(() => {
    lines = [
      "1 OUT U21 080850 LHR CDG",
      "2 OFF U21 080900 LHR",
      "3 ON U21 080955 CDG",
      "4 IN U21 081005 CDG",
      "5 COR 2 OFF U21 080901 LHR",
      "5 COR 2 OFF U21 080902 LHR",
      each("6 COR 5 OFF U21 080902 LHR", "6 CNL 5"),
    ]

    expect history_of(lines) == """
      N12: parked at CDG since 2027-01-08 10:05
        date        flight  from  plan  to   out    off    on     in     flown  outcome
        2027-01-08  U21     LHR   CDG   CDG  08:50  09:00  09:55  10:05     55  as planned
        55 minutes flown
        disputed: #5 came in different versions, so none is used
        not applied: #6 names a correction, and not a movement

      """
  })
}

// The COR was meant for #11.
const wrong_number = """
  {round_trip_on_the_5th("G-A")}
  G-A 9 OUT BA3 080800 LHR CDG
  G-A 10 OFF BA3 080810 LHR
  G-A 11 ON BA3 080850 CDG
  G-A 12 IN BA3 080910 CDG
  G-A 13 COR 1 ON BA3 080900 CDG
  """

test "a correction is doubted just if it stands, and changes the flight and the day" {
  with_tool(() => {
    log = """
      {wrong_number}
      G-B 1 OUT BA7 080800 LHR CDG
      G-B 2 OFF BA1 180810 LHR
      G-B 3 ON BA1 080900 CDG
      G-B 4 IN BA1 080910 CDG
      G-B 5 COR 1 OUT BA1 080800 LHR CDG
      G-B 6 COR 2 OFF BA1 080810 LHR
      G-C 1 OUT BA7 180800 LHR CDG
      G-C 2 OFF BA7 180810 LHR
      G-C 3 ON BA1 080900 CDG
      G-C 4 IN BA1 080910 CDG
      G-C 5 COR 2 OFF BA1 080810 LHR
      G-C 6 COR 1 OUT BA1 080800 LHR CDG
      G-C 7 CNL 5
      G-D 1 OUT BA1 080800 LHR CDG
      G-D 2 OFF BA1 080810 LHR
      G-D 3 ON BA1 080900 CDG
      G-D 4 IN BA1 080910 CDG
      G-D 5 COR 1 ON BA9 090900 CDG
      G-D 6 COR 1 OUT BA1 080800 LHR CDG
      """

    expect output_of("history", log) == """
      G-A: parked at CDG since 2027-01-08 09:10
        date        flight  from  plan  to   out    off    on     in     flown  outcome
        2026-12-08  BA3     -     -     CDG  -      -      09:00  -          ?  arrived, plan unknown, corrected by #13
        2027-01-05  BA1     LHR   -     CDG  -      08:10  09:00  09:10     50  arrived, plan unknown
        2027-01-05  BA2     CDG   LHR   LHR  10:00  10:10  11:00  11:10     50  as planned
        2027-01-08  BA3     LHR   CDG   CDG  08:00  08:10  08:50  09:10     40  as planned
        140 minutes flown, not counting 1 journey marked ?
        doubted: #13 changes the flight and the day of #1
        unreported: OUT, OFF, IN of BA3 (see #1)
        unreported: how it got from CDG (#1) to LHR (#2)
        unreported: OUT of BA1 (see #2)

      G-B: parked at CDG since 2027-01-08 09:10
        date        flight  from  plan  to   out    off    on     in     flown  outcome
        2027-01-08  BA1     LHR   CDG   CDG  08:00  08:10  09:00  09:10     50  as planned, corrected by #5 #6
        50 minutes flown

      G-C: parked at CDG since 2027-01-08 09:10
        date        flight  from  plan  to   out    off    on     in     flown  outcome
        2027-01-08  BA1     LHR   CDG   CDG  08:00  08:10  09:00  09:10     50  as planned, corrected by #5 #6
        50 minutes flown
        not applied: #7 names a correction, and not a movement
        doubted: #5 changes the flight and the day of #2
        doubted: #6 changes the flight and the day of #1

      G-D: parked at CDG since 2027-01-08 09:10
        date        flight  from  plan  to   out    off    on     in     flown  outcome
        2027-01-08  BA1     LHR   CDG   CDG  08:00  08:10  09:00  09:10     50  as planned, corrected by #6
        50 minutes flown

      """
  })
}

test "the board warns of a correction that changes the flight and the day" {
  with_tool(() => {
    expect output_of("board", wrong_number) == """
      Fleet at 2027-01-08 23:59: 1 aircraft, 0 overdue
      aircraft  flight  flown  due  alert  location
      G-A       BA3        40  -    -      parked at CDG since 2027-01-08 09:10

      G-A doubted: #13 changes the flight and the day of #1

      """
  })
}
