// Which versions of a number are repeats, and which are disputed.
import server/scenarios
import ../main { with_tool }
import ./helpers { output_of }

with scenarios

test "a landing that's sent again with a fresh time keeps its first time" {
  with_tool(() => {
    log = """
      G-EUPA 1 OUT BA304 080730 LHR CDG
      G-EUPA 2 OFF BA304 080745 LHR
      G-EUPA 3 ON BA304 080840 CDG
      G-EUPA 3 ON BA304 080842 CDG
      G-EUPA 4 IN BA304 080848 CDG
      """

    expect output_of("history", log) == """
      G-EUPA: parked at CDG since 2027-01-08 08:48
        date        flight  from  plan  to   out    off    on     in     flown  outcome
        2027-01-08  BA304   LHR   CDG   CDG  07:30  07:45  08:40  08:48     55  as planned
        55 minutes flown

      """
  })
}

test "repeats may span an hour's end, but not more than 5 minutes" {
  with_tool(() => {
    log = """
      G-EUPA 1 OUT BA304 080730 LHR CDG
      G-EUPA 2 OFF BA304 080758 LHR
      G-EUPA 2 OFF BA304 080800 LHR
      G-EUPA 2 OFF BA304 080803 LHR
      G-EUPA 3 ON BA304 080850 CDG
      G-EUPA 4 IN BA304 080858 CDG
      G-EUPB 1 OUT BA306 080730 LHR CDG
      G-EUPB 2 OFF BA306 080758 LHR
      G-EUPB 2 OFF BA306 080801 LHR
      G-EUPB 2 OFF BA306 080804 LHR
      G-EUPB 3 ON BA306 080850 CDG
      G-EUPB 4 IN BA306 080858 CDG
      """

    expect output_of("history", log) == """
      G-EUPA: parked at CDG since 2027-01-08 08:58
        date        flight  from  plan  to   out    off    on     in     flown  outcome
        2027-01-08  BA304   LHR   CDG   CDG  07:30  07:58  08:50  08:58     52  as planned
        52 minutes flown

      G-EUPB: parked at CDG since 2027-01-08 08:58
        date        flight  from  plan  to   out    off  on     in     flown  outcome
        2027-01-08  BA306   LHR   CDG   CDG  07:30  -    08:50  08:58      ?  as planned
        0 minutes flown, not counting 1 journey marked ?
        disputed: #2 came in different versions, so none is used
        unreported: OFF of BA306 (see #1)

      """
  })
}

test "versions with other airports, or on either side of midnight, stay disputed" {
  with_tool(() => {
    log = """
      G-EUPA 1 OUT BA304 080730 LHR CDG
      G-EUPA 1 OUT BA304 080731 LHR ORY
      G-EUPA 2 OFF BA304 080745 LHR
      G-EUPA 3 ON BA304 080840 CDG
      G-EUPA 3 ON BA304 080841 CDG
      G-EUPA 3 ON BA304 080841 ORY
      G-EUPB 1 OUT BA306 072345 LHR CDG
      G-EUPB 2 OFF BA306 072359 LHR
      G-EUPB 2 OFF BA306 080001 LHR
      G-EUPB 3 ON BA306 080050 CDG
      G-EUPB 4 IN BA306 080058 CDG
      G-EUPB 4 IN BA306 080100 CDG
      """

    expect output_of("history", log) == """
      G-EUPA: airborne from LHR since 2027-01-08 07:45
        date        flight  from  plan  to  out  off    on  in  flown  outcome
        2027-01-08  BA304   LHR   -     -   -    07:45  -   -       ?  no arrival reported
        0 minutes flown, not counting 1 journey marked ?
        disputed: #1 came in different versions, so none is used
        disputed: #3 came in different versions, so none is used
        unreported: OUT of BA304 (see #2)

      G-EUPB: parked at CDG since 2027-01-08 00:58
        date        flight  from  plan  to   out    off  on       in       flown  outcome
        2027-01-07  BA306   LHR   CDG   CDG  23:45  -    00:50+1  00:58+1      ?  as planned
        0 minutes flown, not counting 1 journey marked ?
        disputed: #2 came in different versions, so none is used
        unreported: OFF of BA306 (see #1)

      """
  })
}

test "repeats can be corrected or canceled, but a COR with two times is disputed" {
  with_tool(() => {
    log = """
      G-EUPA 1 OUT BA304 080730 LHR CDG
      G-EUPA 2 OFF BA304 080745 LHR
      G-EUPA 2 OFF BA304 080746 LHR
      G-EUPA 3 ON BA304 080840 CDG
      G-EUPA 3 ON BA304 080842 CDG
      G-EUPA 4 IN BA304 080848 CDG
      G-EUPA 4 IN BA304 080849 CDG
      G-EUPA 5 COR 3 ON BA304 080843 CDG
      G-EUPA 6 CNL 4
      G-EUPA 7 COR 2 OFF BA304 080747 LHR
      G-EUPA 7 COR 2 OFF BA304 080748 LHR
      """

    expect output_of("history", log) == """
      G-EUPA: taxiing in at CDG since 2027-01-08 08:43
        date        flight  from  plan  to   out    off    on     in  flown  outcome
        2027-01-08  BA304   LHR   CDG   CDG  07:30  07:45  08:43  -      58  as planned, corrected by #5
        58 minutes flown
        disputed: #7 came in different versions, so none is used

      """
  })
}

test "an aircraft whose landing was sent again isn't overdue" {
  with_tool(() => {
    log = """
      G-EUPA 1 OUT BA304 080730 LHR CDG
      G-EUPA 2 OFF BA304 080745 LHR
      G-EUPA 3 ON BA304 080835 CDG
      G-EUPA 4 IN BA304 080843 CDG
      G-EUPB 1 OUT BA306 080930 LHR CDG
      G-EUPB 2 OFF BA306 080945 LHR
      G-EUPB 3 ON BA306 081040 CDG
      G-EUPB 3 ON BA306 081042 CDG
      G-EUPB 4 IN BA306 081050 CDG
      G-EUPB 4 IN BA306 081051 CDG
      """

    expect output_of("board --at 2027-01-08T11:10", log) == """
      Fleet at 2027-01-08 11:10: 2 aircraft, 0 overdue
      aircraft  flight  flown  due  alert  location
      G-EUPA    BA304      50  -    -      parked at CDG since 2027-01-08 08:43
      G-EUPB    BA306      55  -    -      parked at CDG since 2027-01-08 10:50

      """
  })
}
