// When the board shows overdue, and when it shows check.
import server/scenarios
import ../main { with_tool }
import ./helpers { outbound_on_the_5th, output_of, round_trip_on_the_5th }

with scenarios

test "an aircraft is overdue from the minute after its limit, and comes first" {
  with_tool(() => {
    log = """
      N1 1 OUT UA1 081330 ORD EWR
      N2 1 OUT UA2 081329 ORD EWR
      N3 1 OUT UA3 071400 SFO SYD
      N3 2 OFF UA3 071430 SFO
      N4 1 OUT UA4 071400 SFO SYD
      N4 2 OFF UA4 071429 SFO
      N5 1 OUT UA5 081100 ORD EWR
      N5 2 OFF UA5 081110 ORD
      N5 3 ON UA5 081300 EWR
      N6 1 OUT UA6 081200 ORD EWR
      N6 2 OFF UA6 081210 ORD
      N7 1 OUT UA7 081200 ORD EWR
      N7 2 OFF UA7 081209 ORD
      N8 1 OUT UA8 020800 ORD EWR
      N8 2 IN UA8 020820 ORD
      """

    expect output_of("board --at 2027-01-08T14:30", log) == """
      Fleet at 2027-01-08 14:30: 8 aircraft, 4 overdue
      aircraft  flight  flown  due               alert    location
      N2        UA2         0  2027-01-08 13:59  overdue  taxiing out at ORD for EWR since 2027-01-08 13:29
      N4        UA4         0  ?                 overdue  airborne from SFO for SYD since 2027-01-07 14:29
      N5        UA5       110  2027-01-08 13:30  overdue  taxiing in at EWR since 2027-01-08 13:00
      N7        UA7         0  2027-01-08 13:59  overdue  airborne from ORD for EWR since 2027-01-08 12:09
      N1        UA1         0  2027-01-08 14:00  -        taxiing out at ORD for EWR since 2027-01-08 13:30
      N3        UA3         0  ?                 -        airborne from SFO for SYD since 2027-01-07 14:30
      N6        UA6         0  2027-01-08 14:00  -        airborne from ORD for EWR since 2027-01-08 12:10
      N8        UA8         0  -                 -        parked at ORD since 2027-01-02 08:20

      """
  })
}

test "an aircraft that never lands is overdue, and warnings follow the rows" {
  with_tool(() => {
    log = """
      G-EUPB 2 OFF BA306 081300 LHR
      G-EUPA 1 OUT BA304 080800 LHR CDG
      G-EUPA 2 OFF BA304 080810 LHR
      G-EUPA 3 ON BA304 080900 CDG
      G-EUPA 4 IN BA304 080910 CDG
      G-EUPA 5 OUT BA305 081000 CDG LHR
      G-EUPA 6 OFF BA305 081015 CDG
      G-EUPA 8 IN BA305 081120 LHR
      G-EUPB 1 OUT BA306 081245 LHR CDG
      """

    scenarios.write_file("fleet.log", log)
    expect output_of("board fleet.log --at 2027-01-08T14:30", "") == """
      Fleet at 2027-01-08 14:30: 2 aircraft, 1 overdue
      aircraft  flight  flown  due               alert    location
      G-EUPB    BA306       0  2027-01-08 13:50  overdue  airborne from LHR for CDG since 2027-01-08 13:00
      G-EUPA    BA305    50+?  -                 -        parked at LHR since 2027-01-08 11:20

      G-EUPA missing: #7
      G-EUPA unreported: ON of BA305 (see #5)

      """
  })
}

test "a location that follows a gap is to be checked, and the gap is listed" {
  with_tool(() => {
    log = """
      G-A 1 OUT BA1 020800 LHR CDG
      G-A 200 OFF BA1 020810 LHR
      G-A 3 ON BA1 020900 CDG
      G-A 400 IN BA1 020910 CDG
      G-A 5 OUT BA2 070800 CDG LHR
      G-A 6 OFF BA2 070810 CDG
      G-B 1 OUT BA3 080800 LHR CDG
      G-B 2 OFF BA3 080810 LHR
      G-B 4 IN BA3 080910 CDG
      G-C 1 OUT BA4 080800 LHR CDG
      G-C 4 IN BA4 080910 CDG
      G-D 3 ON BA5 080900 CDG
      """

    expect output_of("board", log) == """
      Fleet at 2027-01-08 23:59: 4 aircraft, 1 overdue
      aircraft  flight  flown  due               alert    location
      G-D       BA5       0+?  2027-01-08 09:30  overdue  taxiing in at CDG since 2027-01-08 09:00
      G-A       BA1         0  -                 check    parked at CDG since 2027-01-02 09:10
      G-C       BA4       0+?  -                 check    parked at CDG since 2027-01-08 09:10
      G-B       BA3       0+?  -                 -        parked at CDG since 2027-01-08 09:10

      G-D missing: #1 to #2
      G-D unreported: OUT, OFF of BA5 (see #3)
      G-A missing: #7 to #199
      G-A missing: #201 to #399
      G-A unreported: OUT, ON of BA1 (see #200)
      G-C missing: #2 to #3
      G-C unreported: OFF, ON of BA4 (see #1)
      G-B missing: #3
      G-B unreported: ON of BA3 (see #1)

      """
  })
}

test "a new message with an old number is to be checked, and its dispute is listed" {
  with_tool(() => {
    log = """
      {round_trip_on_the_5th("G-A")}
      G-A 3 OUT BA3 080800 LHR CDG
      {round_trip_on_the_5th("G-B")}
      G-B 1 OUT BA3 070800 LHR CDG
      G-B 2 OFF BA3 070810 LHR
      """

    expect output_of("board", log) == """
      Fleet at 2027-01-08 23:59: 2 aircraft, 0 overdue
      aircraft  flight  flown  due  alert  location
      G-A       BA2         0  -    check  parked at LHR since 2027-01-05 11:10
      G-B       BA2         0  -    check  parked at LHR since 2027-01-05 11:10

      G-A disputed: #3 came in different versions, so none is used
      G-B disputed: #1 came in different versions, so none is used
      G-B disputed: #2 came in different versions, so none is used

      """
  })
}

test "a disputed movement counts from just after the location's time, up to the moment" {
  with_tool(() => {
    log = """
      {outbound_on_the_5th("G-A")}
      G-A 1 OUT BA2 081200 CDG LHR
      {outbound_on_the_5th("G-B")}
      G-B 1 OUT BA2 081201 CDG LHR
      {outbound_on_the_5th("G-C")}
      G-C 1 OUT BA2 050910 CDG LHR
      G-D 1 OUT BA1 050800 LHR CDG
      G-D 2 OFF BA1 050810 LHR
      G-D 3 ON BA1 050900 CDG
      G-D 1 IN BA1 050910 CDG
      {outbound_on_the_5th("G-E")}
      G-E 1 OUT BA2 081000 CDG LHR
      G-E 6 IN BA2 081030 CDG
      """

    expect output_of("board --at 2027-01-08T12:00", log) == """
      Fleet at 2027-01-08 12:00: 5 aircraft, 1 overdue
      aircraft  flight  flown  due               alert    location
      G-D       BA1         0  2027-01-05 09:30  overdue  taxiing in at CDG since 2027-01-05 09:00
      G-A       BA1         0  -                 check    parked at CDG since 2027-01-05 09:10
      G-B       BA1         0  -                 -        parked at CDG since 2027-01-05 09:10
      G-C       BA1         0  -                 -        parked at CDG since 2027-01-05 09:10
      G-E       BA2       0+?  -                 -        parked at CDG since 2027-01-08 10:30

      G-D disputed: #1 came in different versions, so none is used
      G-A disputed: #1 came in different versions, so none is used
      G-E missing: #5
      G-E unreported: OUT of BA2 (see #6)

      """
  })
}

test "a flight with no plan is to be checked once it outlasts every usual time" {
  with_tool(() => {
    log = """
      {round_trip_on_the_5th("G-A")}
      G-A 9 OUT BA3 080800 LHR CDG
      G-A 10 OFF BA3 080810 LHR
      G-A 11 ON BA3 080850 ORY
      G-A 12 OFF BA3 080930 ORY
      G-B 2 OFF BA4 082239 LHR
      G-C 2 OFF BA5 082238 LHR
      G-D 2 OFF BA6 072358 LHR
      G-E 1 OUT BA7 080800 LHR JFK
      G-E 2 OFF BA7 080810 LHR
      """

    expect output_of("board", log) == """
      Fleet at 2027-01-08 23:59: 5 aircraft, 1 overdue
      aircraft  flight  flown  due  alert    location
      G-D       BA6         0  ?    overdue  airborne from LHR since 2027-01-07 23:58
      G-A       BA3        40  ?    check    airborne from ORY since 2027-01-08 09:30
      G-C       BA5         0  ?    check    airborne from LHR since 2027-01-08 22:38
      G-B       BA4         0  ?    -        airborne from LHR since 2027-01-08 22:39
      G-E       BA7         0  ?    -        airborne from LHR for JFK since 2027-01-08 08:10

      G-C missing: #1
      G-C unreported: OUT of BA5 (see #2)
      G-B missing: #1
      G-B unreported: OUT of BA4 (see #2)

      """
  })
}

test "there's nothing to check with no location, a disputed COR, or no usual time to outlast" {
  with_tool(() => {
    log = """
      G-A 1 OUT BA1 080800 LHR CDG
      G-A 1 OUT BA2 081100 CDG LHR
      G-B 1 OUT BA3 050800 LHR CDG
      G-B 2 OFF BA3 050810 LHR
      G-B 3 ON BA3 050900 CDG
      G-B 4 IN BA3 050910 CDG
      G-B 2 COR 1 OUT BA4 081100 CDG LHR
      G-C 2 OFF BA5 080100 LHR
      """

    expect output_of("board --at 2027-01-08T12:00", log) == """
      Fleet at 2027-01-08 12:00: 3 aircraft, 0 overdue
      aircraft  flight  flown  due  alert  location
      G-A       -           0  -    -      location unknown
      G-B       BA3         0  -    -      parked at CDG since 2027-01-05 09:10
      G-C       BA5         0  ?    -      airborne from LHR since 2027-01-08 01:00

      G-A disputed: #1 came in different versions, so none is used
      G-C missing: #1
      G-C unreported: OUT of BA5 (see #2)

      """
  })
}
