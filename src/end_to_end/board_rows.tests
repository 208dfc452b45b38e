// The board's locations, minutes and due times, at the end of a log and at a past moment.
import server/scenarios { CommandResult, run_command }
import ../main { with_tool }
import ./helpers { output_of, round_trip_on_the_5th }

with scenarios

test "the board shows each aircraft at the moment" {
  with_tool(() => {
    expect run_command("board log --today 2027-01-01 --at 2026-12-31T23:30") == CommandResult {
      stdout: """
        Fleet at 2026-12-31 23:30: 2 aircraft, 0 overdue
        aircraft  flight  flown  due               alert  location
        G-EUPA    BA305      55  2026-12-31 23:50  -      taxiing out at CDG for LHR since 2026-12-31 23:20
        N512UA    UA90      0+?  -                 -      parked at EWR since 2026-12-31 23:15

        N512UA missing: #3
        N512UA unreported: ON of UA90 (see #1)

        """,
    }
  })
}

test "the board shows strays, doubts, cancellations, repeats and disputes" {
  with_tool(() => {
    log = """
      G-EUPA 1 OUT BA304 080800 LHR CDG
      G-EUPA 200 OFF BA304 080810 LHR
      G-EUPA 3 ON BA304 080900 CDG
      G-EUPA 4 IN BA304 080910 CDG
      N1 1 OUT UA1 080800 ORD EWR
      N1 2 OFF UA1 080710 ORD
      N2 1 OUT UA2 080800 ORD EWR
      N2 2 CNL 1
      N3 1 OUT UA3 082200 ORD EWR
      N3 2 OFF UA3 082210 ORD
      N3 2 OFF UA3 082211 ORD
      """

    expect output_of("board", log) == """
      Fleet at 2027-01-08 23:59: 4 aircraft, 0 overdue
      aircraft  flight  flown  due  alert  location
      N1        UA1         0  ?    check  airborne from ORD for EWR
      G-EUPA    BA304     0+?  -    -      parked at CDG since 2027-01-08 09:10, unless #200 is right
      N2        -           0  -    -      location unknown
      N3        UA3         0  ?    -      airborne from ORD for EWR since 2027-01-08 22:10

      N1 doubted: #1 says 080800, which is out of order
      N1 doubted: #2 says 080710, which is out of order
      G-EUPA missing: #2
      G-EUPA missing: #5 to #199
      G-EUPA unreported: OFF of BA304 (see #1)
      G-EUPA unreported: how it got from CDG (#4) to LHR (#200)
      G-EUPA unreported: OUT of BA304 (see #200)
      G-EUPA doubted: #200 says 080810, which is out of order

      """

    expect output_of("board", log.replace("082211", "082216")) == """
      Fleet at 2027-01-08 23:59: 4 aircraft, 1 overdue
      aircraft  flight  flown  due               alert    location
      N3        UA3         0  2027-01-08 22:30  overdue  taxiing out at ORD for EWR since 2027-01-08 22:00
      N1        UA1         0  ?                 check    airborne from ORD for EWR
      G-EUPA    BA304     0+?  -                 -        parked at CDG since 2027-01-08 09:10, unless #200 is right
      N2        -           0  -                 -        location unknown

      N3 disputed: #2 came in different versions, so none is used
      N1 doubted: #1 says 080800, which is out of order
      N1 doubted: #2 says 080710, which is out of order
      G-EUPA missing: #2
      G-EUPA missing: #5 to #199
      G-EUPA unreported: OFF of BA304 (see #1)
      G-EUPA unreported: how it got from CDG (#4) to LHR (#200)
      G-EUPA unreported: OUT of BA304 (see #200)
      G-EUPA doubted: #200 says 080810, which is out of order

      """
  })
}

test "the usual time is the fleet's median, of corrected flights that landed as planned" {
  with_tool(() => {
    log = """
      A1 1 OUT X1 070800 LHR CDG
      A1 2 OFF X1 070810 LHR
      A1 3 ON X1 070850 CDG
      A1 4 IN X1 070900 CDG
      A1 5 OUT X2 071000 CDG LHR
      A1 6 OFF X2 071010 CDG
      A1 7 ON X2 071040 LHR
      A1 8 IN X2 071050 LHR
      A1 9 OUT X1 080800 LHR CDG
      A1 10 OFF X1 080810 LHR
      A1 11 ON X1 080845 CDG
      A1 12 IN X1 080920 CDG
      A1 13 COR 11 ON X1 080910 CDG
      A2 1 OUT X3 080800 LHR ORY
      A2 2 OFF X3 080810 LHR
      A2 3 ON X3 080900 CDG
      A2 4 IN X3 080910 CDG
      A3 1 OUT X4 081130 LHR CDG
      A3 2 OFF X4 081140 LHR
      A3 3 ON X4 081225 CDG
      A4 2 OFF X5 081150 LHR
      """

    expect output_of("board --at 2027-01-08T12:00", log) == """
      Fleet at 2027-01-08 12:00: 4 aircraft, 0 overdue
      aircraft  flight  flown  due               alert  location
      A1        X1         60  -                 -      parked at CDG since 2027-01-08 09:20
      A2        X3         50  -                 -      parked at CDG since 2027-01-08 09:10
      A3        X4          0  2027-01-08 12:40  -      airborne from LHR for CDG since 2027-01-08 11:40
      A4        X5          0  ?                 -      airborne from LHR since 2027-01-08 11:50

      A4 missing: #1
      A4 unreported: OUT of X5 (see #2)

      """
  })
}

test "a past board leaves out what's still to come, but has later corrections" {
  with_tool(() => {
    log = """
      G-EUPA 1 OUT BA304 072300 LHR CDG
      G-EUPA 2 OFF BA304 072320 LHR
      G-EUPA 3 ON BA304 080015 CDG
      G-EUPA 4 IN BA304 080025 CDG
      G-EUPA 5 OUT BA305 080600 CDG LHR
      G-EUPA 6 IN BA305 080630 CDG
      G-EUPA 7 OUT BA305 080800 CDG LHR
      G-EUPA 8 OFF BA305 080815 CDG
      G-EUPA 10 IN BA305 080925 LGW
      G-EUPA 11 COR 3 ON BA304 080010 CDG
      N1 1 OUT UA1 080900 ORD EWR
      N2 1 OUT UA2 080500 ORD EWR
      N2 2 OFF UA2 080510 ORD
      N2 3 ON UA2 080800 EWR
      N2 4 IN UA2 080801 EWR
      """

    expect output_of("board --at 2027-01-08T08:00", log) == """
      Fleet at 2027-01-08 08:00: 3 aircraft, 0 overdue
      aircraft  flight  flown  due               alert  location
      G-EUPA    BA305      50  2027-01-08 08:30  -      taxiing out at CDG for LHR since 2027-01-08 08:00
      N1        -           0  -                 -      location unknown
      N2        UA2       170  2027-01-08 08:30  -      taxiing in at EWR since 2027-01-08 08:00

      G-EUPA unreported: ON of BA305 (see #7)

      """
  })
}

test "a past board leaves out a journey whose first believed time is over a day away" {
  with_tool(() => {
    log = """
      {round_trip_on_the_5th("G-A")}
      G-A 9 OUT BA3 080811 LHR CDG
      G-A 10 OFF BA3 080810 LHR
      G-A 11 ON BA3 080850 CDG
      G-B 1 OUT BA4 071121 LHR CDG
      G-B 2 OFF BA4 071120 LHR
      G-B 3 ON BA4 071200 CDG
      G-C 1 OUT BA5 071121 LHR CDG
      G-C 2 OFF BA5 071120 LHR
      G-C 3 ON BA5 071201 CDG
      """

    expect output_of("board --at 2027-01-06T12:00", log) == """
      Fleet at 2027-01-06 12:00: 3 aircraft, 0 overdue
      aircraft  flight  flown  due  alert  location
      G-B       BA4         0  ?    check  airborne from LHR for CDG
      G-A       BA2         0  -    -      parked at LHR since 2027-01-05 11:10
      G-C       -           0  -    -      location unknown

      G-B doubted: #1 says 071121, which is out of order
      G-B doubted: #2 says 071120, which is out of order

      """
  })
}
