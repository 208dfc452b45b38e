// These tests run the real main on a simulated machine.
import server/scenarios { CommandResult, run_command, start_command }
import ./end_to_end/helpers { history_of, outbound_on_the_5th, output_of, round_trip_on_the_5th }
import ./old_module { OldModule }

with scenarios

const example: Str = embed "../examples/new-year.log"
const example_history: Str = embed "../examples/new-year.history"

pub fn with_tool(scene: fn()) {
  scenarios.run(main, autostart: false, files: [("log", example)], scene)
}

test "the example, from a file, and backward from standard input" {
  with_tool(() => {
    expected = CommandResult { stdout: example_history }
    expect run_command("history log --today 2027-01-01") == expected
    expect run_command("history --today 2027-01-08", input: example.lines().reversed().join("\r\n"))
      == expected
  })
}

test "each other problem is explained" {
  with_tool(() => {
    lines = [
      "3 ON U21 080955 CDG",
      "4 IN U21 081005 CDG",
      "4 IN U21 081011 CDG",
      "5 OUT U22 081200 ORY LHR",
      "6 COR 5 OUT U22 081200 AMS LHR",
      "7 CNL 6",
    ]

    expect history_of(lines).lines()[5..] == [
      "  missing: #1 to #2",
      "  disputed: #4 came in different versions, so none is used",
      "  not applied: #7 names a correction, and not a movement",
      "  unreported: OUT, OFF, IN of U21 (see #3)",
      "  unreported: how it got from CDG (#3) to AMS (#5)",
    ]
  })
}

test "a garbled line is reported, and the rest is still shown" {
  with_tool(() => {
    expect run_command("history --today 2027-01-01", input: " \nN1 x OFF\n{example}")
      == CommandResult {
        exit_code: 1,
        stdout: example_history,
        stderr: "movements: line 2: a message number is a whole number from 1\n",
      }
  })
}

test "compare reports a garbled line too" {
  with_tool(() => {
    expect run_command("compare --today 2027-01-01", input: "N1 x OFF\n{example}")
      == CommandResult {
        exit_code: 1,
        stdout: "Ordinary flights: 1 the same, 0 different. Other journeys, not compared: 4.\n",
        stderr: "movements: line 1: a message number is a whole number from 1\n",
      }
  })
}

test "the date defaults to the clock's" {
  with_tool(() => {
    today = time.date(Clock.now())
    ran = run_command("history", input: "N12 1 IN U21 {today.day.zero_pad(2)}0000 LHR")
    expect ran.stdout.lines()[0] == "N12: parked at LHR since {today} 00:00"
  })
}

test "compare exits with 1 only if the readers differ" {
  with_tool(() => {
    summary = "Ordinary flights: 1 the same, 0 different. Other journeys, not compared: 4.\n"
    expect run_command("compare log --today 2027-01-01") == CommandResult { stdout: summary }

    OldModule.read.answer_next([])
    ran = run_command("compare log --today 2027-01-01")
    expect ran.exit_code == 1
    expect ran.stdout.lines()[0] == "G-EUPA BA304 (#1): the old reader found 0 flights"
  })
}

test "the other exit codes" {
  with_tool(() => {
    expect run_command("history", input: "") == CommandResult {}
    expect run_command("history x")
      == CommandResult { exit_code: 2, stderr: "movements: \"x\": no such file or folder\n" }
    expect run_command("history log --today 2027-02-30").exit_code == 2
    expect run_command("compare log --today 0000-06-01").exit_code == 2
    expect run_command("history log --today 0000-01-01") == CommandResult {
      exit_code: 2,
      stderr: "movements: the messages would date from before the year 1\n",
    }

    process = start_command("history log")
    process.close_output()
    expect process.wait_for_exit(1m) == 3
  })
}

test "the moment defaults to the end of --today, and otherwise to the clock's minute" {
  with_tool(() => {
    expect output_of("board", "").starts_with("Fleet at 2027-01-08 23:59: ")
    expect run_command("board").stdout.starts_with("Fleet at {report.date_and_time(Clock.now())}: ")
  })
}

test "--at doesn't date the messages" {
  with_tool(() => {
    expect output_of("board --at 2027-02-09T00:00", "N12 1 IN U21 080900 LHR")
      .lines()[2]
      .ends_with("parked at LHR since 2027-01-08 09:00")

    today = time.date(Clock.now())
    log = "N12 1 IN U21 {today.day.zero_pad(2)}0000 LHR"
    expect run_command("board --at 9999-12-31T23:59", input: log).stdout
      .lines()[2]
      .ends_with("parked at LHR since {today} 00:00")
  })
}

test "a wrong --at is told the right form" {
  with_tool(() => {
    expect run_command("board --at 14:30") == CommandResult {
      exit_code: 2,
      stderr: "movements: --at must be a date and a time in UTC, such as 2027-01-08T14:30 (see --help)\n",
    }
  })
}

test "--at is refused at 24:00, and by the other commands" {
  with_tool(() => {
    command = each(
      "board --today 2027-01-08 --at 2027-01-08T24:00",
      "history --at 2027-01-08T14:30",
      "compare --at 2027-01-08T14:30",
      "--at 2027-01-08T14:30 history",
    )
    ran = run_command(command, input: "N1 1 OUT UA1 080800 ORD EWR\n")
    expect ran.exit_code == 2 and ran.stdout == ""
  })
}

test "an aircraft is overdue from the minute after its limit, and comes first" {
  with_tool(() => {
    log = """
      N1 1 OUT UA1 081330 ORD EWR
      N2 1 OUT UA2 081329 ORD EWR
      N3 1 OUT UA3 071400 SFO SYD
      N3 2 OFF UA3 071430 SFO
      N4 1 OUT UA4 071400 SFO SYD
      N4 2 OFF UA4 071429 SFO
      N5 1 OUT UA5 081100 ORD EWR
      N5 2 OFF UA5 081110 ORD
      N5 3 ON UA5 081300 EWR
      N6 1 OUT UA6 081200 ORD EWR
      N6 2 OFF UA6 081210 ORD
      N7 1 OUT UA7 081200 ORD EWR
      N7 2 OFF UA7 081209 ORD
      N8 1 OUT UA8 020800 ORD EWR
      N8 2 IN UA8 020820 ORD
      """

    expect output_of("board --at 2027-01-08T14:30", log) == """
      Fleet at 2027-01-08 14:30: 8 aircraft, 4 overdue
      aircraft  flight  flown  due               alert    location
      N2        UA2         0  2027-01-08 13:59  overdue  taxiing out at ORD for EWR since 2027-01-08 13:29
      N4        UA4         0  ?                 overdue  airborne from SFO for SYD since 2027-01-07 14:29
      N5        UA5       110  2027-01-08 13:30  overdue  taxiing in at EWR since 2027-01-08 13:00
      N7        UA7         0  2027-01-08 13:59  overdue  airborne from ORD for EWR since 2027-01-08 12:09
      N1        UA1         0  2027-01-08 14:00  -        taxiing out at ORD for EWR since 2027-01-08 13:30
      N3        UA3         0  ?                 -        airborne from SFO for SYD since 2027-01-07 14:30
      N6        UA6         0  2027-01-08 14:00  -        airborne from ORD for EWR since 2027-01-08 12:10
      N8        UA8         0  -                 -        parked at ORD since 2027-01-02 08:20

      """
  })
}

test "a board with no aircraft is one line, and reports a garbled line too" {
  with_tool(() => {
    expect run_command("board --today 2027-01-08 --at 2027-01-08T14:30", input: "N1 1 LOST\n")
      == CommandResult {
        exit_code: 1,
        stdout: "Fleet at 2027-01-08 14:30: 0 aircraft, 0 overdue\n",
        stderr: "movements: line 1: expected AIRCRAFT NUMBER CODE FLIGHT DDHHMM AIRPORT\n",
      }
  })
}

test "an aircraft that never lands is overdue, and warnings follow the rows" {
  with_tool(() => {
    log = """
      G-EUPB 2 OFF BA306 081300 LHR
      G-EUPA 1 OUT BA304 080800 LHR CDG
      G-EUPA 2 OFF BA304 080810 LHR
      G-EUPA 3 ON BA304 080900 CDG
      G-EUPA 4 IN BA304 080910 CDG
      G-EUPA 5 OUT BA305 081000 CDG LHR
      G-EUPA 6 OFF BA305 081015 CDG
      G-EUPA 8 IN BA305 081120 LHR
      G-EUPB 1 OUT BA306 081245 LHR CDG
      """

    scenarios.write_file("fleet.log", log)
    expect output_of("board fleet.log --at 2027-01-08T14:30", "") == """
      Fleet at 2027-01-08 14:30: 2 aircraft, 1 overdue
      aircraft  flight  flown  due               alert    location
      G-EUPB    BA306       0  2027-01-08 13:50  overdue  airborne from LHR for CDG since 2027-01-08 13:00
      G-EUPA    BA305    50+?  -                 -        parked at LHR since 2027-01-08 11:20

      G-EUPA missing: #7
      G-EUPA unreported: ON of BA305 (see #5)

      """
  })
}

test "a warning is left out once its journey has been over for more than 24 hours" {
  with_tool(() => {
    log = """
      N1 57 OUT UA1 072200 ORD EWR
      N1 58 OFF UA1 072210 ORD
      N1 60 IN UA1 080059 EWR
      N1 62 OFF UA2 080900 EWR
      N1 63 ON UA2 081100 ORD
      N1 64 IN UA2 081110 ORD
      N2 1 OUT UA3 072200 ORD EWR
      N2 2 OFF UA3 072210 ORD
      N2 4 IN UA3 080100 EWR
      """

    expect output_of("board --at 2027-01-09T01:00", log) == """
      Fleet at 2027-01-09 01:00: 2 aircraft, 0 overdue
      aircraft  flight  flown  due  alert  location
      N1        UA2         0  -    -      parked at ORD since 2027-01-08 11:10
      N2        UA3         0  -    -      parked at EWR since 2027-01-08 01:00

      N1 missing: #61
      N1 unreported: OUT of UA2 (see #62)
      N2 missing: #3
      N2 unreported: ON of UA3 (see #1)

      """
  })
}

test "a location that follows a gap is to be checked, and the gap is listed" {
  with_tool(() => {
    log = """
      G-A 1 OUT BA1 020800 LHR CDG
      G-A 200 OFF BA1 020810 LHR
      G-A 3 ON BA1 020900 CDG
      G-A 400 IN BA1 020910 CDG
      G-A 5 OUT BA2 070800 CDG LHR
      G-A 6 OFF BA2 070810 CDG
      G-B 1 OUT BA3 080800 LHR CDG
      G-B 2 OFF BA3 080810 LHR
      G-B 4 IN BA3 080910 CDG
      G-C 1 OUT BA4 080800 LHR CDG
      G-C 4 IN BA4 080910 CDG
      G-D 3 ON BA5 080900 CDG
      """

    expect output_of("board", log) == """
      Fleet at 2027-01-08 23:59: 4 aircraft, 1 overdue
      aircraft  flight  flown  due               alert    location
      G-D       BA5       0+?  2027-01-08 09:30  overdue  taxiing in at CDG since 2027-01-08 09:00
      G-A       BA1         0  -                 check    parked at CDG since 2027-01-02 09:10
      G-C       BA4       0+?  -                 check    parked at CDG since 2027-01-08 09:10
      G-B       BA3       0+?  -                 -        parked at CDG since 2027-01-08 09:10

      G-D missing: #1 to #2
      G-D unreported: OUT, OFF of BA5 (see #3)
      G-A missing: #7 to #199
      G-A missing: #201 to #399
      G-A unreported: OUT, ON of BA1 (see #200)
      G-C missing: #2 to #3
      G-C unreported: OFF, ON of BA4 (see #1)
      G-B missing: #3
      G-B unreported: ON of BA3 (see #1)

      """
  })
}

test "a new message with an old number is to be checked, and its dispute is listed" {
  with_tool(() => {
    log = """
      {round_trip_on_the_5th("G-A")}
      G-A 3 OUT BA3 080800 LHR CDG
      {round_trip_on_the_5th("G-B")}
      G-B 1 OUT BA3 070800 LHR CDG
      G-B 2 OFF BA3 070810 LHR
      """

    expect output_of("board", log) == """
      Fleet at 2027-01-08 23:59: 2 aircraft, 0 overdue
      aircraft  flight  flown  due  alert  location
      G-A       BA2         0  -    check  parked at LHR since 2027-01-05 11:10
      G-B       BA2         0  -    check  parked at LHR since 2027-01-05 11:10

      G-A disputed: #3 came in different versions, so none is used
      G-B disputed: #1 came in different versions, so none is used
      G-B disputed: #2 came in different versions, so none is used

      """
  })
}

test "a disputed movement counts from just after the location's time, up to the moment" {
  with_tool(() => {
    log = """
      {outbound_on_the_5th("G-A")}
      G-A 1 OUT BA2 081200 CDG LHR
      {outbound_on_the_5th("G-B")}
      G-B 1 OUT BA2 081201 CDG LHR
      {outbound_on_the_5th("G-C")}
      G-C 1 OUT BA2 050910 CDG LHR
      G-D 1 OUT BA1 050800 LHR CDG
      G-D 2 OFF BA1 050810 LHR
      G-D 3 ON BA1 050900 CDG
      G-D 1 IN BA1 050910 CDG
      {outbound_on_the_5th("G-E")}
      G-E 1 OUT BA2 081000 CDG LHR
      G-E 6 IN BA2 081030 CDG
      """

    expect output_of("board --at 2027-01-08T12:00", log) == """
      Fleet at 2027-01-08 12:00: 5 aircraft, 1 overdue
      aircraft  flight  flown  due               alert    location
      G-D       BA1         0  2027-01-05 09:30  overdue  taxiing in at CDG since 2027-01-05 09:00
      G-A       BA1         0  -                 check    parked at CDG since 2027-01-05 09:10
      G-B       BA1         0  -                 -        parked at CDG since 2027-01-05 09:10
      G-C       BA1         0  -                 -        parked at CDG since 2027-01-05 09:10
      G-E       BA2       0+?  -                 -        parked at CDG since 2027-01-08 10:30

      G-D disputed: #1 came in different versions, so none is used
      G-A disputed: #1 came in different versions, so none is used
      G-E missing: #5
      G-E unreported: OUT of BA2 (see #6)

      """
  })
}

test "a flight with no plan is to be checked once it outlasts every usual time" {
  with_tool(() => {
    log = """
      {round_trip_on_the_5th("G-A")}
      G-A 9 OUT BA3 080800 LHR CDG
      G-A 10 OFF BA3 080810 LHR
      G-A 11 ON BA3 080850 ORY
      G-A 12 OFF BA3 080930 ORY
      G-B 2 OFF BA4 082239 LHR
      G-C 2 OFF BA5 082238 LHR
      G-D 2 OFF BA6 072358 LHR
      G-E 1 OUT BA7 080800 LHR JFK
      G-E 2 OFF BA7 080810 LHR
      """

    expect output_of("board", log) == """
      Fleet at 2027-01-08 23:59: 5 aircraft, 1 overdue
      aircraft  flight  flown  due  alert    location
      G-D       BA6         0  ?    overdue  airborne from LHR since 2027-01-07 23:58
      G-A       BA3        40  ?    check    airborne from ORY since 2027-01-08 09:30
      G-C       BA5         0  ?    check    airborne from LHR since 2027-01-08 22:38
      G-B       BA4         0  ?    -        airborne from LHR since 2027-01-08 22:39
      G-E       BA7         0  ?    -        airborne from LHR for JFK since 2027-01-08 08:10

      G-C missing: #1
      G-C unreported: OUT of BA5 (see #2)
      G-B missing: #1
      G-B unreported: OUT of BA4 (see #2)

      """
  })
}
