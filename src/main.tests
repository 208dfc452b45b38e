// These tests run the real main on a simulated machine, to try its input, options and exit codes.
// end_to_end/ has the tests of what it prints, with a file for each subject.
import server/scenarios { CommandResult, run_command, start_command }
import ./end_to_end/helpers { output_of }
import ./old_module { OldModule }

with scenarios

const example: Str = embed "../examples/new-year.log"
const example_history: Str = embed "../examples/new-year.history"

pub fn with_tool(scene: fn()) {
  scenarios.run(main, autostart: false, files: [("log", example)], scene)
}

test "the example, from a file, and backward from standard input" {
  with_tool(() => {
    expected = CommandResult { stdout: example_history }
    expect run_command("history log --today 2027-01-01") == expected
    expect run_command("history --today 2027-01-08", input: example.lines().reversed().join("\r\n"))
      == expected
  })
}

test "a garbled line is reported, and the rest is still shown" {
  with_tool(() => {
    expect run_command("history --today 2027-01-01", input: " \nN1 x OFF\n{example}")
      == CommandResult {
        exit_code: 1,
        stdout: example_history,
        stderr: "movements: line 2: a message number is a whole number from 1\n",
      }
  })
}

test "odd spacing is ignored, and each unreadable line is named" {
  with_tool(() => {
    lines = [
      "G-A 1 OUT BA1 080800 LHR CDG\r\n",
      "\r\n",
      "  G-A\t02  OFF BA1 080810 LHR \r\n",
      "G-A 3 ON BA1 080960 CDG\r\n",
      "G-A 4 IN BA1 080910 CDG\r\n",
      "G-A 5 CNL 200\r\n",
    ]

    expect run_command("history --today 2027-01-08", input: lines.join("")) == CommandResult {
      exit_code: 1,
      stdout: """
        G-A: parked at CDG since 2027-01-08 09:10
          date        flight  from  plan  to   out    off    on  in     flown  outcome
          2027-01-08  BA1     LHR   CDG   CDG  08:00  08:10  -   09:10      ?  as planned
          0 minutes flown, not counting 1 journey marked ?
          missing: #3
          unreported: ON of BA1 (see #1)

        """,
      stderr: """
        movements: line 4: a time is DDHHMM: a day of the month, an hour and a minute
        movements: line 6: COR and CNL name the number of an earlier message

        """,
    }
  })
}

test "compare reports a garbled line too" {
  with_tool(() => {
    expect run_command("compare --today 2027-01-01", input: "N1 x OFF\n{example}")
      == CommandResult {
        exit_code: 1,
        stdout: "Ordinary flights: 1 the same, 0 different. Other journeys, not compared: 4.\n",
        stderr: "movements: line 1: a message number is a whole number from 1\n",
      }
  })
}

test "a board with no aircraft is one line, and reports a garbled line too" {
  with_tool(() => {
    expect run_command("board --today 2027-01-08 --at 2027-01-08T14:30", input: "N1 1 LOST\n")
      == CommandResult {
        exit_code: 1,
        stdout: "Fleet at 2027-01-08 14:30: 0 aircraft, 0 overdue\n",
        stderr: "movements: line 1: expected AIRCRAFT NUMBER CODE FLIGHT DDHHMM AIRPORT\n",
      }
  })
}

test "a file that isn't there is named, and nothing is printed" {
  with_tool(() => {
    expect run_command("history absent.log --today 2027-01-08") == CommandResult {
      exit_code: 2,
      stderr: "movements: \"absent.log\": no such file or folder\n",
    }
  })
}

test "the date defaults to the clock's" {
  with_tool(() => {
    today = time.date(Clock.now())
    ran = run_command("history", input: "N12 1 IN U21 {today.day.zero_pad(2)}0000 LHR")
    expect ran.stdout.lines()[0] == "N12: parked at LHR since {today} 00:00"
  })
}

test "the moment defaults to the end of --today, and otherwise to the clock's minute" {
  with_tool(() => {
    expect output_of("board", "").starts_with("Fleet at 2027-01-08 23:59: ")
    expect run_command("board").stdout.starts_with("Fleet at {report.date_and_time(Clock.now())}: ")
  })
}

test "--at doesn't date the messages" {
  with_tool(() => {
    expect output_of("board --at 2027-02-09T00:00", "N12 1 IN U21 080900 LHR")
      .lines()[2]
      .ends_with("parked at LHR since 2027-01-08 09:00")

    today = time.date(Clock.now())
    log = "N12 1 IN U21 {today.day.zero_pad(2)}0000 LHR"
    expect run_command("board --at 9999-12-31T23:59", input: log).stdout
      .lines()[2]
      .ends_with("parked at LHR since {today} 00:00")
  })
}

test "a wrong --at is told the right form" {
  with_tool(() => {
    expect run_command("board --at 14:30") == CommandResult {
      exit_code: 2,
      stderr: "movements: --at must be a date and a time in UTC, such as 2027-01-08T14:30 (see --help)\n",
    }
  })
}

test "--at is refused at 24:00, and by the other commands" {
  with_tool(() => {
    command = each(
      "board --today 2027-01-08 --at 2027-01-08T24:00",
      "history --at 2027-01-08T14:30",
      "compare --at 2027-01-08T14:30",
      "--at 2027-01-08T14:30 history",
    )
    ran = run_command(command, input: "N1 1 OUT UA1 080800 ORD EWR\n")
    expect ran.exit_code == 2 and ran.stdout == ""
  })
}

test "compare exits with 1 only if the readers differ" {
  with_tool(() => {
    summary = "Ordinary flights: 1 the same, 0 different. Other journeys, not compared: 4.\n"
    expect run_command("compare log --today 2027-01-01") == CommandResult { stdout: summary }

    OldModule.read.answer_next([])
    ran = run_command("compare log --today 2027-01-01")
    expect ran.exit_code == 1
    expect ran.stdout.lines()[0] == "G-EUPA BA304 (#1): the old reader found 0 flights"
  })
}

test "the other exit codes" {
  with_tool(() => {
    expect run_command("history", input: "") == CommandResult {}
    expect run_command("history x")
      == CommandResult { exit_code: 2, stderr: "movements: \"x\": no such file or folder\n" }
    expect run_command("history log --today 2027-02-30").exit_code == 2
    expect run_command("compare log --today 0000-06-01").exit_code == 2
    expect run_command("history log --today 0000-01-01") == CommandResult {
      exit_code: 2,
      stderr: "movements: the messages would date from before the year 1\n",
    }

    process = start_command("history log")
    process.close_output()
    expect process.wait_for_exit(1m) == 3
  })
}
