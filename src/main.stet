// movements history|compare [FILE] [--today DATE]
// movements board [FILE] [--today DATE] [--at MOMENT]
//
// Reads movement messages from the file, or from standard input. README.md has the exit codes.
import cli
import io
import time
import ./board
import ./comparison
import ./history
import ./lines { Lines }
import ./message { Message }
import ./minute { Minute }
import ./report

// Reads aircraft movement messages.
data Options {
  today: time.Date?,  // the date on which the log ends (default: today in UTC)
  command: Command,
}

type Command =
  | history(file: cli.File?)  // show each aircraft's journeys, location and missing messages
  | compare(file: cli.File?)  // check ordinary flights against the old Python reader
  | board(file: cli.File?, BoardOptions)  // show where each aircraft is, and who is overdue

data BoardOptions {
  at: Minute?,  // the moment in UTC, as 2027-01-08T14:30 (default: 23:59 on --today, or else now)
}

Options is cli.Cli { today as "--today DATE", command as "COMMAND" }
BoardOptions is cli.Cli { at as "--at MOMENT" }

data Input {
  messages: List<Message> = [],
  lines: Lines = Lines(),  // Only a comparison needs these.
  has_bad_lines: Bool = false,
}

// A garbled line is reported and left out, so that it can't hide the rest of the fleet.
fn read_input(command: Command) -> Input {
  file = match command {
    :history(named) | :compare(named) | :board(named, _) => named
  }

  var input = Input {}, line_number = 0
  io.reader_or_stdin(file?.path()).each_line(line => {
    line_number += 1
    if line.trim().is_empty() { return }
    sent = message.parse(line) catch e {
      io.print_error("movements: line {line_number}: {e.reason}")
      input.has_bad_lines = true
      return
    }

    if command is :compare(_) { input.lines.add(sent, line.utf8_lossy()) }
    input.messages.push(sent)
  })

  input
}

fn main() -> u8 {
  options = cli.read<Options>("movements") catch e { return cli.report(e) }
  input = read_input(options.command) catch e { return io.report(2, "movements: {e}") }

  // The clock is read after the input, so that it's no earlier than any message.
  now = Clock.now()
  today = options.today else time.date(now)
  fleet = history.of_fleet(input.messages, today) catch _ {
    return io.report(2, "movements: the messages would date from before the year 1")
  }

  (output, readers_differ) = match options.command {
    :history(_) => (report.histories(fleet), false)
    :compare(_) => {
      compared = comparison.compare(fleet, input.lines)
      (compared.report(), not compared.differences.is_empty())
    }
    :board(_, asked) => {
      moment = (asked.at else options.today.map(minute.last_of) else minute.containing(now)).start()
      (report.fleet_board(board.rows(fleet, moment), moment), false)
    }
  }

  io.write_stdout(output) catch e {
    return io.report(3, "movements: the output is incomplete: {e}")
  }

  if input.has_bad_lines or readers_differ { 1 } else { 0 }
}
