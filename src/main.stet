// movements history [FILE] [--today DATE]
//
// Reads movement messages from the file, or from standard input. README.md has the exit codes.
import cli
import io
import time
import ./history
import ./message { Message }
import ./report

// Reads aircraft movement messages.
data Options {
  today: time.Date?,  // the date on which the log ends (default: today in UTC)
  command: Command,
}

type Command =
  | history(file: cli.File?)  // show each aircraft's journeys, location and missing messages

Options is cli.Cli { today as "--today DATE", command as "COMMAND" }

data Input { messages: List<Message> = [], has_bad_lines: Bool = false }

// A garbled line is reported and left out, so that it can't hide the rest of the fleet.
fn read_input(file: cli.File?) -> Input {
  var input = Input {}, line_number = 0
  io.reader_or_stdin(file?.path()).each_line(line => {
    line_number += 1
    if line.trim().is_empty() { return }
    input.messages.push(message.parse(line)) catch e {
      io.print_error("movements: line {line_number}: {e.reason}")
      input.has_bad_lines = true
    }
  })

  input
}

fn main() -> u8 {
  options = cli.read<Options>("movements") catch e { return cli.report(e) }
  :history(file) = options.command
  input = read_input(file) catch e { return io.report(2, "movements: {e}") }

  // The clock is read after the input, so that it's no earlier than any message.
  today = options.today else time.date(Clock.now())
  fleet = history.of_fleet(input.messages, today) catch _ {
    return io.report(2, "movements: the messages would date from before the year 0")
  }

  io.write_stdout(report.histories(fleet)) catch e {
    return io.report(3, "movements: the output is incomplete: {e}")
  }

  if input.has_bad_lines { 1 } else { 0 }
}
