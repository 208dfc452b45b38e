// Helpers for the tests in this folder, which run the real main and compare all that it prints.
import server/scenarios { run_command }

// Returns what the command prints for the log. Arrival order must never matter, so every log is
// also tried backward.
pub fn output_of(command: Str, log: Str, today: Str = "2027-01-08") -> Text {
  arguments = "{command} --today {today}"
  ran = run_command(arguments, input: log)
  expect ran.exit_code == 0 and ran.stderr == ""
  expect run_command(arguments, input: log.lines().reversed().join("\n")) == ran
  ran.stdout
}

// Returns what's printed for these messages from N12.
pub fn history_of(lines: [Str]) -> Text {
  output_of("history", lines.map(line => "N12 {line}\n").join(""))
}

// Messages 1 to 4, of a 50-minute flight that's three days old.
pub fn outbound_on_the_5th(aircraft: Str) -> Text {
  """
    {aircraft} 1 OUT BA1 050800 LHR CDG
    {aircraft} 2 OFF BA1 050810 LHR
    {aircraft} 3 ON BA1 050900 CDG
    {aircraft} 4 IN BA1 050910 CDG
    """
}

// Messages 1 to 8, of that flight and the one back.
pub fn round_trip_on_the_5th(aircraft: Str) -> Text {
  """
    {outbound_on_the_5th(aircraft)}
    {aircraft} 5 OUT BA2 051000 CDG LHR
    {aircraft} 6 OFF BA2 051010 CDG
    {aircraft} 7 ON BA2 051100 LHR
    {aircraft} 8 IN BA2 051110 LHR
    """
}
