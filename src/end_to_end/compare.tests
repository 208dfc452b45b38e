// Which flights are compared, and which lines the old reader gets for them.
import random
import server/scenarios { CommandResult, run_command }
import ../main { with_tool }
import ../old_module { OldModule }
import ./helpers { output_of }

with scenarios

const flight: List<Text> = [
  "N12 1 OUT U21 080850 LHR CDG",
  "N12 2 OFF U21 080900 LHR",
  "N12 3 ON U21 080955 CDG",
  "N12 4 IN U21 081005 CDG",
]

// Runs compare on the lines in a random order.
fn compare_shuffled(take received: List<Text>, seed: u64) -> CommandResult {
  var rng = random.new(seed)
  rng.shuffle(edit received)
  run_command("compare --today 2027-01-08", input: received.join("\n"))
}

test "the old reader gets the same lines, however copies are spelled and ordered" (seed: u64) {
  with_tool(() => {
    respelled: List<Text> = [
      "N12 02 OFF U21 080900 LHR",
      "N12 3 ON U21 080955 CDG ",
      "N12\t4 IN  U21 081005 CDG",
    ]
    neighbor: List<Text> = ["N13 3 ON U21 080700 AMS"]
    expect compare_shuffled(flight + flight + respelled + neighbor, seed) == CommandResult {
      stdout: "Ordinary flights: 1 the same, 0 different. Other journeys, not compared: 1.\n",
    }

    expect OldModule.read.calls.size == 1
    expect OldModule.read.calls[0].args.lines == [flight[0], respelled[0], flight[2], respelled[2]]
  })
}

test "a flight with repeats is ordinary" {
  with_tool(() => {
    log = """
      G-EUPA 1 OUT BA304 080730 LHR CDG
      G-EUPA 1 OUT BA304 080733 LHR CDG
      G-EUPA 2 OFF BA304 080745 LHR
      G-EUPA 3 ON BA304 080840 CDG
      G-EUPA 3 ON BA304 080842 CDG
      G-EUPA 4 IN BA304 080848 CDG
      """

    expect output_of("compare", log)
      == "Ordinary flights: 1 the same, 0 different. Other journeys, not compared: 0.\n"
  })
}

test "the old reader gets the earliest repeat's line, though a later one's sorts first" (
  seed: u64,
) {
  with_tool(() => {
    again: List<Text> = ["N12 02 OFF U21 080901 LHR", "N12  3 ON U21 081000 CDG"]
    expect compare_shuffled(flight + again, seed) == CommandResult {
      stdout: "Ordinary flights: 1 the same, 0 different. Other journeys, not compared: 0.\n",
    }

    expect OldModule.read.calls[0].args.lines == flight
  })
}

test "a flight with a disputed movement isn't compared, even once that's settled" (seed: u64) {
  with_tool(() => {
    rival = each("N12 3 ON U21 080949 CDG", "N12 3 ON U21 081001 CDG", "N12 3 CNL 1")
    var received = flight + [rival]
    if each(false, true) { received.push("N12 5 COR 3 ON U21 080955 CDG") }
    expect compare_shuffled(received, seed) == CommandResult {
      stdout: "Ordinary flights: 0 the same, 0 different. Other journeys, not compared: 1.\n",
    }

    expect OldModule.read never called
  })
}

test "a disputed correction leaves a flight to be compared as it was sent" (seed: u64) {
  with_tool(() => {
    rivals: List<Text> = ["N12 5 COR 3 ON U21 080950 CDG", "N12 5 CNL 3"]
    expect compare_shuffled(flight + rivals, seed) == CommandResult {
      stdout: "Ordinary flights: 1 the same, 0 different. Other journeys, not compared: 0.\n",
    }

    expect OldModule.read.calls[0].args.lines == flight
  })
}
