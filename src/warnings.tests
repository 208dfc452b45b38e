import random
import ./history { of_fleet }
import ./samples { numbered, sent, today }

test "a flight back whose OFF and ON are lost isn't said to lack an IN and an OUT" {
  expect of_fleet(sent(["1 OUT U21 080850 LHR CDG", "4 IN U21 081005 LHR"]), today)[0].warnings
    == [:missing(Span { first: 2, last: 3 })]
}

// A flight with no landings is a gate return, and one with several stops on its way.
type Landings = Int where 0 <= it <= 3
data Outing { landings: Landings, has_new_name: Bool }

// Returns the messages, numbered from 1, of flights that all stay at one airport.
fn circuits(outings: [Outing]) -> List<(Stage, Message)> {
  var messages = List<(Stage, Message)>(), name = 1
  for outing in outings {
    if outing.has_new_name { name += 1 }
    var stages: List<Stage> = [:left_gate]
    for _ in 0..outing.landings { stages.extend([:took_off, :landed]) }
    stages.push(:parked)

    for stage in stages {
      plan = if stage is :left_gate { "LHR" } else { "" }
      text = "{stage.code} U{name} 080900 LHR {plan}"
      messages.push((stage, numbered(messages.size + 1, text)))
    }
  }

  messages
}

fn called_unreported(arrivals: [Message]) -> List<(Entry, List<Stage>)> {
  of_fleet(arrivals, today)[0].warnings.filter_map(warning => {
    :unreported(first, stages) = warning else return none
    some((first, stages))
  })
}

test "a movement is called unreported only if it was lost, from beside that journey" (
  first: Outing,
  rest: List<Outing>,
  seed: u64,
) {
  all = circuits([first] + rest)
  var rng = random.new(seed)
  arrivals = all.map(pair => pair.1).filter(sent => sent.number == all.size or rng.below(2) == 0)

  journeys = of_fleet(arrivals, today)[0].journeys
  for (entry, stages) in called_unreported(arrivals) {
    at = journeys.find_where(trip => trip.first().entry == entry) else panic("no such journey")
    after = journeys.get(at - 1).map(trip => trip.last().entry.number) else 0
    before = journeys.get(at + 1).map(trip => trip.first().entry.number) else (all.size + 1)
    lost = all[after..before - 1].filter(pair => not arrivals.has(pair.1)).map(pair => pair.0)
    expect stages.all(stage => lost.has(stage))
  }
}

test "when one message is lost, just that movement is called unreported" (
  first: Outing,
  rest: List<Outing>,
  position: u16,
) {
  var all = circuits([first] + rest)
  (stage, _) = all.remove(Int(position) % (all.size - 1))
  expect called_unreported(all.map(pair => pair.1)).map(pair => pair.1) == [[stage]]
}

test "reports an aircraft that leaves from somewhere it never reached" {
  lines = ["1 OUT U21 080850 LHR CDG", "2 IN U21 080900 LHR", "3 OUT U22 081200 CDG LHR"]
  expect of_fleet(sent(lines), today)[0].warnings
    is [:jumped(Entry { number: 2, .. }, Entry { number: 3, .. })]
}

test "reports an aircraft that parks somewhere other than where it landed" {
  lines = [
    "1 OUT U21 080850 LHR CDG",
    "2 OFF U21 080900 LHR",
    "3 ON U21 080955 CDG",
    "4 IN U21 081005 ORY",
  ]

  expect of_fleet(sent(lines), today)[0].warnings
    .any(warning => warning is :jumped(Entry { number: 3, .. }, Entry { number: 4, .. }))
}

test "only an aircraft last seen in the air may leave from anywhere" {
  (last_seen, is_listed) = each(
    ("OUT U21 080850 LHR CDG", true),
    ("OFF U21 080850 LHR", false),
    ("ON U21 080850 LHR", true),
  )
  warnings = of_fleet(sent(["1 {last_seen}", "2 OUT U22 081200 CDG LHR"]), today)[0].warnings
  expect warnings.any(warning => warning is :jumped(_, _)) == is_listed
}
