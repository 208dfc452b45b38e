// Builds each aircraft's history from messages in any order.
import time { Date }
import ./inbox { are_same_set }
import ./journey { Journey, assemble, never_overlap }
import ./ledger { Entry, Ledger, Span }
import ./message { Message, Movement, Number, Stage }
import ./runs
import ./timeline

// Something for a controller to chase.
pub type Problem =
  | missing(Span)
  | disputed(Number)
  | misdirected(Number)
  | doubted(Entry)
  | unreported(Entry, List<Stage>)  // The journey that begins with this entry lacks these.
  | too_long(Entry)  // The journey that begins with this entry has an impossible flying time.
  | jumped(Entry, Entry)  // One journey ends at an airport, and the next leaves another.

pub type History {
  pub readonly aircraft: Text,
  pub readonly journeys: List<Journey>,
  pub readonly problems: List<Problem>,
}
  // An aircraft is never on two journeys at once.
  claim never_overlap(@journeys)

// Returns the histories in order of aircraft. No message is dated after `today`.
pub fn of_fleet(arrivals: [Message], today: Date) -> List<History> {
  by_aircraft(inbox.in_order(arrivals), today)
}

// The same set of messages gives the same histories, whatever their order and however often each
// came.
pub proof fn arrival_order_is_ignored(a: [Message], b: [Message], today: Date) {
  require are_same_set(a, b)
  claim (some(of_fleet(a, today)) catch _ { none }) == (some(of_fleet(b, today)) catch _ { none })

  inbox.arrival_is_forgotten(a, b)
}

fn by_aircraft(messages: [Message], today: Date) -> List<History> {
  proved require inbox.are_in_order(messages)

  proof runs.are_groups(messages, sent => sent.aircraft)
  proof runs.keep_order(messages, sent => sent.aircraft, inbox.comes_before)
  messages
    .chunks_by(sent => sent.aircraft)
    .map(own => History(own[0].aircraft, ledger.settle(own), today))
}

fn History.new(aircraft: Str, settled: Ledger, today: Date) -> History {
  journeys = assemble(timeline.dated(settled.entries, today))
  problems = settled.missing.map(span => Problem.missing(span))
    + settled.disputed.map(number => Problem.disputed(number))
    + settled.misdirected.map(number => Problem.misdirected(number))
    + journey_problems(journeys)
  History { aircraft, journeys, problems }
}

fn journey_problems(journeys: [Journey]) -> List<Problem> {
  var problems = List<Problem>()
  for at, trip in journeys {
    if at > 0 and trip.origin() is some(origin) {
      left_at = journeys[at - 1].last()
      if left_at.stage() is not :took_off and left_at.airport() != origin {
        problems.push(:jumped(left_at.entry, trip.first().entry))
      }
    }

    stages = trip.unreported(at < journeys.size - 1)
    if not stages.is_empty() { problems.push(:unreported(trip.first().entry, stages)) }
    if trip.is_too_long() { problems.push(:too_long(trip.first().entry)) }

    for event in trip.events {
      if event.time is none { problems.push(:doubted(event.entry)) }
    }
  }

  problems
}

// Adds up the journeys whose flying time is known. `untimed_journeys` counts the rest.
pub fn History.minutes_flown(self) -> Int {
  @journeys.filter_map(trip => trip.minutes_flown()).sum()
}

pub fn History.untimed_journeys(self) -> Int {
  @journeys.count(trip => trip.minutes_flown() is none)
}
