// Builds each aircraft's history from messages in any order.
part history_rules, history_proofs

import time { Date }
import ./calendar { agrees_with }
import ./inbox { are_same_set }
import ./journey {
  Journey, are_whole, assemble, happen_between, minutes_in_air, movements_of, never_overlap,
  show_gate_returns,
}
import ./ledger { Entry, are_what_stands, count_losses, invent_nothing }
import ./message { Message, Movement, Stage }
import ./runs
import ./standing { are_close, is_about, is_last_word, is_missing }
import ./timeline { Event, could_mean, keep_their_stamps, run_forward, show }
import ./warnings {
  Warning, list_doubts, list_jumps, list_numbers, list_overruns, list_rewrites, lists_dispute,
}

pub type History {
  pub readonly aircraft: Text,
  pub readonly journeys: List<Journey>,
  pub readonly warnings: List<Warning>,
  pub readonly received: ProofOnly<List<Message>>,  // All that came from this aircraft.
}
  // An aircraft is never on two journeys at once.
  claim never_overlap(@journeys) and run_forward(movements_of(@journeys))
  // Its journeys hold every movement that stands, once each and in order, and nothing else.
  claim are_what_stands(entries_of(@journeys), @received)
  // A number that came only as a correction is never shown as a movement.
  claim invent_nothing(entries_of(@journeys), @received)
  // Journeys are divided by the rule, from a true count of the numbers that are lost.
  claim count_losses(entries_of(@journeys), @received)
  claim are_whole(@journeys) and show_gate_returns(@journeys, movements_of(@journeys))
  // Dividing them neither adds flying time nor loses any.
  claim @journeys.sum(trip => minutes_in_air(trip.events))
    == minutes_in_air(movements_of(@journeys))
  // It lists just the numbers that are missing, disputed or not applied, and each doubted time.
  claim list_numbers(@warnings, @received) and list_doubts(@warnings, @journeys)
  // It lists just the corrections that stand, and change a movement's flight and its day.
  claim list_rewrites(@warnings, @received)
  // It never moves to another airport between journeys without a flight or a warning.
  claim list_jumps(@warnings, @journeys)
  // Just the journeys that fly or last for over a day are doubted for it, and never for both.
  claim list_overruns(@warnings, @journeys)

// Returns the histories in order of aircraft. No message is dated after `today`.
pub fn of_fleet(arrivals: [Message], today: Date) -> List<History> {
  claim if succeeds { cover_fleet(result, arrivals) }
  claim if succeeds {
    every found in result { is_made_from(found, arrivals) and is_dated(found, today) }
  }

  by_aircraft(inbox.in_order(arrivals), today)
}

fn by_aircraft(messages: [Message], today: Date) -> List<History> {
  proved require inbox.are_in_order(messages)
  claim if succeeds { cover_fleet(result, messages) }
  claim if succeeds {
    every found in result { is_made_from(found, messages) and is_dated(found, today) }
  }

  proof runs.are_groups(messages, sent => sent.aircraft)
  proof runs.keep_order(messages, sent => sent.aircraft, inbox.comes_before)
  messages.chunks_by(sent => sent.aircraft).map(own => History(own[0].aircraft, own, today))
}

fn History.new(aircraft: Str, own: [Message], today: Date) -> History {
  proved require ledger.are_distinct_and_in_order(own)
  claim if succeeds {
    result.aircraft == aircraft and result.received == own and is_dated(result, today)
  }

  settled = ledger.settle(own)
  journeys = assemble(timeline.dated(settled.entries, today))
  History {
    aircraft,
    journeys,
    warnings: warnings.find(settled, journeys),
    received: proof_only(own),
  }
}

// Adds up the journeys whose flying time is known. `untimed_journeys` counts the rest.
pub fn History.minutes_flown(self) -> Int {
  claim result == minutes_in_air(movements_of(@journeys))

  var total = 0
  for at, trip in @journeys {
    invariant total == @journeys[..at].sum(done => minutes_in_air(done.events))

    total += trip.minutes_flown() else 0
  }

  total
}

pub fn History.untimed_journeys(self) -> Int {
  @journeys.count(trip => trip.minutes_flown() is none)
}
