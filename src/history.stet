// Builds each aircraft's history from messages in any order.
part history_rules

import time { Date }
import ./calendar { agrees_with }
import ./inbox { are_same_set }
import ./journey {
  Journey, are_whole, assemble, happen_between, is_over_a_day_away, minutes_in_air, movements_of,
  never_overlap, show_gate_returns,
}
import ./ledger { Entry, are_what_stands, count_losses, invent_nothing, quotes }
import ./message { Message, Movement, Number, Stage }
import ./runs
import ./standing { are_close, is_about, is_last_word, is_missing }
import ./timeline { Event, could_mean, keep_their_stamps, run_forward, show }
import ./warnings {
  Warning, list_doubts, list_jumps, list_numbers, list_overruns, list_rewrites, lists_dispute,
}

pub type History {
  pub readonly aircraft: Text,
  pub readonly journeys: List<Journey>,
  pub readonly warnings: List<Warning>,
  pub readonly received: ProofOnly<List<Message>>,  // All that came from this aircraft.
}
  // An aircraft is never on two journeys at once.
  claim never_overlap(@journeys) and run_forward(movements_of(@journeys))
  // Its journeys hold every movement that stands, once each and in order, and nothing else.
  claim are_what_stands(entries_of(@journeys), @received)
  // A number that came only as a correction is never shown as a movement.
  claim invent_nothing(entries_of(@journeys), @received)
  // Journeys are divided by the rule, from a true count of the numbers that are lost.
  claim count_losses(entries_of(@journeys), @received)
  claim are_whole(@journeys) and show_gate_returns(@journeys, movements_of(@journeys))
  // Dividing them neither adds flying time nor loses any.
  claim @journeys.sum(trip => minutes_in_air(trip.events))
    == minutes_in_air(movements_of(@journeys))
  // It lists just the numbers that are missing, disputed or not applied, and each doubted time.
  claim list_numbers(@warnings, @received) and list_doubts(@warnings, @journeys)
  // It lists just the corrections that stand, and change a movement's flight and its day.
  claim list_rewrites(@warnings, @received)
  // It never moves to another airport between journeys without a flight or a warning.
  claim list_jumps(@warnings, @journeys)
  // Just the journeys that fly or last for over a day are doubted for it, and never for both.
  claim list_overruns(@warnings, @journeys)

// Where an aircraft is taken to be.
pub data Location {
  event: Event,
  bound_for: Text?,  // The plan of that movement's own journey.
  unless: Number?,   // The last movement, if the location comes from an earlier one.
}

// Returns the histories in order of aircraft. No message is dated after `today`.
pub fn of_fleet(arrivals: [Message], today: Date) -> List<History> {
  claim if succeeds { cover_fleet(result, arrivals) }
  claim if succeeds {
    every found in result { is_made_from(found, arrivals) and is_dated(found, today) }
  }

  by_aircraft(inbox.in_order(arrivals), today)
}

// The same set of messages gives the same histories, whatever their order and however often each
// came.
pub proof fn arrival_order_is_ignored(a: [Message], b: [Message], today: Date) {
  require are_same_set(a, b)
  claim (some(of_fleet(a, today)) catch _ { none }) == (some(of_fleet(b, today)) catch _ { none })

  inbox.arrival_is_forgotten(a, b)
}

fn by_aircraft(messages: [Message], today: Date) -> List<History> {
  proved require inbox.are_in_order(messages)
  claim if succeeds { cover_fleet(result, messages) }
  claim if succeeds {
    every found in result { is_made_from(found, messages) and is_dated(found, today) }
  }

  proof runs.are_groups(messages, sent => sent.aircraft)
  proof runs.keep_order(messages, sent => sent.aircraft, inbox.comes_before)
  messages.chunks_by(sent => sent.aircraft).map(own => History(own[0].aircraft, own, today))
}

fn History.new(aircraft: Str, own: [Message], today: Date) -> History {
  proved require ledger.are_distinct_and_in_order(own)
  claim if succeeds {
    result.aircraft == aircraft and result.received == own and is_dated(result, today)
  }

  settled = ledger.settle(own)
  journeys = assemble(timeline.dated(settled.entries, today))
  History {
    aircraft,
    journeys,
    warnings: warnings.find(settled, journeys),
    received: proof_only(own),
  }
}

// Returns the number of the first movement whose believed time is after the moment, or that begins
// a journey that's over a day away.
pub fn History.first_to_come(self, moment: Moment) -> Number? {
  claim every number: Number {
    is_to_come(number, result) == is_still_to_come(number, @journeys, moment)
  }

  proof journeys_keep_number_order(@journeys)
  trip = try @journeys.first_where(each => each.events.any(event => event.is_after(moment)))
  first = if trip.is_far_ahead_of(moment) {
    trip.first()
  } else {
    try trip.events.first_where(event => event.is_after(moment))
  }

  prove movements_of(@journeys).has(first)
  prove every other in @journeys {
    every event in other.events {
      if event.is_after(moment) { first.entry.number <= event.entry.number }
    }
  }

  prove every other in @journeys {
    if is_over_a_day_away(other, moment) { first.entry.number <= other.events[0].entry.number }
  }

  prove is_still_to_come(first.entry.number, @journeys, moment)

  first.entry.number
}

// That movement and all higher numbers are still to come.
pub fn is_to_come(number: Number, first_to_come: Number?) -> Bool {
  first_to_come is some(first) and number >= first
}

// It goes by the movements that aren't still to come, which by default is all of them.
pub fn History.location(self, first_to_come: Number? = none) -> Location? {
  spec events = movements_before(@journeys, first_to_come)
  claim (result is none) == (events.size == 0)
  claim if result is some(place) {
    is_last_but_for(place.event, events, event => is_stray(event, @received))
      and has_own_plan(place, @journeys)
  }

  // It comes from a movement that stands. If that isn't the last one, it names the last.
  claim if result is some(place) and events.last() is some(last) {
    (any sent in @received {
      is_last_word(@received, sent, place.event.entry.number) and quotes(place.event.entry, sent)
    }) and place.unless == if place.event == last { none } else { some(last.entry.number) }
  }

  // An aircraft is never placed by one movement when a later one's time is believed.
  claim if result is some(place) {
    every event in events {
      if event.time is not none { event.entry.number <= place.event.entry.number }
    }
  }

  after_gaps = @numbers_after_gaps()
  prove every event in events { looks_stray(event, after_gaps) == is_stray(event, @received) }

  locate(@journeys, first_to_come, event => looks_stray(event, after_gaps))
}

// Of the movements so far, chooses the last that isn't to be skipped, or else the last of all.
fn locate(journeys: [Journey], first_to_come: Number?, is_skipped: fn(Event) -> Bool) -> Location? {
  spec events = movements_before(journeys, first_to_come)
  proved require are_numbered_upward(movements_of(journeys))
  claim (result is none) == (events.size == 0)
  claim if result is some(place) and events.last() is some(last) {
    is_last_but_for(place.event, events, is_skipped)
      and has_own_plan(place, journeys)
      and place.unless == if place.event == last { none } else { some(last.entry.number) }
  }

  proof filter_keeps_number_order(journeys, first_to_come)
  last = try last_movement(journeys, event => not is_to_come(event.entry.number, first_to_come))
  last_number = last.event.entry.number
  chosen = last_movement(
    journeys,
    event => event.entry.number <= last_number and not is_skipped(event),
  ) else last
  unless = if chosen.event.entry.number == last_number { none } else { some(last_number) }
  Location { ..chosen, unless }
}

fn last_movement(journeys: [Journey], is_wanted: fn(Event) -> Bool) -> Location? {
  spec events = movements_of(journeys)
  proved require are_numbered_upward(events)
  claim (result is none) == every event in events { not is_wanted(event) }
  claim if result is some(place) {
    events.has(place.event)
      and is_wanted(place.event)
      and has_own_plan(place, journeys)
      and every event in events {
        if is_wanted(event) { event.entry.number <= place.event.entry.number }
      }
  }

  proof journeys_keep_number_order(journeys)
  trip = try journeys.last_where(each => each.events.any(is_wanted))
  chosen = try trip.events.last_where(is_wanted)

  prove every other in journeys {
    every event in other.events {
      if is_wanted(event) { event.entry.number <= chosen.entry.number }
    }
  }

  Location { event: chosen, bound_for: trip.bound_for(), unless: none }
}

// A number that's garbled upward leaves a gap before it, and puts its time out of order.
fn looks_stray(event: Event, after_gaps: Set<Number>) -> Bool {
  event.time is none and after_gaps.has(event.entry.number)
}

// Returns the number that follows each gap, which is a run of two or more that are missing.
pub fn History.numbers_after_gaps(self) -> Set<Number> {
  claim every number: Number {
    if not is_missing(@received, number) { result.has(number) == follows_gap(number, @received) }
  }

  claim every event in movements_of(@journeys) {
    result.has(event.entry.number) == follows_gap(event.entry.number, @received)
  }

  proof movements_are_not_missing(self)

  spans = @warnings.filter_map(warning => if warning is :missing(span) { some(span) } else { none })
  Set.of(spans.filter(span => span.first < span.last).map(span => Number(span.last + 1)))
}

// Adds up the journeys whose flying time is known. `untimed_journeys` counts the rest.
pub fn History.minutes_flown(self) -> Int {
  claim result == minutes_in_air(movements_of(@journeys))

  var total = 0
  for at, trip in @journeys {
    invariant total == @journeys[..at].sum(done => minutes_in_air(done.events))

    total += trip.minutes_flown() else 0
  }

  total
}

pub fn History.untimed_journeys(self) -> Int {
  @journeys.count(trip => trip.minutes_flown() is none)
}
