// Works out where an aircraft is, and which of its movements are still to come at a moment.
part locations_rules, locations_proofs

import ./history { History, are_numbered_upward }
import ./journey { Journey, is_over_a_day_away, movements_of }
import ./ledger { quotes }
import ./message { Message, Number }
import ./standing { is_last_word, is_missing }
import ./timeline { Event }

// Where an aircraft is taken to be.
pub data Location {
  event: Event,
  bound_for: Text?,  // The plan of that movement's own journey.
  unless: Number?,   // The last movement, if the location comes from an earlier one.
}

// It goes by the movements that aren't still to come, which by default is all of them.
pub fn of_history(found: History, first_to_come: Number? = none) -> Location? {
  spec events = movements_before(found.journeys, first_to_come)
  claim (result is none) == (events.size == 0)
  claim if result is some(place) {
    is_last_but_for(place.event, events, event => is_stray(event, found.received))
      and has_own_plan(place, found.journeys)
  }

  // It comes from a movement that stands. If that isn't the last one, it names the last.
  claim if result is some(place) and events.last() is some(last) {
    (any sent in found.received {
      is_last_word(found.received, sent, place.event.entry.number)
        and quotes(place.event.entry, sent)
    }) and place.unless == if place.event == last { none } else { some(last.entry.number) }
  }

  // An aircraft is never placed by one movement when a later one's time is believed.
  claim if result is some(place) {
    every event in events {
      if event.time is not none { event.entry.number <= place.event.entry.number }
    }
  }

  after_gaps = numbers_after_gaps(found)
  prove every event in events {
    looks_stray(event, after_gaps) == is_stray(event, found.received)
  }

  locate(found.journeys, first_to_come, event => looks_stray(event, after_gaps))
}

// Of the movements so far, chooses the last that isn't to be skipped, or else the last of all.
fn locate(journeys: [Journey], first_to_come: Number?, is_skipped: fn(Event) -> Bool) -> Location? {
  spec events = movements_before(journeys, first_to_come)
  proved require are_numbered_upward(movements_of(journeys))
  claim (result is none) == (events.size == 0)
  claim if result is some(place) and events.last() is some(last) {
    is_last_but_for(place.event, events, is_skipped)
      and has_own_plan(place, journeys)
      and place.unless == if place.event == last { none } else { some(last.entry.number) }
  }

  proof filter_keeps_number_order(journeys, first_to_come)
  last = try last_movement(journeys, event => not is_to_come(event.entry.number, first_to_come))
  last_number = last.event.entry.number
  chosen = last_movement(
    journeys,
    event => event.entry.number <= last_number and not is_skipped(event),
  ) else last
  unless = if chosen.event.entry.number == last_number { none } else { some(last_number) }
  Location { ..chosen, unless }
}

fn last_movement(journeys: [Journey], is_wanted: fn(Event) -> Bool) -> Location? {
  spec events = movements_of(journeys)
  proved require are_numbered_upward(events)
  claim (result is none) == every event in events { not is_wanted(event) }
  claim if result is some(place) {
    events.has(place.event)
      and is_wanted(place.event)
      and has_own_plan(place, journeys)
      and every event in events {
        if is_wanted(event) { event.entry.number <= place.event.entry.number }
      }
  }

  proof history.journeys_keep_number_order(journeys)
  trip = try journeys.last_where(each => each.events.any(is_wanted))
  chosen = try trip.events.last_where(is_wanted)

  prove every other in journeys {
    every event in other.events {
      if is_wanted(event) { event.entry.number <= chosen.entry.number }
    }
  }

  Location { event: chosen, bound_for: trip.bound_for(), unless: none }
}

// A number that's garbled upward leaves a gap before it, and puts its time out of order.
fn looks_stray(event: Event, after_gaps: Set<Number>) -> Bool {
  event.time is none and after_gaps.has(event.entry.number)
}

// Returns the number that follows each gap, which is a run of two or more that are missing.
pub fn numbers_after_gaps(found: History) -> Set<Number> {
  claim every number: Number {
    if not is_missing(found.received, number) {
      result.has(number) == follows_gap(number, found.received)
    }
  }

  claim every event in movements_of(found.journeys) {
    result.has(event.entry.number) == follows_gap(event.entry.number, found.received)
  }

  proof history.movements_are_not_missing(found)

  spans =
    found.warnings.filter_map(warning => if warning is :missing(span) { some(span) } else { none })
  Set.of(spans.filter(span => span.first < span.last).map(span => Number(span.last + 1)))
}

// Returns the number of the first movement whose believed time is after the moment, or that begins
// a journey that's over a day away.
pub fn find_first_to_come(found: History, moment: Moment) -> Number? {
  claim every number: Number {
    is_to_come(number, result) == is_still_to_come(number, found.journeys, moment)
  }

  proof history.journeys_keep_number_order(found.journeys)
  trip = try found.journeys.first_where(each => each.events.any(event => event.is_after(moment)))
  first = if trip.is_far_ahead_of(moment) {
    trip.first()
  } else {
    try trip.events.first_where(event => event.is_after(moment))
  }

  prove movements_of(found.journeys).has(first)
  prove every other in found.journeys {
    every event in other.events {
      if event.is_after(moment) { first.entry.number <= event.entry.number }
    }
  }

  prove every other in found.journeys {
    if is_over_a_day_away(other, moment) { first.entry.number <= other.events[0].entry.number }
  }

  prove is_still_to_come(first.entry.number, found.journeys, moment)

  first.entry.number
}

// That movement and all higher numbers are still to come.
pub fn is_to_come(number: Number, first_to_come: Number?) -> Bool {
  first_to_come is some(first) and number >= first
}
