// The terms in the claims about a location.
part of locations

spec fn is_stray(event: Event, received: [Message]) -> Bool {
  event.time is none and follows_gap(event.entry.number, received)
}

// The two numbers just before this one are both missing.
pub spec fn follows_gap(number: Int, received: [Message]) -> Bool {
  number > 2 and is_missing(received, number - 1) and is_missing(received, number - 2)
}

// A movement with this number, or a lower one, has a believed time after the moment, or begins a
// journey that's over a day away.
pub spec fn is_still_to_come(number: Int, journeys: [Journey], moment: Moment) -> Bool {
  (any event in movements_of(journeys) {
    event.entry.number <= number and event.time is some(at) and at > moment
  })
    or any trip in journeys {
      trip.events[0].entry.number <= number and is_over_a_day_away(trip, moment)
    }
}

spec fn movements_before(journeys: [Journey], limit: Number?) -> [Event] {
  first = limit else return movements_of(journeys)
  movements_of(journeys).filter(event => event.entry.number < first)
}

// It's the last movement that isn't skipped, or the last of all if every one is.
spec fn is_last_but_for(chosen: Event, events: [Event], is_skipped: fn(Event) -> Bool) -> Bool {
  if every event in events { is_skipped(event) } { return events.last() == chosen }
  events.has(chosen) and not is_skipped(chosen) and every event in events {
    if event.entry.number > chosen.entry.number { is_skipped(event) }
  }
}

spec fn has_own_plan(place: Location, journeys: [Journey]) -> Bool {
  any trip in journeys {
    trip.events.has(place.event) and place.bound_for == trip.events[0].entry.movement.bound_for
  }
}
