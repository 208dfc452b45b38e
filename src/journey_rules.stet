// The rules that journeys are proved to keep. They read the movements directly, and share no helper
// with the code.
part of journey

// NOTES.md's rule for when a movement is in the same journey as the one before it.
pub spec fn belong_together(event: Event, next: Event) -> Bool {
  (from, to, lost) = (event.entry.movement, next.entry.movement, next.entry.lost_before)
  from.flight == to.flight and match (from.stage, to.stage) {
    (:left_gate, :took_off) | (:landed, :parked) => from.airport == to.airport and lost < 2
    (:took_off, :landed) => lost < 2
    (:left_gate, :landed) | (:took_off, :parked) => lost < 3
    (:left_gate, :parked) => lost < (if from.airport == to.airport { 2 } else { 4 })
    else => false
  }
}

// A flight left its gate and parked at the same airport, with too little lost to hide a takeoff and
// a landing.
pub spec fn is_gate_return(out: Event, back: Event) -> Bool {
  (from, to) = (out.entry.movement, back.entry.movement)
  from.stage is :left_gate
    and to.stage is :parked
    and from.flight == to.flight
    and from.airport == to.airport
    and back.entry.lost_before < 2
}

// The minutes from an OFF to its own ON, if both times are believed. Any other pair has none.
spec fn minutes_between(event: Event, next: Event) -> Int {
  is_flight = event.entry.movement.stage is :took_off
    and next.entry.movement.stage is :landed
    and belong_together(event, next)
  if is_flight and event.time is some(off) and next.time is some(on) and on - off <= 24h {
    (on - off).seconds() / 60
  } else {
    0
  }
}

// No two believed times are more than 24 hours apart.
pub spec fn fit_in_a_day(events: [Event]) -> Bool {
  every a in events {
    every b in events {
      if a.time is some(from) and b.time is some(to) { to - from <= 24h }
    }
  }
}

// The journey has a believed time, and none of them is before the moment or within 24 hours of it.
pub spec fn is_over_a_day_away(trip: Journey, moment: Moment) -> Bool {
  (any event in trip.events { event.time is not none }) and every event in trip.events {
    if event.time is some(at) { at - moment > 24h }
  }
}

// The believed times of an OFF and an ON are more than 24 hours apart.
pub spec fn flies_over_a_day(events: [Event]) -> Bool {
  any off in events {
    any on in events {
      off.entry.movement.stage is :took_off
        and on.entry.movement.stage is :landed
        and off.time is some(from)
        and on.time is some(to)
        and to - from > 24h
    }
  }
}

// The flying time in a row of movements, which doesn't depend on how they're divided into journeys.
pub spec fn minutes_in_air(events: [Event]) -> Int {
  if events.size < 2 { return 0 }
  last = events.size - 1
  minutes_in_air(events[..last]) + minutes_between(events[last - 1], events[last])
}

// Returning to the gate adds nothing to the flying time before and after it.
pub proof fn gate_return_adds_nothing(earlier: [Event], out: Event, back: Event, later: [Event]) {
  require out.entry.movement.stage is :left_gate, back.entry.movement.stage is :parked
  claim minutes_in_air(earlier + [out, back] + later)
    == minutes_in_air(earlier) + minutes_in_air(later)
}

proof fn minutes_add_up(earlier: [Event], later: [Event]) {
  require if earlier.last() is some(event) and later.first() is some(next) {
    not belong_together(event, next)
  }

  decreases later.size
  claim minutes_in_air(earlier + later) == minutes_in_air(earlier) + minutes_in_air(later)

  if later.size > 0 { minutes_add_up(earlier, later[..later.size - 1]) }
}

pub spec fn movements_of(journeys: [Journey]) -> [Event] {
  journeys.flat_map(journey => journey.events)
}

// A journey ends only where the next movement doesn't belong to it.
pub spec fn are_whole(journeys: [Journey]) -> Bool {
  every at in 1..journeys.size {
    earlier = journeys[at - 1].events
    not belong_together(earlier[earlier.size - 1], journeys[at].events[0])
  }
}

// Each gate return among the movements is a journey by itself.
pub spec fn show_gate_returns(journeys: [Journey], events: [Event]) -> Bool {
  every at in 1..events.size {
    if is_gate_return(events[at - 1], events[at]) {
      any journey in journeys { journey.events == events[at - 1..at + 1] }
    }
  }
}

pub spec fn happen_between(events: [Event], from: Moment, to: Moment) -> Bool {
  every event in events {
    if event.time is some(moment) { from <= moment <= to }
  }
}

pub proof fn minutes_fit(events: [Event], from: Moment, to: Moment) {
  require from <= to, run_forward(events), happen_between(events, from, to)
  decreases events.size
  claim 0 <= minutes_in_air(events) * 60_000_000 <= to.micros() - from.micros()

  if events.size >= 2 {
    last = events.size - 1
    minutes_fit(events[..last], from, events[last - 1].time else to)
  }
}
