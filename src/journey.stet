// A journey runs from one gate to the next, whether or not the aircraft flew.
part journey_rules

import ./message { Stage }
import ./timeline { Event, is_no_later, run_forward }

// No airliner stays up this long, so more means that a day of the month is wrong.
pub const longest_flight = 24h

// The same goes for a whole journey, with its taxiing.
const longest_journey = 24h

pub type Journey { pub readonly events: List<Event> } where events.size > 0
  claim stages_advance(@events) and run_forward(@events)
  claim every at in 1..@events.size { belong_together(@events[at - 1], @events[at]) }

pub table Outcome | text: Str {
  departed        | "no arrival reported"
  as_planned      | "as planned"
  diverted        | "diverted"
  air_return      | "flew back"
  gate_return     | "returned to gate"
  arrived         | "arrived, plan unknown"
  unclear         | "parked, may not have flown"
}

spec fn stages_advance(events: [Event]) -> Bool {
  every j in 0..events.size {
    every i in 0..j { Int(events[i].stage()) < Int(events[j].stage()) }
  }
}

spec fn all_before(earlier: [Event], later: [Event]) -> Bool {
  every a in earlier {
    every b in later { is_no_later(a.time, b.time) }
  }
}

pub spec fn never_overlap(journeys: [Journey]) -> Bool {
  every j in 0..journeys.size {
    every i in 0..j { all_before(journeys[i].events, journeys[j].events) }
  }
}

pub fn assemble(events: [Event]) -> List<Journey> {
  proved require run_forward(events)
  claim never_overlap(result)

  // Each movement is in exactly one journey.
  claim movements_of(result) == events
  claim are_whole(result) and show_gate_returns(result, events)
  claim result.sum(journey => minutes_in_air(journey.events)) == minutes_in_air(events)

  var journeys = List<Journey>(), start = 0
  for at, event in events {
    invariant 0 <= start <= at and (at < events.size or start == at)
    invariant movements_of(journeys) == events[..start]
    invariant every i in start + 1..min(at + 1, events.size) {
      belong_together(events[i - 1], events[i])
    }

    invariant if 0 < start < events.size { not belong_together(events[start - 1], events[start]) }

    invariant journeys.sum(journey => minutes_in_air(journey.events))
      == minutes_in_air(events[..start])

    // Each finished journey is over before any of the remaining movements, so none can overlap it.
    invariant every journey in journeys { all_before(journey.events, events[start..]) }

    if events.get(at + 1) is some(next) and continues(event, next) { continue }
    proof minutes_add_up(events[..start], events[start..at + 1])
    journeys.push(Journey { events: events[start..at + 1] })
    start = at + 1
  }

  journeys
}

fn continues(event: Event, next: Event) -> Bool {
  claim result == belong_together(event, next)

  is_same_airport = event.airport() == next.airport()
  is_same_end = event.stage().is_departure == next.stage().is_departure
  Int(event.stage()) < Int(next.stage())
    and event.flight() == next.flight()
    and (is_same_airport or not is_same_end)
    and next.entry.lost_before < fewest_to_start_again(event.stage(), next.stage(), is_same_airport)
}

// The fewest messages between two movements that would end one journey and begin another. If that
// many are lost, the two may not belong together.
table fewest_to_start_again(from: Stage, to: Stage, is_same_airport: Bool) -> Int {
  :left_gate | :landed | _     => 3  // IN OUT OFF
  :left_gate | :parked | false => 4  // IN OUT OFF ON
  :took_off  | :landed | _     => 2  // ON OFF, at a stop with no gate
  :took_off  | :parked | _     => 3  // ON IN OUT
  _          | _       | _     => 2  // IN OUT
}

pub fn Journey.first(self) -> read Event { @events[0] }
pub fn Journey.last(self) -> read Event { @events[@events.size - 1] }
pub fn Journey.flight(self) -> Str { @first().flight() }
pub fn Journey.has(self, stage: Stage) -> Bool { @events.any(event => event.stage() == stage) }

pub fn Journey.time(self, stage: Stage) -> Moment? {
  claim every event in @events {
    if event.entry.movement.stage == stage { result == event.time }
  }

  claim result is none or any event in @events { event.entry.movement.stage == stage }

  @events.first_where(event => event.stage() == stage)?.time
}

pub fn Journey.origin(self) -> Str? {
  if @first().stage().is_departure { @first().airport() } else { none }
}

pub fn Journey.bound_for(self) -> Text? { @first().entry.movement.bound_for }

pub fn Journey.arrival(self) -> Str? {
  if @last().stage().is_departure { none } else { @last().airport() }
}

fn Journey.surely_flew(self) -> Bool {
  @has(:took_off)
    or @has(:landed)
    or (@origin() is some(from) and @arrival() is some(to) and from != to)
}

pub fn Journey.outcome(self) -> Outcome {
  claim (result is :gate_return) == (@events is [out, back] and is_gate_return(out, back))

  arrival = @arrival() else return :departed
  if not @surely_flew() {
    return if @has(:left_gate) { :gate_return } else { :unclear }
  }

  if @bound_for() == arrival { return :as_planned }
  if @origin() == arrival { return :air_return }
  if @bound_for() is none { :arrived } else { :diverted }
}

// Returns the minutes from takeoff to landing, or none if the messages don't tell.
pub fn Journey.minutes_flown(self) -> Int? {
  claim if result is some(minutes) { minutes >= 0 }
  claim (result else 0) == minutes_in_air(@events)

  // Returning to the gate without taking off adds no flying time.
  claim if not @has(:took_off) { result is none or result == 0 }
  claim if @outcome() is :gate_return { result == 0 }
  claim if @events is [out, back] and out.stage() is :left_gate and back.stage() is :parked {
    if out.airport() == back.airport() { result == 0 } else { result is none }
  }

  // Flying time comes only from a takeoff and a landing whose times are both believed.
  claim if @time(:took_off) is some(off) and @time(:landed) is some(on) {
    if on - off <= 24h { result == (on - off).seconds() / 60 } else { result is none }
  } else if @outcome() is not :gate_return {
    result is none
  }

  if @outcome() is :gate_return { return 0 }
  if @flew_too_long() { return none }
  (try @time_in_air()).seconds() / 60
}

pub fn Journey.flew_too_long(self) -> Bool {
  claim result == flies_over_a_day(@events)

  @time_in_air() is some(flown) and flown > longest_flight
}

pub fn Journey.took_too_long(self) -> Bool {
  claim result == not fit_in_a_day(@events)

  began = @first_believed_time() else return false
  ended = @events.last_where(event => event.time is not none)?.time else return false
  ended - began > longest_journey
}

// It can't have begun by the moment, whatever its doubted movements say, or it would take too long.
pub fn Journey.is_far_ahead_of(self, moment: Moment) -> Bool {
  claim result == is_over_a_day_away(self, moment)

  @first_believed_time() is some(at) and at - moment > longest_journey
}

fn Journey.first_believed_time(self) -> Moment? {
  @events.first_where(event => event.time is not none)?.time
}

fn Journey.time_in_air(self) -> Duration? {
  took_off = try @time(:took_off)
  landed = try @time(:landed)
  landed - took_off
}

// Returns the movements that must have happened, but that no message reports. `before` and `after`
// are the aircraft's journeys on either side of this one.
pub fn Journey.unreported(self, before: read Journey?, after: read Journey?) -> List<Stage> {
  Stage.all.filter(stage => {
    is_due = match stage {
      :left_gate => before.map(earlier => surely_parked_between(earlier, self)) else true
      :took_off => @surely_flew()
      :landed => @surely_flew() and (@has(:parked) or after is not none)
      :parked => after.map(later => surely_parked_between(self, later)) else false
    }

    is_due and not @has(stage)
  })
}

// A flight may land and take off again without parking, so it takes an IN, an OUT or a new flight
// name to show that the aircraft was at a gate.
fn surely_parked_between(earlier: Journey, later: Journey) -> Bool {
  earlier.has(:parked) or later.has(:left_gate) or earlier.flight() != later.flight()
}
