// Checks that the old reader and the new one agree about ordinary flights.
import time
import ./history { History }
import ./journey { Journey, minutes_in_air }
import ./lines { Lines }
import ./old_module { Flight, OldModule }
import ./report { date_and_time }
import ./timeline { Event }

pub data Comparison { agreed: Int = 0, differences: List<Text> = [], not_compared: Int = 0 }

pub fn compare(fleet: [History], originals: Lines) -> Comparison {
  var comparison = Comparison {}
  for found in fleet {
    for trip in found.journeys {
      ours = ordinary_flight(found.aircraft, trip) else {
        comparison.not_compared += 1
        continue
      }

      received = trip.events.map(
        event => originals.get(found.aircraft, event.entry.number, event.entry.movement.stamp)
          else panic("every message has its line")
      )
      if difference(ours, received) is some(text) {
        comparison.differences.push(
          "{ours.aircraft} {ours.name} (#{trip.first().entry.number}): {text}"
        )
      } else {
        comparison.agreed += 1
      }
    }
  }

  comparison
}

// A flight is ordinary if it went as planned within a day, and all four of its messages stand as
// they were sent.
spec fn is_ordinary(events: [Event]) -> Bool {
  [out, _, _, back] = events else return false
  (some(left_gate), some(parked)) = (out.time, back.time) else return false
  out.entry.movement.bound_for == back.entry.movement.airport
    and parked - left_gate <= 24h
    and every event in events { event.time is not none and event.entry.corrected_by is none }
}

fn ordinary_flight(aircraft: Str, trip: Journey) -> Flight? {
  claim (result is not none) == is_ordinary(trip.events)

  // What's compared is what the history shows.
  claim if result is some(flight) and trip.events is [out, off, on, back] {
    flight.aircraft == aircraft
      and flight.name == out.entry.movement.flight
      and flight.origin == out.entry.movement.airport
      and flight.destination == back.entry.movement.airport
      and out.time == flight.left_gate
      and off.time == flight.took_off
      and on.time == flight.landed
      and back.time == flight.parked
      and flight.minutes_flown == minutes_in_air(trip.events)
  }

  if trip.outcome() is not :as_planned or trip.took_too_long() { return none }
  if trip.events.any(event => event.entry.corrected_by is not none) { return none }

  Flight {
    aircraft,
    name: trip.flight(),
    origin: try trip.origin(),
    destination: try trip.arrival(),
    left_gate: try trip.time(:left_gate),
    took_off: try trip.time(:took_off),
    landed: try trip.time(:landed),
    parked: try trip.time(:parked),
    minutes_flown: try trip.minutes_flown(),
  }
}

fn difference(ours: Flight, received: [Text]) -> Text? {
  // The old reader only looks back a month, so it reads each flight as of the day that it parked.
  flights = OldModule.read(received, time.date(ours.parked)) catch e {
    return "the old reader failed: {e.message}"
  }

  [theirs] = flights else return "the old reader found {flights.size} flights"
  if theirs == ours {
    none
  } else {
    "the readers differ\n  old: {describe(theirs)}\n  new: {describe(ours)}"
  }
}

fn describe(flight: Flight) -> Text {
  route = "{flight.aircraft} {flight.name} {flight.origin}-{flight.destination}"
  departure = "out {date_and_time(flight.left_gate)}, off {date_and_time(flight.took_off)}"
  arrival = "on {date_and_time(flight.landed)}, in {date_and_time(flight.parked)}"
  "{route}, {departure}, {arrival}, flown {flight.minutes_flown}"
}

pub fn Comparison.report(self) -> Text {
  counts = "{@agreed} the same, {@differences.size} different"
  summary = "Ordinary flights: {counts}. Other journeys, not compared: {@not_compared}.\n"
  (@differences + [summary]).join("\n")
}
