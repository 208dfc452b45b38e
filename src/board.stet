// Shows where the whole fleet is at one moment, and what needs chasing.
part board_rules, board_proofs

import time { Date, date_of, epoch_day }
import ./calendar { falls_between }
import ./history { History }
import ./journey {
  Journey, happen_between, is_over_a_day_away, longest_flight, minutes_in_air, movements_of,
}
import ./ledger
import ./locations {
  Location, find_first_to_come, follows_gap, is_still_to_come, is_to_come, numbers_after_gaps,
}
import ./message { Message, Number }
import ./standing { is_disputed }
import ./timeline { Event, keep_their_stamps }
import ./usual { Route, UsualTimes }
import ./warnings { Warning, lists_dispute }

const usual_taxi = 30m
const grace = 30m
const warning_life = 24h

pub data Row {
  aircraft: Text,
  location: Location?,
  flown: Flown,
  due: Due,
  alert: Alert,
  warnings: List<Warning>,
}

// The flying on the moment's date, up to the moment.
pub data Flown { minutes: Int, may_be_more: Bool }

// When the next movement is expected.
pub type Due = nothing | unknown | at(Moment)

// The rows come in this order.
pub table Alert | text: Str {
  overdue       | "overdue"
  check         | "check"
  clear         | "-"
}

// One aircraft at the board's moment, with what both its alert and its warnings go by.
type Snapshot {
  found: read History,
  moment: Moment,
  location: Location?,
  first_to_come: Number?,
  after_gaps: Set<Number>,
}
  claim every number: Number {
    is_to_come(number, @first_to_come) == is_still_to_come(number, @found.journeys, @moment)
  }
  claim every event in movements_of(@found.journeys) {
    @after_gaps.has(event.entry.number) == follows_gap(event.entry.number, @found.received)
  }
  claim if @location is some(place) { movements_of(@found.journeys).has(place.event) }

fn Snapshot.new(found: History, moment: Moment) -> Snapshot {
  first_to_come = find_first_to_come(found, moment)
  location = locations.of_history(found, first_to_come)
  Snapshot { found, moment, location, first_to_come, after_gaps: numbers_after_gaps(found) }
}

pub fn rows(fleet: [History], moment: Moment) -> List<Row> {
  // Each aircraft has its row, and there are no others.
  claim result.size == fleet.size
  claim every found in fleet { result.has(row(found, usual.times(fleet, moment), moment)) }

  // They're in order of alert, and then of aircraft, as the histories are.
  claim if fleet.strictly_sorted((a, b) => a.aircraft < b.aircraft) {
    result.strictly_sorted((a, b) => is_above(a, b))
  }

  usual_times = usual.times(fleet, moment)
  fleet.map(found => row(found, usual_times, moment)).sorted_by(shown => Int(shown.alert))
}

fn row(found: History, usual_times: UsualTimes, moment: Moment) -> Row {
  claim result.location == locations.of_history(found, find_first_to_come(found, moment))
  claim shows(result, found, usual_times, moment)

  snapshot = Snapshot(found, moment)
  due = next_due(snapshot.location, usual_times)
  Row {
    aircraft: found.aircraft,
    flown: flown(found.journeys, snapshot.location, moment),
    due,
    alert: snapshot.alert(due, usual_times),
    warnings: snapshot.current_warnings(),
    location: snapshot.location,
  }
}

fn next_due(location: Location?, usual_times: UsualTimes) -> Due {
  claim is_due(result, location, usual_times)

  place = location else return :nothing
  wait = match place.event.stage() {
    :parked => return :nothing
    :left_gate | :landed => usual_taxi
    :took_off => {
      to = place.bound_for else return :unknown
      route = Route { from: place.event.airport(), to }
      1m * (usual_times.by_route.get(route) else return :unknown)
    }
  }

  since = place.event.time else return :unknown
  :at(since + wait)
}

fn Snapshot.alert(self, due: Due, usual_times: UsualTimes) -> Alert {
  proved require is_due(due, @location, usual_times)
  claim result == alert_for(@found, @location, due, usual_times, @moment)

  proof newer_disputes_are_found(@found, @location, @moment)
  if @is_overdue(due) { :overdue } else if @needs_check(usual_times) { :check } else { :clear }
}

fn Snapshot.is_overdue(self, due: Due) -> Bool {
  (due is :at(expected) and @moment - expected > grace)
    or (@airborne_since() is some(since) and @moment - since > longest_flight)
}

// These are README.md's four reasons, in its order.
fn Snapshot.needs_check(self, usual_times: UsualTimes) -> Bool {
  place = @location else return false
  place.event.time is none
    or @after_gaps.has(place.event.entry.number)
    or @found.warnings.any(warning => stamps_could_be_newer(warning, @location, @moment))
    or (place.bound_for is none and @is_late_for_every_route(usual_times))
}

fn Snapshot.is_late_for_every_route(self, usual_times: UsualTimes) -> Bool {
  @airborne_since() is some(since)
    and usual_times.longest is some(minutes)
    and @moment - (since + 1m * minutes) > grace
}

fn Snapshot.airborne_since(self) -> Moment? {
  place = try @location
  if place.event.stage() is :took_off { place.event.time } else { none }
}

// A new message whose number is garbled downward disputes an old one, and only its stamp shows
// that it may be newer than the location.
fn stamps_could_be_newer(warning: Warning, location: Location?, moment: Moment) -> Bool {
  claim result
    == (warning is :disputed(listed)
      and location is some(place)
      and place.event.time is some(at)
      and any stamp in listed.stamps { falls_between(stamp, at, moment) })

  :disputed(dispute) = warning else return false
  since = location?.event.time else return false
  dispute.stamps.any(stamp => calendar.could_fall_between(stamp, since, moment))
}

fn Snapshot.current_warnings(self) -> List<Warning> {
  claim result == @found.warnings.filter(warning => is_current(warning, @found, @location, @moment))

  proof newer_disputes_are_found(@found, @location, @moment)
  last_old = @last_old_number()
  @found.warnings.filter(warning => {
    number = warning.highest_number()
    (number > last_old and not is_to_come(number, @first_to_come))
      or stamps_could_be_newer(warning, @location, @moment)
  })
}

// The warnings up to this number are old. It's 0 if none is.
fn Snapshot.last_old_number(self) -> Int {
  claim every number: Number { (number <= result) == is_old(number, @found, @moment) }

  proof history.journeys_keep_number_order(@found.journeys)
  prove every trip in @found.journeys { movements_of(@found.journeys).has(trip.last()) }

  // A number that follows a gap may be garbled upward, past warnings that are newer than it is.
  old_trip = @found.journeys.last_where(trip => {
    last = trip.last()
    last.time is some(at) and @moment - at > warning_life and not @after_gaps.has(last.entry.number)
  }) else return 0

  old_trip.last().entry.number
}

fn flown(journeys: [Journey], location: Location?, moment: Moment) -> Flown {
  claim result.minutes == minutes_landed(journeys, moment)
  claim result.may_be_more == has_unknown_minutes(journeys, location, moment)

  midnight = time.date(moment).start_of_day()
  var minutes = 0, may_be_more = false
  for at, trip in journeys {
    invariant minutes == minutes_landed(journeys[..at], moment)
    invariant may_be_more == has_unknown_minutes(journeys[..at], location, moment)

    if trip.minutes_flown() is some(known) {
      if is_between(trip.time(:landed), midnight, moment) { minutes += known }
    } else if trip.events.any(event => is_between(event.time, midnight, moment)) {
      if not is_under_way(trip, location) { may_be_more = true }
    }
  }

  Flown { minutes, may_be_more }
}

fn is_between(believed: Moment?, from: Moment, to: Moment) -> Bool {
  believed is some(at) and from <= at <= to
}

// The location shows this journey taxiing out or airborne, so it has no minutes to count yet.
fn is_under_way(trip: Journey, location: Location?) -> Bool {
  location is some(place) and place.event.stage().is_departure and trip.events.has(place.event)
}
