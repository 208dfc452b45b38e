// Shows where the whole fleet is at one moment, and what needs chasing.
part board_rules, board_proofs

import time { Date, date_of, epoch_day }
import ./calendar { falls_between }
import ./history { History }
import ./journey {
  Journey, happen_between, is_over_a_day_away, longest_flight, minutes_in_air, movements_of,
}
import ./ledger
import ./locations { Location, find_first_to_come, follows_gap, is_still_to_come, is_to_come }
import ./message { Message, Number }
import ./standing { is_disputed }
import ./timeline { Event, keep_their_stamps }
import ./usual { Route, UsualTimes }
import ./warnings { Warning, lists_dispute }

const usual_taxi = 30m
const grace = 30m
const warning_life = 24h

pub data Row {
  aircraft: Text,
  location: Location?,
  flown: Flown,
  due: Due,
  alert: Alert,
  warnings: List<Warning>,
}

// The flying on the moment's date, up to the moment.
pub data Flown { minutes: Int, may_be_more: Bool }

// When the next movement is expected.
pub type Due = nothing | unknown | at(Moment)

// The rows come in this order.
pub table Alert | text: Str {
  overdue       | "overdue"
  check         | "check"
  clear         | "-"
}

pub fn rows(fleet: [History], moment: Moment) -> List<Row> {
  // Each aircraft has its row, and there are no others.
  claim result.size == fleet.size
  claim every found in fleet { result.has(row(found, usual.times(fleet, moment), moment)) }

  // They're in order of alert, and then of aircraft, as the histories are.
  claim if fleet.strictly_sorted((a, b) => a.aircraft < b.aircraft) {
    result.strictly_sorted((a, b) => is_above(a, b))
  }

  usual_times = usual.times(fleet, moment)
  fleet.map(found => row(found, usual_times, moment)).sorted_by(shown => Int(shown.alert))
}

fn row(found: History, usual_times: UsualTimes, moment: Moment) -> Row {
  claim result.location == locations.of_history(found, find_first_to_come(found, moment))
  claim shows(result, found, usual_times, moment)

  first_to_come = find_first_to_come(found, moment)
  location = locations.of_history(found, first_to_come)
  due = next_due(location, usual_times)
  after_gaps = locations.numbers_after_gaps(found)
  Row {
    aircraft: found.aircraft,
    location,
    flown: flown(found.journeys, location, moment),
    due,
    alert: alert(found, location, due, after_gaps, usual_times, moment),
    warnings: current_warnings(found, location, first_to_come, after_gaps, moment),
  }
}

fn next_due(location: Location?, usual_times: UsualTimes) -> Due {
  claim is_due(result, location, usual_times)

  place = location else return :nothing
  wait = match place.event.stage() {
    :parked => return :nothing
    :left_gate | :landed => usual_taxi
    :took_off => {
      to = place.bound_for else return :unknown
      route = Route { from: place.event.airport(), to }
      1m * (usual_times.by_route.get(route) else return :unknown)
    }
  }

  since = place.event.time else return :unknown
  :at(since + wait)
}

fn alert(
  found: History,
  location: Location?,
  due: Due,
  after_gaps: Set<Number>,
  usual_times: UsualTimes,
  moment: Moment,
) -> Alert {
  proved require is_due(due, location, usual_times)
  proved require if location is some(place) {
    after_gaps.has(place.event.entry.number)
      == follows_gap(place.event.entry.number, found.received)
  }

  claim result == alert_for(found, location, due, usual_times, moment)

  proof newer_disputes_are_found(found, location, moment)
  place = location else return :clear
  since = place.event.time else return :check
  is_late = due is :at(expected) and moment - expected > grace
  is_airborne = place.event.stage() is :took_off
  if is_late or (is_airborne and moment - since > longest_flight) { return :overdue }

  is_late_for_any_route = is_airborne
    and place.bound_for is none
    and usual_times.longest is some(minutes)
    and moment - (since + 1m * minutes) > grace
  may_be_elsewhere = after_gaps.has(place.event.entry.number)
    or found.warnings.any(warning => stamps_could_be_newer(warning, location, moment))
  if is_late_for_any_route or may_be_elsewhere { :check } else { :clear }
}

// A new message whose number is garbled downward disputes an old one, and only its stamp shows
// that it may be newer than the location.
fn stamps_could_be_newer(warning: Warning, location: Location?, moment: Moment) -> Bool {
  claim result
    == (warning is :disputed(listed)
      and location is some(place)
      and place.event.time is some(at)
      and any stamp in listed.stamps { falls_between(stamp, at, moment) })

  :disputed(dispute) = warning else return false
  since = location?.event.time else return false
  dispute.stamps.any(stamp => calendar.could_fall_between(stamp, since, moment))
}

fn flown(journeys: [Journey], location: Location?, moment: Moment) -> Flown {
  claim result.minutes == minutes_landed(journeys, moment)
  claim result.may_be_more == has_unknown_minutes(journeys, location, moment)

  midnight = time.date(moment).start_of_day()
  var minutes = 0, may_be_more = false
  for at, trip in journeys {
    invariant minutes == minutes_landed(journeys[..at], moment)
    invariant may_be_more == has_unknown_minutes(journeys[..at], location, moment)

    if trip.minutes_flown() is some(known) {
      if is_between(trip.time(:landed), midnight, moment) { minutes += known }
    } else if trip.events.any(event => is_between(event.time, midnight, moment)) {
      if not is_under_way(trip, location) { may_be_more = true }
    }
  }

  Flown { minutes, may_be_more }
}

fn is_between(believed: Moment?, from: Moment, to: Moment) -> Bool {
  believed is some(at) and from <= at <= to
}

// The location shows this journey taxiing out or airborne, so it has no minutes to count yet.
fn is_under_way(trip: Journey, location: Location?) -> Bool {
  location is some(place) and place.event.stage().is_departure and trip.events.has(place.event)
}

fn current_warnings(
  found: History,
  location: Location?,
  first_to_come: Number?,
  after_gaps: Set<Number>,
  moment: Moment,
) -> List<Warning> {
  proved require every number: Number {
    is_to_come(number, first_to_come) == is_still_to_come(number, found.journeys, moment)
  }

  proved require every event in movements_of(found.journeys) {
    after_gaps.has(event.entry.number) == follows_gap(event.entry.number, found.received)
  }

  claim result == found.warnings.filter(warning => is_current(warning, found, location, moment))

  proof history.journeys_keep_number_order(found.journeys)
  proof newer_disputes_are_found(found, location, moment)
  prove every trip in found.journeys { movements_of(found.journeys).has(trip.last()) }

  // A number that follows a gap may be garbled upward, past warnings that are newer than it is.
  old_trip = found.journeys.last_where(trip => {
    last = trip.last()
    last.time is some(at) and moment - at > warning_life and not after_gaps.has(last.entry.number)
  })

  prove every number: Number {
    (old_trip is some(trip) and number <= trip.last().entry.number) == is_old(number, found, moment)
  }

  found.warnings.filter(warning => {
    number = warning.highest_number()
    is_recent = not (old_trip is some(trip) and number <= trip.last().entry.number)
    (is_recent and not is_to_come(number, first_to_come))
      or stamps_could_be_newer(warning, location, moment)
  })
}
