// What users are promised about the board, and then the terms that the claims use.
part of board

// An aircraft that's been airborne for over 24 hours, or taxiing for over an hour, is overdue.
pub proof fn no_long_silence_goes_unchased(fleet: [History], moment: Moment) {
  claim every shown in rows(fleet, moment) {
    if shown.location is some(place) and place.event.time is some(since) {
      match place.event.entry.movement.stage {
        :took_off => moment - since <= 24h or shown.alert is :overdue
        :left_gate | :landed => moment - since <= 1h or shown.alert is :overdue
        :parked => shown.alert is not :overdue
      }
    }
  }
}

// Once any route has a usual time, an aircraft that's airborne with no alert is within 30 minutes
// of some route's. The only exception is a plan for a route that's never been timed.
pub proof fn no_flight_goes_unchased(fleet: [History], moment: Moment) {
  spec usual_times = usual.times(fleet, moment)
  claim every shown in rows(fleet, moment) {
    if shown.alert is :clear and shown.location is some(place) and place.event.time is some(since) {
      movement = place.event.entry.movement
      movement.stage is not :took_off
        or usual_times.by_route.size == 0
        or (any _, minutes in usual_times.by_route { moment - (since + 1m * minutes) <= 30m })
        or (place.bound_for is some(to)
          and not usual_times.by_route.has(Route { from: movement.airport, to }))
    }
  }

  prove every shown in rows(fleet, moment) {
    any found in fleet { shows(shown, found, usual_times, moment) }
  }
}

// An aircraft that's over 30 minutes late is overdue, whatever else there is to check.
pub proof fn overdue_outranks_check(fleet: [History], moment: Moment) {
  claim every shown in rows(fleet, moment) {
    if shown.due is :at(expected) and moment - expected > 30m { shown.alert is :overdue }
  }
}

// A location that follows a gap has an alert, and its row lists the numbers that are missing.
pub proof fn no_gap_goes_unflagged(found: History, usual_times: UsualTimes, moment: Moment) {
  spec shown = row(found, usual_times, moment)
  claim if shown.location is some(place) and follows_gap(place.event.entry.number, found.received) {
    shown.alert is not :clear and any warning in shown.warnings {
      warning is :missing(span) and span.last == place.event.entry.number - 1
    }
  }

  prove shows(shown, found, usual_times, moment)
  if shown.location is some(place) and follows_gap(place.event.entry.number, found.received) {
    location_is_the_latest(found, place, moment)
    gap_is_listed(found, place.event)
    gap_is_current(found, place.event, moment)
  }
}

// If a disputed movement could be newer than the location, the row has an alert and lists it.
pub proof fn no_newer_dispute_goes_unflagged(
  found: History,
  usual_times: UsualTimes,
  moment: Moment,
  sent: Message,
) {
  require found.received.has(sent)

  spec shown = row(found, usual_times, moment)
  claim if could_be_newer(sent, found, shown.location, moment) {
    shown.alert is not :clear and lists_dispute(shown.warnings, sent.number)
  }

  prove shows(shown, found, usual_times, moment)
  newer_disputes_are_found(found, shown.location, moment)
}

// A location never comes from a journey whose first believed time is over 24 hours after the
// moment.
pub proof fn no_journey_is_shown_early(
  found: History,
  usual_times: UsualTimes,
  moment: Moment,
  trip: Journey,
) {
  require found.journeys.has(trip), is_over_a_day_away(trip, moment)
  claim if row(found, usual_times, moment).location is some(place) {
    not trip.events.has(place.event)
  }

  history.journeys_keep_number_order(found.journeys)
  prove every event in trip.events { is_still_to_come(event.entry.number, found.journeys, moment) }
  prove if row(found, usual_times, moment).location is some(place) {
    not is_to_come(place.event.entry.number, find_first_to_come(found, moment))
  }
}

// Once the moment reaches an aircraft's last believed time, its location is history's heading.
pub proof fn location_catches_up(found: History, usual_times: UsualTimes, moment: Moment) {
  require every event in movements_of(found.journeys) {
    if event.time is some(at) { at <= moment }
  }

  claim row(found, usual_times, moment).location == locations.of_history(found)

  prove every trip in found.journeys {
    every event in trip.events { not event.is_after(moment) }
  }

  prove find_first_to_come(found, moment) is none
}

// An aircraft's minutes at 23:59, added over all days, are its total in history.
pub proof fn days_add_up(found: History, today: Date, ends: [Moment]) {
  require keep_their_stamps(movements_of(found.journeys), today)  // This is true of every history.
  require ends.size > 0, end_days_in_a_row(ends)
  require happen_between(
    movements_of(found.journeys),
    date_of(ends[0]).start_of_day(),
    ends[ends.size - 1],
  )
  claim ends.sum(end => minutes_landed(found.journeys, end)) == found.minutes_flown()

  days_add_up_so_far(found.journeys, ends)
  sum_same(
    found.journeys,
    trip => minutes_by(trip, ends[ends.size - 1].micros()),
    trip => minutes_in_air(trip.events),
  )
}

// Each is 23:59, a day after the one before.
spec fn end_days_in_a_row(ends: [Moment]) -> Bool {
  every at, end in ends {
    end.micros() == midnight_before(end) + 1_439 * 60_000_000
      and (at == 0 or end.micros() == ends[at - 1].micros() + 86_400_000_000)
  }
}

// The row is this aircraft's, and follows each of README.md's rules for the board.
spec fn shows(shown: Row, found: History, usual_times: UsualTimes, moment: Moment) -> Bool {
  shown.aircraft == found.aircraft
    and shown.flown.minutes == minutes_landed(found.journeys, moment)
    and shown.flown.may_be_more == has_unknown_minutes(found.journeys, shown.location, moment)
    and is_due(shown.due, shown.location, usual_times)
    and shown.alert == alert_for(found, shown.location, shown.due, usual_times, moment)
    and shown.warnings
      == found.warnings.filter(warning => is_current(warning, found, shown.location, moment))
}

spec fn is_above(a: Row, b: Row) -> Bool {
  if a.alert == b.alert {
    a.aircraft < b.aircraft
  } else {
    a.alert is :overdue or b.alert is :clear
  }
}

// The time is believed, and is on the moment's date, up to and including the moment.
spec fn is_then(believed: Moment?, moment: Moment) -> Bool {
  believed is some(at) and midnight_before(moment) <= at.micros() <= moment.micros()
}

// This is in microseconds.
spec fn midnight_before(moment: Moment) -> Int { epoch_day(date_of(moment)) * 86_400_000_000 }

spec fn lands_then(trip: Journey, moment: Moment) -> Bool {
  any event in trip.events {
    event.entry.movement.stage is :landed and is_then(event.time, moment)
  }
}

spec fn minutes_landed(journeys: [Journey], moment: Moment) -> Int {
  journeys.sum(trip => if lands_then(trip, moment) { minutes_in_air(trip.events) } else { 0 })
}

spec fn has_unknown_minutes(journeys: [Journey], location: Location?, moment: Moment) -> Bool {
  any trip in journeys {
    trip.minutes_flown() is none
      and (any event in trip.events { is_then(event.time, moment) })
      and not (location is some(place)
        and trip.events.has(place.event)
        and place.event.entry.movement.stage is :left_gate | :took_off)
  }
}

spec fn is_due(due: Due, location: Location?, usual_times: UsualTimes) -> Bool {
  place = location else return due is :nothing
  movement = place.event.entry.movement
  if movement.stage is :parked { return due is :nothing }
  since = place.event.time else return due is :unknown
  if movement.stage is not :took_off { return due is :at(expected) and expected == since + 30m }
  to = place.bound_for else return due is :unknown
  minutes =
    usual_times.by_route.get(Route { from: movement.airport, to }) else return due is :unknown
  due is :at(expected) and expected == since + 1m * minutes
}

spec fn alert_for(
  found: History,
  location: Location?,
  due: Due,
  usual_times: UsualTimes,
  moment: Moment,
) -> Alert {
  if due is :at(expected) and moment - expected > 30m { return :overdue }
  place = location else return :clear
  since = place.event.time else return :check
  if place.event.entry.movement.stage is :took_off and moment - since > 24h {
    :overdue
  } else if follows_gap(place.event.entry.number, found.received) {
    :check
  } else if any sent in found.received { could_be_newer(sent, found, location, moment) } {
    :check
  } else if outlasts_every_route(place, usual_times, moment) {
    :check
  } else {
    :clear
  }
}

// It's airborne with no plan, and has been for over 30 minutes longer than each route's usual time.
spec fn outlasts_every_route(place: Location, usual_times: UsualTimes, moment: Moment) -> Bool {
  since = place.event.time else return false
  place.event.entry.movement.stage is :took_off
    and place.bound_for is none
    and usual_times.by_route.size > 0
    and every _, minutes in usual_times.by_route { moment - (since + 1m * minutes) > 30m }
}

// It's a movement whose number is disputed, and it could have happened since the location's.
spec fn could_be_newer(sent: Message, found: History, location: Location?, moment: Moment) -> Bool {
  opaque
  is_disputed(found.received, sent.number)
    and sent.content is :report(movement)
    and location is some(place)
    and place.event.time is some(since)
    and falls_between(movement.stamp, since, moment)
}

spec fn dispute_could_be_newer(
  warning: Warning,
  found: History,
  location: Location?,
  moment: Moment,
) -> Bool {
  opaque
  warning is :disputed(dispute) and any sent in found.received {
    sent.number == dispute.number and could_be_newer(sent, found, location, moment)
  }
}

spec fn is_current(warning: Warning, found: History, location: Location?, moment: Moment) -> Bool {
  if dispute_could_be_newer(warning, found, location, moment) { return true }
  number = warning.highest_number()
  not is_still_to_come(number, found.journeys, moment) and not is_old(number, found, moment)
}

spec fn is_old(number: Int, found: History, moment: Moment) -> Bool {
  opaque
  any trip in found.journeys {
    last = trip.events[trip.events.size - 1]
    number <= last.entry.number
      and last.time is some(at)
      and moment - at > 24h
      and not follows_gap(last.entry.number, found.received)
  }
}
