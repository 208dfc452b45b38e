// The terms in the claims about the board, and the three rules that it must always keep.
part of board

// The row is this aircraft's, and follows each of the ticket's rules.
spec fn shows(shown: Row, found: History, usual_minutes: Map<Route, Int>, moment: Moment) -> Bool {
  shown.aircraft == found.aircraft
    and shown.flown.minutes == minutes_landed(found.journeys, moment)
    and shown.flown.may_be_more == has_unknown_minutes(found.journeys, shown.location, moment)
    and is_due(shown.due, shown.location, usual_minutes)
    and shown.alert == alert_for(shown.location, shown.due, moment)
    and shown.warnings
      == found.problems.filter(problem => is_current(problem, found.journeys, moment))
}

spec fn is_above(a: Row, b: Row) -> Bool {
  if a.alert == b.alert {
    a.aircraft < b.aircraft
  } else {
    a.alert is :overdue or b.alert is :clear
  }
}

// The time is believed, and is on the moment's date, up to and including the moment.
spec fn is_then(believed: Moment?, moment: Moment) -> Bool {
  believed is some(at)
    and epoch_day(date_of(moment)) * 86_400_000_000 <= at.micros() <= moment.micros()
}

spec fn lands_then(trip: Journey, moment: Moment) -> Bool {
  any event in trip.events {
    event.entry.movement.stage is :landed and is_then(event.time, moment)
  }
}

spec fn minutes_landed(journeys: [Journey], moment: Moment) -> Int {
  journeys.sum(trip => if lands_then(trip, moment) { minutes_in_air(trip.events) } else { 0 })
}

spec fn has_unknown_minutes(journeys: [Journey], location: Location?, moment: Moment) -> Bool {
  any trip in journeys {
    trip.minutes_flown() is none
      and (any event in trip.events { is_then(event.time, moment) })
      and not (location is some(place)
        and trip.events.has(place.event)
        and place.event.entry.movement.stage is :left_gate | :took_off)
  }
}

spec fn is_due(due: Due, location: Location?, usual_minutes: Map<Route, Int>) -> Bool {
  place = location else return due is :nothing
  movement = place.event.entry.movement
  if movement.stage is :parked { return due is :nothing }
  since = place.event.time else return due is :unknown
  if movement.stage is not :took_off { return due is :at(expected) and expected == since + 30m }
  to = place.bound_for else return due is :unknown
  minutes = usual_minutes.get(Route { from: movement.airport, to }) else return due is :unknown
  due is :at(expected) and expected == since + 1m * minutes
}

spec fn alert_for(location: Location?, due: Due, moment: Moment) -> Alert {
  if due is :at(expected) and moment - expected > 30m { return :overdue }
  place = location else return :clear
  since = place.event.time else return :check
  if place.event.entry.movement.stage is :took_off and moment - since > 24h {
    :overdue
  } else {
    :clear
  }
}

spec fn is_current(problem: Problem, journeys: [Journey], moment: Moment) -> Bool {
  number = problem.highest_number()
  not is_still_to_come(number, journeys, moment) and not any trip in journeys {
    last = trip.events[trip.events.size - 1]
    number <= last.entry.number and last.time is some(at) and moment - at > 24h
  }
}

// An aircraft that's been airborne for over 24 hours, or taxiing for over an hour, is overdue.
pub proof fn no_long_silence_goes_unchased(fleet: [History], moment: Moment) {
  claim every shown in rows(fleet, moment) {
    if shown.location is some(place) and place.event.time is some(since) {
      match place.event.entry.movement.stage {
        :took_off => moment - since <= 24h or shown.alert is :overdue
        :left_gate | :landed => moment - since <= 1h or shown.alert is :overdue
        :parked => shown.alert is not :overdue
      }
    }
  }
}

// Once the moment reaches an aircraft's last believed time, its location is history's heading.
pub proof fn location_catches_up(found: History, usual_minutes: Map<Route, Int>, moment: Moment) {
  require every event in movements_of(found.journeys) {
    if event.time is some(at) { at <= moment }
  }

  claim row(found, usual_minutes, moment).location == found.location()
}
