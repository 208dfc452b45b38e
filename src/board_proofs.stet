// The lemmas behind the board's claims and promises.
part of board

// The stamps pick out just the disputes that could be newer, and every one of those is listed.
proof fn newer_disputes_are_found(found: History, location: Location?, moment: Moment) {
  claim every warning in found.warnings {
    stamps_could_be_newer(warning, location, moment)
      == dispute_could_be_newer(warning, found, location, moment)
  } by {
    stamps_speak_for_messages(found, warning, location, moment)
  }

  claim every sent in found.received {
    if could_be_newer(sent, found, location, moment) {
      any warning in found.warnings {
        warning is :disputed(dispute)
          and dispute.number == sent.number
          and dispute_could_be_newer(warning, found, location, moment)
      }
    }
  }
}

// One dispute's stamps tell just what its messages do.
proof fn stamps_speak_for_messages(
  found: History,
  warning: Warning,
  location: Location?,
  moment: Moment,
) {
  require found.warnings.has(warning)
  claim stamps_could_be_newer(warning, location, moment)
    == dispute_could_be_newer(warning, found, location, moment)

  if warning is :disputed(dispute) {
    prove is_disputed(found.received, dispute.number)
      and ledger.has_its_stamps(dispute, found.received)
    prove every sent in found.received {
      if sent.number == dispute.number and sent.content is :report(movement) {
        dispute.stamps.has(movement.stamp)
      }
    }
  }
}

proof fn location_is_the_latest(found: History, place: Location, moment: Moment) {
  require locations.of_history(found, find_first_to_come(found, moment)) == place
  claim is_the_latest(place.event, found, moment)

  prove every event in movements_of(found.journeys) {
    if event.time is some(at) and at <= moment {
      not is_still_to_come(event.entry.number, found.journeys, moment)
    }
  } by {
    the_past_has_come(found, event, moment)
  }
}

// It isn't still to come, and no higher number has a believed time by the moment.
spec fn is_the_latest(latest: Event, found: History, moment: Moment) -> Bool {
  movements_of(found.journeys).has(latest)
    and not is_still_to_come(latest.entry.number, found.journeys, moment)
    and every event in movements_of(found.journeys) {
      if event.time is some(at) and at <= moment { event.entry.number <= latest.entry.number }
    }
}

proof fn gap_is_current(found: History, latest: Event, moment: Moment) {
  spec number = latest.entry.number

  require is_the_latest(latest, found, moment), follows_gap(number, found.received)

  claim not is_still_to_come(number - 1, found.journeys, moment)
  claim not is_old(number - 1, found, moment)

  history.movements_are_not_missing(found)
  prove every trip in found.journeys {
    movements_of(found.journeys).has(trip.events[trip.events.size - 1])
  }
}

// The gap before a movement is listed, by a span that ends just before it.
proof fn gap_is_listed(found: History, event: Event) {
  require movements_of(found.journeys).has(event), follows_gap(event.entry.number, found.received)
  claim any warning in found.warnings {
    warning is :missing(span) and span.last == event.entry.number - 1
  }

  history.movements_are_not_missing(found)
}

// A movement whose believed time is no later than the moment is never still to come.
proof fn the_past_has_come(found: History, event: Event, moment: Moment) {
  require movements_of(found.journeys).has(event)
  claim if event.time is some(at) and at <= moment {
    not is_still_to_come(event.entry.number, found.journeys, moment)
  }

  history.journeys_keep_number_order(found.journeys)
  if event.time is some(at) and at <= moment {
    prove every other in movements_of(found.journeys) {
      if other.entry.number <= event.entry.number { not other.is_after(moment) }
    }

    prove every trip in found.journeys {
      if trip.events[0].entry.number <= event.entry.number {
        trip.events.has(event)
          or every other in trip.events { other.entry.number < event.entry.number }
      }
    }
  }
}

// The journey's minutes, if it had landed by this many microseconds.
spec fn minutes_by(trip: Journey, limit: Int) -> Int {
  has_landed = any event in trip.events {
    event.entry.movement.stage is :landed and event.time is some(at) and at.micros() <= limit
  }

  if has_landed { minutes_in_air(trip.events) } else { 0 }
}

proof fn days_add_up_so_far(journeys: [Journey], ends: [Moment]) {
  require ends.size > 0, end_days_in_a_row(ends)
  require every trip in journeys {
    every event in trip.events {
      if event.time is some(at) {
        at.micros() >= midnight_before(ends[0]) and at.micros() % 60_000_000 == 0
      }
    }
  }

  decreases ends.size

  spec last = ends[ends.size - 1]
  claim ends.sum(end => minutes_landed(journeys, end))
    == journeys.sum(trip => minutes_by(trip, last.micros()))

  if ends.size > 1 { days_add_up_so_far(journeys, ends[..ends.size - 1]) }
  prove every trip in journeys {
    minutes_by(trip, last.micros())
      == minutes_by(trip, last.micros() - 86_400_000_000)
        + if lands_then(trip, last) { minutes_in_air(trip.events) } else { 0 }
  }
}
