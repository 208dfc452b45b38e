// What users are promised about histories, and then the terms that the claims use.
part of history

// The same set of messages gives the same histories, whatever their order and however often each
// came.
pub proof fn arrival_order_is_ignored(a: [Message], b: [Message], today: Date) {
  require are_same_set(a, b)
  claim (some(of_fleet(a, today)) catch _ { none }) == (some(of_fleet(b, today)) catch _ { none })

  inbox.arrival_is_forgotten(a, b)
}

// An aircraft that never reported a takeoff has flown no minutes, whatever else it sent.
pub proof fn no_takeoff_no_minutes(found: History) {
  require every sent in found.received {
    if sent.content is :report(movement) | :correct(_, movement) { movement.stage is not :took_off }
  }

  claim found.minutes_flown() == 0

  prove every entry in entries_of(found.journeys) { entry.movement.stage is not :took_off }
}

// No minute is counted twice: an aircraft hasn't flown for longer than its history lasts.
pub proof fn minutes_fit_the_clock(found: History, from: Moment, to: Moment) {
  require from <= to, happen_between(movements_of(found.journeys), from, to)
  claim 0 <= found.minutes_flown() * 60_000_000 <= to.micros() - from.micros()

  journey.minutes_fit(movements_of(found.journeys), from, to)
}

// No journey is shown as taking more than 24 hours without a warning.
pub proof fn no_long_journey_goes_unwarned(found: History, trip: Journey, a: Stage, b: Stage) {
  require found.journeys.has(trip)
  claim if trip.time(a) is some(from) and trip.time(b) is some(to) and to - from > 24h {
    first = trip.first().entry
    found.warnings.has(:flew_too_long(first)) or found.warnings.has(:took_too_long(first))
  }
}

// Every time that's shown is one that the aircraft sent for that movement, and never a blend of
// two.
pub proof fn no_time_is_blended(arrivals: [Message], today: Date) {
  claim every found in (of_fleet(arrivals, today) catch _ { [] }) {
    every event in movements_of(found.journeys) {
      if event.time is some(shown) {
        any sent in arrivals {
          sent.aircraft == found.aircraft
            and is_about(sent, event.entry.number)
            and (sent.content is :report(movement) | :correct(_, movement))
            and agrees_with(shown, movement.stamp, today)
        }
      }
    }
  }
}

// Versions that differ in anything but the hour and minute, or by more than 5 minutes, are never
// settled without a correction. None of them is used, even if some other version is close.
pub proof fn no_dispute_settles_itself(found: History, a: Message, b: Message) {
  require found.received.has(a), found.received.has(b), a.number == b.number, a != b
  require not (a.content is :report(one) and b.content is :report(other) and are_close(one, other))
  claim every entry in entries_of(found.journeys) {
    (entry.corrected_by else entry.number) != a.number
  }

  claim lists_dispute(found.warnings, a.number) or is_named(found.received, a.number)
}

// Repeats need no correction. They're never disputed, and the earliest stands unless one comes.
pub proof fn repeats_need_no_correction(found: History, earliest: Message, first: Movement) {
  require found.received.has(earliest), earliest.content == :report(first)
  require every sent in found.received { sent.aircraft == found.aircraft }
  require every sent in found.received {
    if sent.number == earliest.number {
      sent.content is :report(again)
        and are_close(again, first)
        and standing.minute_of_day(first) <= standing.minute_of_day(again)
    }
  }

  claim not lists_dispute(found.warnings, earliest.number)
  claim is_named(found.received, earliest.number) or any entry in entries_of(found.journeys) {
    entry.number == earliest.number and entry.movement == first and entry.corrected_by is none
  }

  prove standing.is_undisputed(found.received, earliest)
  prove is_named(found.received, earliest.number)
    or is_last_word(found.received, earliest, earliest.number)

  standing.one_version_counts(found.received)
}

// A COR or a CNL names this number.
spec fn is_named(received: [Message], number: Int) -> Bool {
  any sent in received { sent.content is not :report(_) and is_about(sent, number) }
}

// Each aircraft that sent anything has exactly one history, and they're in order of aircraft.
spec fn cover_fleet(fleet: [History], arrivals: [Message]) -> Bool {
  (every sent in arrivals {
    any found in fleet { found.aircraft == sent.aircraft }
  })
    and every j in 0..fleet.size {
      every i in 0..j { fleet[i].aircraft < fleet[j].aircraft }
    }
}

// The history was made from all of its aircraft's messages, and no others.
spec fn is_made_from(found: History, arrivals: [Message]) -> Bool {
  (every sent in found.received { arrivals.has(sent) and sent.aircraft == found.aircraft })
    and (every sent in arrivals {
      if sent.aircraft == found.aircraft { found.received.has(sent) }
    })
    and found.received.size > 0
}

// Each time is its own message's, and none is dated after `today`. With no wrong day and no long
// silence, each is on its real date, and is doubted only if it contradicts another.
spec fn is_dated(found: History, today: Date) -> Bool {
  events = movements_of(found.journeys)
  keep_their_stamps(events, today) and every meant: List<Moment> {
    if could_mean(entries_of(found.journeys), meant, today) { show(events, meant) }
  }
}

spec fn entries_of(journeys: [Journey]) -> [Entry] {
  movements_of(journeys).map(event => event.entry)
}
