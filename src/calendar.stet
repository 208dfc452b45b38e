// Works out the month and year that the messages leave out.
import time { Date, date_of, epoch_day }
import ./message { Stamp }

// A message would have to date from before the year 1, where Python's dates begin.
pub type TooEarly {}

// The moment has the stamp's day of the month, hour and minute, on a date no later than `today`.
pub spec fn agrees_with(moment: Moment, stamp: Stamp, today: Date) -> Bool {
  date = date_of(moment)
  into_day = moment.micros() - epoch_day(date) * 86_400_000_000
  date.day == stamp.day
    and into_day == (stamp.hour * 60 + stamp.minute) * 60_000_000
    and date.year >= 1
    and date <= today
}

// Some time after `since`, and no later than `until`, has the stamp's day, hour and minute.
pub spec fn falls_between(stamp: Stamp, since: Moment, until: Moment) -> Bool {
  opaque
  any moment: Moment {
    agrees_with(moment, stamp, date_of(until)) and since < moment <= until
  }
}

// The stamps could have been sent on these dates, with no long silence: the dates are in order, and
// no three in a row span more than 26 days. `today` counts as one more date.
pub spec fn could_be_sent_on(stamps: [Stamp], dates: [Date], today: Date) -> Bool {
  dates.size == stamps.size and every at, date in dates {
    date.day == stamps[at].day
      and date.year >= 1
      and epoch_day(date)
        <= day_at(dates, at + 1, today)
        <= day_at(dates, at + 2, today)
        <= epoch_day(date) + 26
  }
}

spec fn day_at(dates: [Date], at: Int, today: Date) -> Int { epoch_day(dates.get(at) else today) }

// Dates one aircraft's stamps, which are in the order that they were sent. It works back from
// `today`, and gives each the latest date that the following ones allow, so a log can span months.
pub fn moments(stamps: [Stamp], today: Date) -> List<Moment> {
  claim if succeeds { result.size == stamps.size }
  claim if succeeds {
    every at, stamp in stamps { agrees_with(result[at], stamp, today) }
  }

  // Without a long silence or a wrong day, it finds the real dates, however many months they span.
  claim every real: List<Date> {
    if could_be_sent_on(stamps, real, today) {
      succeeds and every at, date in real { date_of(result[at]) == date }
    }
  }

  var found = List<Moment>(), limit = today
  for at, stamp in reverse stamps {
    invariant epoch_day(limit) <= epoch_day(today) and found.size == stamps.size - at
    invariant every i, moment in found { agrees_with(moment, stamps[stamps.size - 1 - i], today) }
    invariant every real: List<Date> {
      if could_be_sent_on(stamps, real, today) {
        day_at(real, at, today) <= epoch_day(limit) <= day_at(real, at, today) + 1
          and every i, moment in found { date_of(moment) == real[real.size - 1 - i] }
      }
    }

    date = latest_date(stamp.day, limit)
    found.push(on_date(stamp, date))

    // A day of slack keeps a clock that's wrong around midnight from costing a month.
    next_limit = if date < limit { Date.from_day_number(date.day_number() + 1) } else { limit }

    // A day that isn't between its neighbors' is garbled, and mustn't drag the earlier ones back.
    is_garbled = at > 0 and latest_date(stamps[at - 1].day, limit) > next_limit
    if not is_garbled { limit = next_limit }
  }

  found.reversed()
}

// The stamp could mean a time after `since`, and no later than `until`, in whatever month.
pub fn could_fall_between(stamp: Stamp, since: Moment, until: Moment) -> Bool {
  claim result == falls_between(stamp, since, until)

  last_day = time.date(until)
  days_back = if on_date(stamp, last_day) <= until { 0 } else { 1 }
  limit = last_day.plus_days(-days_back) else return false
  date = latest_date(stamp.day, limit) catch TooEarly {} { return false }
  on_date(stamp, date) > since
}

fn on_date(stamp: Stamp, date: Date) -> Moment {
  claim date_of(result) == date

  date.at(time.TimeOfDay { hour: stamp.hour, minute: stamp.minute, second: 0, ms: 0 })
}

fn latest_date(day: time.Day, limit: Date) -> Date {
  claim if succeeds {
    result.day == day and result.year >= 1 and epoch_day(result) <= epoch_day(limit)
  }

  claim every other: Date {
    if other.day == day and other.year >= 1 and epoch_day(other) <= epoch_day(limit) {
      succeeds and epoch_day(other) <= epoch_day(result)
    }
  }

  claim every other: Date {
    if other.day == day and other.year >= 1 and 0 <= epoch_day(limit) - epoch_day(other) < 28 {
      succeeds and result == other
    }
  }

  var date = limit
  while date.day != day {
    invariant every other: Date {
      if other.day == day and epoch_day(other) <= epoch_day(limit) {
        epoch_day(other) <= epoch_day(date)
      }
    }

    date = date.plus_days(-1) else fail TooEarly {}
  }

  if date.year < 1 { fail TooEarly {} }
  prove every other: Date {
    if other.day == day and 0 <= epoch_day(date) - epoch_day(other) < 28 { other == date }
  } by {
    a_day_recurs_monthly(other, date)
  }

  date
}

proof fn a_day_recurs_monthly(a: Date, b: Date) {
  claim if a.day == b.day and 0 <= epoch_day(b) - epoch_day(a) < 28 { a == b }

  time.epoch_day_is_monotonic(b, a)
}
