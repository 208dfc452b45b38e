// Works out the month and year that the messages leave out.
import time { Date }
import ./message { Stamp }

// A message would have to date from before the year 1, where Python's dates begin.
pub type TooEarly {}

// Dates one aircraft's stamps, which are in the order that they were sent. It works back from
// `today`, and gives each the latest date that the following ones allow, so a log can span months.
pub fn moments(stamps: [Stamp], today: Date) -> List<Moment> {
  claim if succeeds { result.size == stamps.size }

  var found = List<Moment>(), limit = today
  for at, stamp in reverse stamps {
    date = latest_date(stamp.day, limit)
    found.push(date.at(time.TimeOfDay { hour: stamp.hour, minute: stamp.minute, second: 0, ms: 0 }))

    // A day of slack keeps a clock that's wrong around midnight from costing a month.
    next_limit = if date < limit { Date.from_day_number(date.day_number() + 1) } else { limit }

    // A day that isn't between its neighbors' is garbled, and mustn't drag the earlier ones back.
    is_stray = at > 0 and latest_date(stamps[at - 1].day, limit) > next_limit
    if not is_stray { limit = next_limit }
  }

  found.reversed()
}

fn latest_date(day: time.Day, limit: Date) -> Date {
  var date = limit
  while date.day != day { date = date.plus_days(-1) else fail TooEarly {} }
  if date.year < 1 { fail TooEarly {} }
  date
}
