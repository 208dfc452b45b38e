fn dates(days: [time.Day], today: Str) -> Text {
  stamps = days.map(day => Stamp { day, hour: 12, minute: 0 })
  moments(stamps, Date.parse(today) else panic("not a date")).map(at => "{time.date(at)}").join(" ")
}

test "keeps the hour and the minute" {
  expect moments([Stamp { day: 8, hour: 23, minute: 59 }], Date { year: 2027, month: 1, day: 8 })[0]
    == time.parse("2027-01-08T23:59:00Z")
}

test "crosses the end of a month and of a year" {
  expect dates([31, 1, 8], "2027-01-08") == "2026-12-31 2027-01-01 2027-01-08"
  expect dates([9], "2027-01-08") == "2026-12-09"
  expect dates([], "2027-01-08") == ""
}

test "skips a month that lacks the day" {
  expect dates([29], "2027-03-01") == "2027-01-29"
  expect dates([29], "2028-03-01") == "2028-02-29"
}

test "one garbled day doesn't move the others" {
  expect dates([8, 8, 18, 8], "2027-01-08") == "2027-01-08 2027-01-08 2026-12-18 2027-01-08"
  expect dates([8, 3], "2027-01-08") == "2027-01-08 2027-01-03"
  expect dates([30, 31, 1], "2027-05-01") == "2027-04-30 2027-03-31 2027-05-01"
}

test "times that run back across midnight stay in their month" {
  expect dates([6, 6, 5, 5], "2027-01-08") == "2027-01-06 2027-01-06 2027-01-05 2027-01-05"
}

expect dates([2], "0000-01-01") fails TooEarly {}

type Pause = Int where 0 <= it <= 26

test "recovers the real dates of a long log" (pauses: List<Pause>, start: u16) {
  var date = Date.from_day_number(Int(start)), real = List<Date>()
  for pause in pauses {
    real.extend([date, date])  // Even a gate return is two movements.
    date = Date.from_day_number(date.day_number() + pause)
  }

  expect dates(real.map(on => on.day), "{date}") == real.map(on => "{on}").join(" ")
}

test "a stamp could fall between two times just if some minute between them has it" {
  stamp = Stamp { day: 31, hour: 12, minute: 0 }
  (since, until, could) = each(
    ("2027-01-31T11:59", "2027-01-31T12:00", true),
    ("2027-01-31T12:00", "2027-01-31T12:01", false),
    ("2027-01-01T00:00", "2027-01-31T11:59", false),
    ("2026-12-31T11:59", "2027-01-31T11:59", true),
    ("2027-01-31T12:00", "2027-03-31T11:59", false),
    ("2027-01-31T12:00", "2027-03-31T12:00", true),
    ("0001-01-01T00:00", "0001-01-31T11:59", false),
    ("0000-01-01T00:00", "0000-01-01T00:00", false),
    ("9999-12-01T00:00", "9999-12-31T23:59", true),
  )
  moment = [since, until].map(text => time.parse("{text}:00Z") else panic("not a time"))
  expect could_fall_between(stamp, moment[0], moment[1]) == could
}
