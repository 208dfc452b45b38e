import ./samples { sent, today, today_at }

fn row_at(lines: [Str], moment: Moment) -> Row {
  rows(history.of_fleet(sent(lines), today), moment)[0]
}

test "a flight's minutes all count on the day that it lands, from the minute that it does" {
  lines = ["1 OUT U21 072250 LHR CDG", "2 OFF U21 072300 LHR", "3 ON U21 080000 CDG"]
  midnight = today_at("00:00")
  (moment, minutes) =
    each((midnight - 1m, 0), (midnight, 60), (today_at("23:59"), 60), (midnight + 24h, 0))
  expect row_at(lines, moment).flown == Flown { minutes, may_be_more: false }
}

test "a journey with unknown minutes is marked on each day that it has a time, once it's down" {
  lines = ["1 OUT U21 072250 LHR CDG", "3 ON U21 072355 CDG", "4 IN U21 080005 CDG"]
  midnight = today_at("00:00")
  (moment, may_be_more) = each(
    (midnight - 6m, false),
    (midnight - 5m, true),
    (midnight + 4m, false),
    (midnight + 5m, true),
    (midnight + 24h, false),
  )
  expect row_at(lines, moment).flown == Flown { minutes: 0, may_be_more }
}

test "a flight that never landed is marked once the aircraft begins another" {
  lines = ["1 OUT U21 080850 LHR CDG", "2 OFF U21 080900 LHR", "5 OUT U21 081200 LHR CDG"]
  expect not row_at(lines, today_at("11:59")).flown.may_be_more
  expect row_at(lines, today_at("12:00")).flown.may_be_more
}

test "a gate return adds no minutes and no mark" {
  expect row_at(["1 OUT U21 080850 LHR CDG", "2 IN U21 080920 LHR"], today_at("12:00")).flown
    == Flown { minutes: 0, may_be_more: false }
}
