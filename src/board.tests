import ./samples { sent, today, today_at }

fn row_at(lines: [Str], moment: Moment) -> Row {
  rows(history.of_fleet(sent(lines), today), moment)[0]
}

test "a flight's minutes all count on the day that it lands, from the minute that it does" {
  lines = ["1 OUT U21 072250 LHR CDG", "2 OFF U21 072300 LHR", "3 ON U21 080000 CDG"]
  midnight = today_at("00:00")
  (moment, minutes) =
    each((midnight - 1m, 0), (midnight, 60), (today_at("23:59"), 60), (midnight + 24h, 0))
  expect row_at(lines, moment).flown == Flown { minutes, may_be_more: false }
}

test "a journey with unknown minutes is marked on each day that it has a time, once it's down" {
  lines = ["1 OUT U21 072250 LHR CDG", "3 ON U21 072355 CDG", "4 IN U21 080005 CDG"]
  midnight = today_at("00:00")
  (moment, may_be_more) = each(
    (midnight - 6m, false),
    (midnight - 5m, true),
    (midnight + 4m, false),
    (midnight + 5m, true),
    (midnight + 24h, false),
  )
  expect row_at(lines, moment).flown == Flown { minutes: 0, may_be_more }
}

test "a flight that never landed is marked once the aircraft begins another" {
  lines = ["1 OUT U21 080850 LHR CDG", "2 OFF U21 080900 LHR", "5 OUT U21 081200 LHR CDG"]
  expect not row_at(lines, today_at("11:59")).flown.may_be_more
  expect row_at(lines, today_at("12:00")).flown.may_be_more
}

test "a gate return adds no minutes and no mark" {
  expect row_at(["1 OUT U21 080850 LHR CDG", "2 IN U21 080920 LHR"], today_at("12:00")).flown
    == Flown { minutes: 0, may_be_more: false }
}

const out = "1 OUT U21 080850 LHR CDG"
const off = "2 OFF U21 080900 LHR"
const on = "3 ON U21 080955 CDG"

test "taxiing is due to end in 30 minutes, and nothing is due from a parked aircraft" {
  lines = [out, off, on, "4 IN U21 081005 CDG"]
  expect row_at(lines, today_at("08:49")).due == :nothing
  expect row_at(lines, today_at("08:50")).due == :at(today_at("09:20"))
  expect row_at(lines, today_at("09:55")).due == :at(today_at("10:25"))
  expect row_at(lines, today_at("10:05")).due == :nothing
}

test "a landing is due after the usual time, if there's a plan and the route has been flown" {
  (departure, due) = each(
    ("5 OUT U22 081150 LHR CDG", Due.at(today_at("12:55"))),
    ("5 OUT U22 081150 LHR ORY", Due.unknown),
    ("5 CNL 4", Due.unknown),
  )
  expect row_at([out, off, on, departure, "6 OFF U22 081200 LHR"], today_at("12:00")).due == due
}

test "a doubted time leaves what's due unknown, unless the aircraft is parked" {
  (doubted, due) = each(
    ("4 IN U21 080100 CDG", Due.nothing),
    ("4 OUT U22 080100 CDG LHR", Due.unknown),
    ("4 ON U22 080100 LHR", Due.unknown),
  )
  expect row_at([out, off, on, doubted], today_at("12:00")).due == due
}

test "a doubted location is to be checked, and is never overdue" {
  doubted = each("3 IN U21 080100 CDG", "3 OFF U22 080100 CDG")
  expect row_at([out, off, doubted], today_at("12:00") + 72h).alert == :check
}

test "24 hours in the air is overdue, even on a route that usually takes that long" {
  lines = [
    "1 OUT U21 060850 LHR SYD",
    "2 OFF U21 060900 LHR",
    "3 ON U21 070900 SYD",
    "4 OUT U21 080850 LHR SYD",
    "5 OFF U21 080900 LHR",
  ]
  due = today_at("09:00") + 24h
  expect row_at(lines, due).due == :at(due) and row_at(lines, due).alert == :clear
  expect row_at(lines, due + 1m).alert == :overdue
}
