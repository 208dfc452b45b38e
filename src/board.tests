import random
import ./board_model
import ./message { Stage }
import ./report
import ./samples { off, on, out, parked, sent, stamp_at, today, today_at }

fn row_at(lines: [Str], moment: Moment) -> Row {
  rows(history.of_fleet(sent(lines), today), moment)[0]
}

test "a flight's minutes all count on the day that it lands, from the minute that it does" {
  lines = ["1 OUT U21 072250 LHR CDG", "2 OFF U21 072300 LHR", "3 ON U21 080000 CDG"]
  midnight = today_at("00:00")
  (moment, minutes) =
    each((midnight - 1m, 0), (midnight, 60), (today_at("23:59"), 60), (midnight + 24h, 0))
  expect row_at(lines, moment).flown == Flown { minutes, may_be_more: false }
}

test "a journey with unknown minutes is marked on each day that it has a time, once it's down" {
  lines = ["1 OUT U21 072250 LHR CDG", "3 ON U21 072355 CDG", "4 IN U21 080005 CDG"]
  midnight = today_at("00:00")
  (moment, may_be_more) = each(
    (midnight - 6m, false),
    (midnight - 5m, true),
    (midnight + 4m, false),
    (midnight + 5m, true),
    (midnight + 24h, false),
  )
  expect row_at(lines, moment).flown == Flown { minutes: 0, may_be_more }
}

test "a flight that never landed is marked once the aircraft begins another" {
  lines = [out, off, "5 OUT U21 081200 LHR CDG"]
  expect not row_at(lines, today_at("11:59")).flown.may_be_more
  expect row_at(lines, today_at("12:00")).flown.may_be_more
}

test "a gate return adds no minutes and no mark" {
  expect row_at([out, "2 IN U21 080920 LHR"], today_at("12:00")).flown
    == Flown { minutes: 0, may_be_more: false }
}

test "taxiing is due to end in 30 minutes, and nothing is due from a parked aircraft" {
  lines = [out, off, on, parked]
  expect row_at(lines, today_at("08:49")).due == :nothing
  expect row_at(lines, today_at("08:50")).due == :at(today_at("09:20"))
  expect row_at(lines, today_at("09:55")).due == :at(today_at("10:25"))
  expect row_at(lines, today_at("10:05")).due == :nothing
}

test "a landing is due after the usual time, if there's a plan and the route has been flown" {
  (departure, due) = each(
    ("5 OUT U22 081150 LHR CDG", Due.at(today_at("12:55"))),
    ("5 OUT U22 081150 LHR ORY", Due.unknown),
    ("5 CNL 4", Due.unknown),
  )
  expect row_at([out, off, on, departure, "6 OFF U22 081200 LHR"], today_at("12:00")).due == due
}

test "a doubted time leaves what's due unknown, unless the aircraft is parked" {
  (doubted, due) = each(
    ("4 IN U21 080100 CDG", Due.nothing),
    ("4 OUT U22 080100 CDG LHR", Due.unknown),
    ("4 ON U22 080100 LHR", Due.unknown),
  )
  expect row_at([out, off, on, doubted], today_at("12:00")).due == due
}

test "a doubted location is to be checked, and is never overdue" {
  doubted = each("3 IN U21 080100 CDG", "3 OFF U22 080100 CDG")
  expect row_at([out, off, doubted], today_at("12:00") + 72h).alert == :check
}

test "24 hours in the air is overdue, even on a route that usually takes that long" {
  lines = [
    "1 OUT U21 060850 LHR SYD",
    "2 OFF U21 060900 LHR",
    "3 ON U21 070900 SYD",
    "4 OUT U21 080850 LHR SYD",
    "5 OFF U21 080900 LHR",
  ]
  due = today_at("09:00") + 24h
  expect row_at(lines, due).due == :at(due) and row_at(lines, due).alert == :clear
  expect row_at(lines, due + 1m).alert == :overdue
}

test "a dispute that could be newer is listed, though its number is still to come" {
  shown = row_at([out, off, on, parked, "4 ON U21 080920 CDG"], today_at("09:30"))
  expect shown.alert == :check and shown.warnings is [:disputed(ledger.Dispute { number: 4, .. })]
}

test "an old dispute is to be checked again when its day comes round" {
  lines = [out, off, "2 OFF U21 080910 LHR", on, parked]
  next_month = today_at("09:00") + 24h * 31
  expect row_at(lines, next_month - 1m).alert == :clear
  expect row_at(lines, next_month).alert == :check
}

test "a dispute gives no alert by a version that's a COR, or with no location" {
  lines: List<Str> = each(
    [out, off, on, parked, "2 COR 1 OUT U22 081100 CDG LHR"],
    [out, "1 OUT U22 081100 CDG LHR"],
  )
  expect row_at(lines, today_at("12:00")).alert == :clear
}

// A few aircraft shuttle between two airports for some days. Anything may go wrong, with a flight
// or with a message. Times are on the half hour, so that many tie, or are exactly a day apart.
// Returns the messages, and the date on which they end.
fn untidy_log(seed: u64) -> (List<Message>, Date) {
  var rng = random.new(seed), lines = List<Text>(), end = today.start_of_day()
  airports = ["LHR", "CDG"]
  for aircraft in ["N1", "N2", "N3"] {
    var now = today.start_of_day() - 24h * 9, position = 0
    for number in 1..=2 + rng.below(24) {
      now += 30m * rng.below(if rng.below(10) == 0 { 60 } else { 6 })
      end = max(end, now)
      stamp = stamp_at(if rng.below(10) == 0 { now - 7h } else { now })

      stage = Stage.all[position % 4]
      airport = if rng.below(15) == 0 { "AMS" } else { airports[(position + 2) / 4 % 2] }
      plan = if stage is :left_gate { airports[(position / 4 + 1) % 2] } else { "" }
      movement = "{stage.code} U{position / 8} {stamp} {airport} {plan}"
      position += if rng.below(10) == 0 { rng.below(4) } else { 1 }

      // The first message is left alone, since there's no earlier number for it to name.
      as_sent = "{aircraft} {number} {movement}"
      if number == 1 {
        lines.push(as_sent)
        continue
      }

      earlier = 1 + rng.below(number - 1)
      lines += match rng.below(30) {
        0..=3 => []
        4 => ["{aircraft} {number * 10} {movement}"]
        5 => ["{aircraft} {number} CNL {earlier}"]
        6 => ["{aircraft} {number} COR {earlier} {movement}"]
        7 => [as_sent, "{aircraft} {number} CNL {earlier}"]
        8 => ["{aircraft} {earlier} {movement}"]
        else => [as_sent]
      }
    }
  }

  (lines.map(line => message.parse(line)), time.date(end))
}

fn untidy_fleet(seed: u64) -> List<History> {
  (messages, last_day) = untidy_log(seed)
  history.of_fleet(messages, last_day)
}

fn believed_times(fleet: [History]) -> List<Moment> {
  fleet
    .flat_map(found => found.journeys)
    .flat_map(trip => trip.events.filter_map(each => each.time))
}

test "the board prints what a plain model does, on and around each limit" (seed: u64) {
  (messages, last_day) = untidy_log(seed)
  fleet = history.of_fleet(messages, last_day)
  times = believed_times(fleet)
  var rng = random.new(seed)
  earlier = [-24h - 1m, -24h, -1m]
  later = [0m, 1m, 60m, 61m, 120m, 121m, 180m, 181m, 24h, 24h + 1m, 24h * 31]
  for wait in earlier[..] + later[..] {
    moment = (rng.choice(times) else today.start_of_day()) + wait
    printed = report.fleet_board(rows(fleet, moment), moment)
    expect printed.lines().map(line => line.words().list().join(" "))
      == board_model.board_lines(messages, fleet, moment)
  }
}

test "from an aircraft's last believed time, its location is history's heading" (seed: u64) {
  for found in untidy_fleet(seed) {
    moment = believed_times([found]).max() else today.start_of_day()
    heading = report.histories([found]).lines()[0].cut_text(": ").1 else panic("no heading")
    expect report.fleet_board(rows([found], moment), moment).lines()[2].ends_with("  {heading}")
  }
}

test "each day's minutes at 23:59 add up to history's total" (seed: u64) {
  for found in untidy_fleet(seed) {
    dates = Set.of(believed_times([found]).map(at => time.date(at))).keys()
    ends = dates.map(date => date.start_of_day() + 24h - 1m)
    expect ends.sum(moment => rows([found], moment)[0].flown.minutes) == found.minutes_flown()
  }
}
