// Reads what's printed back into times and numbers, as a controller would.
import random
import ./history
import ./message
import ./samples { off, out, sent, stamp_at, today }

fn printed(lines: [Str]) -> List<Text> {
  histories(history.of_fleet(sent(lines), today)).lines().map(line => line.words().list().join(" "))
}

// Stages and times mostly advance, over weeks and into a new year, but any may jump.
fn untidy_history(seed: u64) -> History {
  var rng = random.new(seed), arrivals = List<message.Message>(), position = 0
  var now = today.start_of_day() - 24h * 20
  for number in 1..=24 {
    position += if rng.below(5) == 0 { rng.below(4) } else { 1 }
    now += 1m * rng.below(if rng.below(8) == 0 { 4_000 } else { 400 })
    stamp = stamp_at(if rng.below(8) == 0 { now - 5h } else { now })

    stage = Stage.all[position % 4]
    airport = if rng.below(6) == 0 { "AMS" } else { "LHR" }
    plan = if stage is :left_gate { "CDG" } else { "" }
    if number > 1 and rng.below(8) == 0 { continue }
    arrivals.push(message.parse("N12 {number} {stage.code} U21 {stamp} {airport} {plan}"))
  }

  history.of_fleet(arrivals, time.date(now))[0]
}

// Reads a cell such as 00:45+1, in a row with this date.
fn read_time(date: Str, cell: Str) -> Moment? {
  (clock_time, days) = cell.cut('+')
  (try time.parse("{date}T{clock_time}:00Z")) + 24h * (try (days else "0").to_int())
}

test "the table reads back as the history, and its times never run backward" (seed: u64) {
  found = untidy_history(seed)
  lines = one_aircraft(found).lines()
  var times = List<Moment>(), total = 0
  for at, trip in found.journeys {
    cells = lines[at + 2].words().list()
    [date, flight, from, plan, to, ..] = cells else panic("a short row")
    first = trip.events[0].entry.movement
    last = trip.events[trip.events.size - 1].entry.movement
    expect flight == first.flight and plan == (first.bound_for else "-")
    expect from == if first.stage is :left_gate | :took_off { first.airport } else { "-" }
    expect to == if last.stage is :landed | :parked { last.airport } else { "-" }

    for column, stage in [Stage.left_gate, :took_off, :landed, :parked] {
      cell = cells[5 + column]
      event = trip.events.first_where(each => each.entry.movement.stage == stage) else {
        expect cell == "-"
        continue
      }

      expect read_time(date, cell) == event.time and (cell == "?") == (event.time is none)
      if read_time(date, cell) is some(shown) { times.push(shown) }
    }

    expect cells[9].to_int() == trip.minutes_flown()
    total += cells[9].to_int() else 0
  }

  expect times.is_sorted()
  expect lines[found.journeys.size + 2].starts_with("  {total.with_commas()} minute")
}

test "a row has one warning if its times span over a day, and otherwise none" (seed: u64) {
  found = untidy_history(seed)
  lines = one_aircraft(found).lines()
  for at, trip in found.journeys {
    cells = lines[at + 2].words().list()
    times = cells[5..9].filter_map(cell => read_time(cells[0], cell))
    is_over_a_day = times.any(from => times.any(to => to - from > 24h))
    warning = "  doubted: U21 (see #{trip.first().entry.number}) would have "
    expect lines.count(line => line.starts_with(warning)) == if is_over_a_day { 1 } else { 0 }
  }
}

test "a doubted last movement gives the place, and no time" {
  lines = [out, off, "3 ON U21 081000 CDG", "4 IN U21 080855 CDG"]
  expect printed(lines)[0] == "N12: parked at CDG"
}

fn heading_after_takeoff(later: [Str]) -> Text { printed([out, off][..] + later)[0] }

test "the location can come from earlier in a stray movement's own journey" {
  expect heading_after_takeoff(["5 IN U21 080800 CDG"])
    == "N12: airborne from LHR for CDG since 2027-01-08 09:00, unless #5 is right"
}

test "a movement isn't stray if either number before it is a CNL, disputed or canceled" {
  other = each(7, 8)
  came: List<Text> = each(
    ["{other} CNL 3"],
    ["{other} ON U21 080950 CDG", "{other} ON U21 080956 CDG"],
    ["10 CNL {other}"],
  )
  expect heading_after_takeoff(came.map(line => line[..]) + ["9 IN U21 080800 CDG"])
    == "N12: parked at CDG"
}

test "the heading names a corrected stray by its own number, and not once it's put right" {
  stray = "9 IN U21 080800 CDG"
  airborne = "N12: airborne from LHR for CDG since 2027-01-08 09:00"
  expect heading_after_takeoff([stray, "10 COR 9 IN U21 080801 CDG"])
    == "{airborne}, unless #9 is right"
  expect heading_after_takeoff([stray, "10 CNL 9"]) == airborne
  expect heading_after_takeoff([stray, "10 COR 9 IN U21 081005 CDG"])
    == "N12: parked at CDG since 2027-01-08 10:05"
}

test "a journey with no believed time has no date" {
  expect printed([out, "2 IN U21 080840 LHR"])[2] == "? U21 LHR CDG LHR ? - - ? 0 returned to gate"
}

test "corrections are listed in order of number" {
  expect printed(["3 COR 2 IN U21 080900 LHR", "4 COR 1 OUT U21 080850 LHR CDG"])[2]
    == "2027-01-08 U21 LHR CDG LHR 08:50 - - 09:00 0 returned to gate, corrected by #3 #4"
}
