// Flies a made-up aircraft, spoils its messages in transit, and compares the history with the
// truth.
import random
import ./journey { Outcome }
import ./ledger { Rewrite }
import ./report
import ./samples { numbered, sent, stamp_at, today }

type Kind = ordinary | diversion | air_return | gate_return
type Minutes = Int where 0 <= it <= 1_200
type Days = Int where 0 <= it <= 20
data Trip { kind: Kind, rest: Days, taxi: Minutes, flying: Minutes }
data Truth { outcome: Outcome, minutes: Int, left_gate: Moment, parked: Moment, airport: Text }

// The movement at position n has the number n + 1.
data World { movements: List<Text> = [], truths: List<Truth> = [], now: Moment }

fn World.send(edit self, after: Int, code: Str, airports: Str) {
  @now += 1m * after
  @movements.push("{code} U21 {stamp_at(@now)} {airports}")
}

fn fly(trips: [Trip]) -> World {
  airports = ["LHR", "CDG", "AMS"]
  var world = World { now: today.start_of_day() }, here = 0
  for trip in trips {
    world.send(trip.rest * 1_440, "OUT", "{airports[here]} {airports[(here + 1) % 3]}")
    left_gate = world.now
    (outcome, there) = match trip.kind {
      :ordinary => (Outcome.as_planned, (here + 1) % 3)
      :diversion => (Outcome.diverted, (here + 2) % 3)
      :air_return => (Outcome.air_return, here)
      :gate_return => (Outcome.gate_return, here)
    }

    if trip.kind is not :gate_return {
      world.send(trip.taxi, "OFF", airports[here])
      world.send(trip.flying, "ON", airports[there])
    }

    world.send(trip.taxi, "IN", airports[there])
    minutes = if trip.kind is :gate_return { 0 } else { trip.flying }
    world.truths.push(Truth {
      outcome,
      minutes,
      left_gate,
      parked: world.now,
      airport: airports[there],
    })

    here = there
  }

  world
}

test "recovers what happened, through late corrections, copies and any order" (
  first: Trip,
  rest: List<Trip>,
  seed: u64,
) {
  world = fly([first] + rest)
  var rng = random.new(seed), arrivals = List<Message>(), owed = List<Text>()
  for movement in world.movements {
    if rng.below(6) == 0 {
      arrivals.push(numbered(arrivals.size + 1, "OFF U21 150000 JFK"))
      owed.push("CNL {arrivals.size}")
    }

    is_wrong = rng.below(4) == 0
    arrivals.push(numbered(arrivals.size + 1, if is_wrong { "ON X9 312359 JFK" } else { movement }))
    if is_wrong { owed.push("COR {arrivals.size} {movement}") }
    if rng.below(4) == 0 and owed.pop() is some(fix) {
      arrivals.push(numbered(arrivals.size + 1, fix))
    }
  }

  for fix in owed { arrivals.push(numbered(arrivals.size + 1, fix)) }

  // Each COR changes the flight, and changes the day too unless the real one is a 31st.
  var expected = arrivals.filter_map(fix => {
    :correct(target, real) = fix.content else return none
    if real.stamp.day == 31 { return none }
    some(Warning.rewritten(Rewrite { number: fix.number, target }))
  })

  arrivals += arrivals.filter(_ => rng.below(5) == 0)
  rng.shuffle(edit arrivals)

  [found] = of_fleet(arrivals, time.date(world.now)) else panic("expected one aircraft")
  expect found.journeys.size == world.truths.size
  expect found.minutes_flown() == world.truths.sum(truth => truth.minutes)
  for at, truth in world.truths {
    trip = found.journeys[at]
    expect trip.outcome() == truth.outcome and trip.minutes_flown() == truth.minutes
    expect trip.time(:left_gate) == truth.left_gate and trip.time(:parked) == truth.parked
    expect trip.last().airport() == truth.airport
    if truth.parked - truth.left_gate > 24h { expected.push(:took_too_long(trip.first().entry)) }
  }

  expect found.warnings == expected
}

test "lost messages are listed, and no flying time is made up" (
  first: Trip,
  rest: List<Trip>,
  seed: u64,
) {
  // Without days of rest, a run of losses can't hide a month.
  world = fly(([first] + rest).map(trip => Trip { ..trip, rest: 0 }))
  var rng = random.new(seed), arrivals = List<Message>(), lost = List<Int>()
  for at, movement in world.movements {
    // Nothing could show that the very last one was lost.
    is_lost = at + 1 < world.movements.size and rng.below(2) == 0
    if is_lost { lost.push(at + 1) } else { arrivals.push(numbered(at + 1, movement)) }
  }

  [found] = of_fleet(arrivals, time.date(world.now)) else panic("expected one aircraft")
  var listed = List<Int>()
  for warning in found.warnings {
    :missing(span) = warning else continue
    for number in span.first..=span.last { listed.push(number) }
  }

  expect listed == lost

  // This is the real trip that each message came from.
  sources = world.truths.flat_map(
    truth => List.filled(if truth.outcome is :gate_return { 2 } else { 4 }, truth)
  )
  for trip in found.journeys {
    truth = sources[trip.last().entry.number - 1]
    expect sources[trip.first().entry.number - 1] == truth
    expect trip.minutes_flown() is none or trip.minutes_flown() == truth.minutes
    if trip.outcome() is :gate_return { expect truth.outcome == :gate_return }
  }
}

const stop_with_no_gate: List<Str> = [
  "1 OUT U21 080850 LHR CDG",
  "2 OFF U21 080900 LHR",
  "3 ON U21 080950 LIL",
  "4 OFF U21 081100 LIL",
  "5 ON U21 081130 CDG",
  "6 IN U21 081140 CDG",
]

test "losing any of a flight's messages adds no flying time, though it stopped without parking" {
  arrivals = sent(stop_with_no_gate).filter(_ => each(true, false))
  numbers = arrivals.map(kept => kept.number)
  first_leg = if numbers.has(2) and numbers.has(3) { 50 } else { 0 }
  second_leg = if numbers.has(4) and numbers.has(5) { 30 } else { 0 }
  expect of_fleet(arrivals, today).sum(found => found.minutes_flown()) == first_leg + second_leg
}

test "a stop with no gate leaves nothing to chase" {
  expect of_fleet(sent(stop_with_no_gate), today)[0].warnings == []
}

test "each aircraft has its own numbers and its own history" {
  fleet = of_fleet(sent(["1 OUT U21 080850 LHR CDG"]) + [message.parse("G-A 2 CNL 1")], today)
  expect fleet.map(found => (found.aircraft, found.journeys.size)) == [("G-A", 0), ("N12", 1)]
}

test "one garbled time never shifts another" (
  first: Trip,
  rest: List<Trip>,
  position: u16,
  stamp: message.Stamp,
) {
  // A wrong day beside a rest of weeks could be a true one, so these trips follow closely.
  world = fly(([first] + rest).map(trip => Trip { ..trip, rest: 0 }))
  var arrivals = List.filled_by(world.movements.size, at => numbered(at + 1, world.movements[at]))
  real = times_shown(arrivals, time.date(world.now))

  garbled = Int(position) % arrivals.size
  if edit arrivals[garbled].content is :report(movement) { movement.stamp = stamp }
  times = times_shown(arrivals, time.date(world.now))
  for at, shown in times { expect at == garbled or shown is none or shown == real[at] }

  // At worst, it can't be told from one neighbor.
  expect times.count(shown => shown is none) <= 2
}

test "after a number is garbled upward, the heading follows the aircraft's later movements" (
  first: Trip,
  rest: List<Trip>,
  position: u16,
  leap: u16,
) {
  // The flights are all within a month, or a day that's long past could be taken for a recent one.
  world = fly(([first] + rest).first_items(8).map(trip => Trip { ..trip, rest: 0 }))
  last_day = time.date(world.now)
  var arrivals = List.filled_by(world.movements.size, at => numbered(at + 1, world.movements[at]))
  real_heading = report.histories(of_fleet(arrivals, last_day)).lines()[0]
  real_times = times_shown(arrivals, last_day).map(shown => shown else panic("a doubted time"))

  garbled = Int(position) % arrivals.size
  wrong_number = arrivals.size + 3 + leap
  arrivals[garbled] = numbered(wrong_number, world.movements[garbled])
  heading = report.histories(of_fleet(arrivals, last_day)).lines()[0]

  unless = ", unless #{wrong_number} is right"
  match real_times.count(other => other > real_times[garbled]) {
    // Its time looks in order, so it's taken for the last movement.
    0 => expect heading.ends_with(" since {report.date_and_time(real_times[garbled])}")
    // Either it or the real last movement could have the wrong time.
    1 => expect heading == real_heading.cut_text(" since ").0 + unless
    else => expect heading == real_heading + unless
  }
}

fn times_shown(arrivals: [Message], last_day: Date) -> List<Moment?> {
  of_fleet(arrivals, last_day)[0].journeys.flat_map(trip => trip.events.map(event => event.time))
}

test "nonsense with disputed numbers prints the same in any order" (seed: u64) {
  var rng = random.new(seed), arrivals = List<Message>()
  for _ in 0..20 {
    number = 2 + rng.below(30)
    stage = Stage.all[rng.below(4)]
    airports = ["LHR", "CDG"][rng.below(2)] + (if stage is :left_gate { " CDG" } else { "" })
    movement = "{stage.code} U21 {["31", "01", "02"][rng.below(3)]}0{rng.below(10)}00 {airports}"
    target = 1 + rng.below(number - 1)
    arrivals.push(numbered(number, match rng.below(6) {
      0 => "CNL {target}"
      1 => "COR {target} {movement}"
      else => movement
    }))
  }

  printed = report.histories(of_fleet(arrivals, today))
  rng.shuffle(edit arrivals)
  expect report.histories(of_fleet(arrivals, today)) == printed
}

// README.md's rule for repeats, applied to the words of the lines.
fn are_repeats(versions: [Text]) -> Bool {
  versions.all(a => versions.all(b => {
    (one, other) = (a.words().list(), b.words().list())
    one[0] is "OUT" | "OFF" | "ON" | "IN"
      and one[..2] == other[..2]
      and one[2][..2] == other[2][..2]
      and one[3..] == other[3..]
      and (minute_of_day(a) - minute_of_day(b)).abs() <= 5
  }))
}

fn minute_of_day(movement: Str) -> Int {
  stamp = movement.words().list()[2].to_int() else panic("not a time")
  stamp / 100 % 100 * 60 + stamp % 100
}

test "repeats print as if only the earliest had come, and other versions as any dispute does" (
  seed: u64,
) {
  var rng = random.new(seed), arrivals = List<Message>(), plain = List<Message>()

  // The movements begin shortly before a midnight, so that some versions fall on either side of it.
  var now = today.start_of_day() - 1m * rng.below(40)
  for number in 1..=12 {
    now += 1m * rng.below(12)
    var versions = List<Text>()
    for _ in 0..=rng.below(4) {
      stage = Stage.all[(number + (if rng.below(20) == 0 { 0 } else { 3 })) % 4]
      airport = if rng.below(20) == 0 { "AMS" } else { "LHR" }
      plan = if stage is not :left_gate { "" } else if rng.below(8) == 0 { "AMS" } else { "LHR" }
      stamp = stamp_at(now + 1m * rng.below(8))
      prefix = if number > 1 and rng.below(12) == 0 {
        "COR {1 + rng.below(number - 1)} "
      } else {
        ""
      }

      versions.push_unique("{prefix}{stage.code} U21 {stamp} {airport} {plan}")
    }

    arrivals += versions.map(text => numbered(number, text))
    if are_repeats(versions) {
      plain.push(numbered(number, versions.sorted_by(text => minute_of_day(text))[0]))
    } else if versions.all(text => text.starts_with("COR")) {
      plain += versions.map(text => numbered(number, text))
    } else {
      plain += [numbered(number, "ON X8 150000 JFK"), numbered(number, "IN X9 201200 SYD")]
    }
  }

  rng.shuffle(edit arrivals)
  expect report.histories(of_fleet(arrivals, today)) == report.histories(of_fleet(plain, today))
}

test "just the corrections that rewrite a movement are doubted, in order, after those not applied" (
  seed: u64,
) {
  // Each number is lost, or has one version or two. `words` has those that aren't disputed.
  var rng = random.new(seed), arrivals = List<Message>(), words = Map<Int, List<Text>>()
  for number in 1..=16 {
    var versions = List<Text>()
    for _ in 0..[0, 1, 1, 1, 1, 2][rng.below(6)] {
      movement = "ON U{rng.below(3)} 0{6 + rng.below(3)}0{rng.below(2)}0{rng.below(8)} LHR"

      // The first few are all movements, so that the corrections have some to name.
      if number <= 4 {
        versions.push_unique(movement)
        continue
      }

      target = 1 + rng.below(number - 1)
      versions.push_unique(match rng.below(6) {
        0 => "CNL {target}"
        1..=3 => "COR {target} {movement}"
        else => movement
      })
    }

    arrivals += versions.map(text => numbered(number, text))
    if versions.size == 1 or (versions.size == 2 and are_repeats(versions)) {
      words[number] = versions[0].words().map(word => "{word}")
    }
  }

  var expected = List<Text>()
  for number, word in words {
    ["COR", named, _, flight, stamp, _] = word else continue
    original = words.get(named.to_int() else panic("not a number")) else continue
    ["ON", old_flight, old_stamp, _] = original else continue
    stands = not words.any((later, other) => later > number and other[1] == named)
    if stands and flight != old_flight and stamp[..2] != old_stamp[..2] {
      expected.push("  doubted: #{number} changes the flight and the day of #{named}")
    }
  }

  for found in of_fleet(arrivals, today) {
    printed = report.histories([found])
    warnings = printed.lines().last_items(found.warnings.size).map(line => "{line}")
    before = warnings.count(line => line.words().first() is some("missing:" | "disputed:" | "not"))
    expect warnings.filter(line => line.contains("changes")) == expected
    expect warnings[before..before + expected.size] == expected
  }
}
