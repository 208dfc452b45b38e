import glue
import ./message { Number }
import ./samples { today }

fn compared(received: [Text], last_day: time.Date) -> Comparison {
  messages = received.map(line => message.parse(line))
  var originals = Lines()
  for at, sent in messages { originals.add(sent, received[at]) }
  compare(history.of_fleet(messages, last_day), originals)
}

fn planned(left_gate: Moment, taxi: Int, flying: Int) -> Flight {
  took_off = left_gate + 1m * taxi
  landed = took_off + 1m * flying
  Flight {
    aircraft: "N12",
    name: "U21",
    origin: "LHR",
    destination: "CDG",
    left_gate,
    took_off,
    landed,
    parked: landed + 1m * taxi,
    minutes_flown: flying,
  }
}

type Minutes = Int where 0 <= it <= 1_439

test "both readers get back the flight that the old writer wrote" (
  day: u16,
  start: Minutes,
  taxi: Minutes,
  flying: Minutes,
) {
  flight = planned(Moment.epoch() + 24h * Int(day) + 1m * start, taxi, flying)
  received = OldModule.write(flight, 1)
  expect OldModule.read(received, time.date(flight.parked)) == [flight]
  is_within_a_day = taxi + flying + taxi <= 1_440
  expect compared(received.reversed(), time.date(flight.parked))
    == if is_within_a_day { Comparison { agreed: 1 } } else { Comparison { not_compared: 1 } }
}

test "the readers agree across every midnight of a common year and a leap year" {
  for day in 0..731 {
    flight = planned(today.start_of_day() + 24h * day + 23h, 10, 90)
    expect compared(OldModule.write(flight, 1), time.date(flight.parked))
      == Comparison { agreed: 1 }
  }
}

test "an incomplete or corrected flight isn't compared" {
  received = OldModule.write(planned(today.start_of_day(), 10, 50), 1)
  expect compared(received[..3], today) == Comparison { not_compared: 1 }
  expect compared(received + ["N12 5 COR 3 ON U21 080101 CDG"], today)
    == Comparison { not_compared: 1 }
}

test "a difference shows both readings" {
  flight = planned(today.start_of_day(), 10, 50)
  OldModule.read.answer_next([Flight { ..flight, minutes_flown: 70 }])
  times =
    "out 2027-01-08 00:00, off 2027-01-08 00:10, " + "on 2027-01-08 01:00, in 2027-01-08 01:10"
  expect compared(OldModule.write(flight, 1), today).report().lines() == [
    "N12 U21 (#1): the readers differ",
    "  old: N12 U21 LHR-CDG, {times}, flown 70",
    "  new: N12 U21 LHR-CDG, {times}, flown 50",
    "Ordinary flights: 0 the same, 1 different. Other journeys, not compared: 0.",
  ]
}

test "the readers have to agree on every field, and find just one flight" {
  flight = planned(today.start_of_day(), 10, 50)
  other = flight.parked + 1m
  theirs: List<Flight> = match each(0..9) {
    0 => [Flight { ..flight, aircraft: "N13" }]
    1 => [Flight { ..flight, name: "U22" }]
    2 => [Flight { ..flight, origin: "AMS" }]
    3 => [Flight { ..flight, destination: "AMS" }]
    4 => [Flight { ..flight, left_gate: other }]
    5 => [Flight { ..flight, took_off: other }]
    6 => [Flight { ..flight, landed: other }]
    7 => [Flight { ..flight, parked: other }]
    else => [flight, flight]
  }

  OldModule.read.answer_next(theirs)
  comparison = compared(OldModule.write(flight, 1), today)
  expect comparison.agreed == 0 and comparison.differences.size == 1
}

test "a flight that the old reader loses is a difference" {
  OldModule.read.answer_next([])
  expect compared(OldModule.write(planned(today.start_of_day(), 10, 50), 1), today).differences
    == ["N12 U21 (#1): the old reader found 0 flights"]
}

type BrokenModule {}

BrokenModule is OldModule {
  fn read(self, _lines: [Text], _today: time.Date) -> List<Flight> fails glue.LibraryError {
    fail glue.LibraryError { message: "KeyError" }
  }

  fn write(self, _flight: Flight, _first_number: Number) -> List<Text> { [] }
}

test "an exception in the old reader is a difference" with OldModule = BrokenModule {} {
  expect difference(planned(today.start_of_day(), 10, 50), []) == "the old reader failed: KeyError"
}
