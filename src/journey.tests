import ./ledger
import ./samples { off, on, out, parked, sent, today }

fn journeys(lines: [Str]) -> List<Journey> {
  assemble(timeline.dated(ledger.settle(sent(lines)).entries, today))
}

fn results(lines: [Str]) -> List<(Outcome, Int?)> {
  journeys(lines).map(journey => (journey.outcome(), journey.minutes_flown()))
}

test "where it lands decides the outcome" {
  (airport, outcome) =
    each(("CDG", Outcome.as_planned), ("ORY", Outcome.diverted), ("LHR", Outcome.air_return))
  expect results([out, off, "3 ON U21 080955 {airport}", "4 IN U21 081005 {airport}"])
    == [(outcome, 55)]
}

test "a flight that was meant to come back went as planned" {
  expect results(["1 OUT U21 080850 LHR LHR", off, "3 ON U21 080955 LHR"]) == [(:as_planned, 55)]
}

test "a flight with no OUT has no plan, but can be seen to fly back" {
  expect results([off, "3 ON U21 080955 LHR"]) == [(:air_return, 55)]
  expect results([off, on]) == [(:arrived, 55)]
}

test "a gate return is a journey of its own, with no flying time" {
  expect results([
    out,
    "2 IN U21 080920 LHR",
    "3 OUT U21 081000 LHR CDG",
    "4 OFF U21 081010 LHR",
    "5 ON U21 081100 CDG",
  ]) == [(:gate_return, 0), (:as_planned, 50)]
}

test "canceling a false takeoff leaves a gate return" {
  expect results([out, off, "3 IN U21 080920 LHR"]) == [(:air_return, none)]
  expect results([out, off, "3 IN U21 080920 LHR", "4 CNL 2"]) == [(:gate_return, 0)]
}

test "it isn't called a gate return if an OFF and an ON could have been lost" {
  expect results([out, "3 IN U21 081005 LHR"]) == [(:gate_return, 0)]
  expect results([out, "4 IN U21 081005 LHR"]) == [(:departed, none), (:unclear, none)]
  expect results([out, "2 IN U21 081005 CDG"]) == [(:as_planned, none)]
  expect results(["1 IN U21 081005 CDG"]) == [(:unclear, none)]
}

test "a takeoff isn't paired with what may be another flight's landing" {
  expect results([
    out,
    off,
    each(
      "5 ON U21 081955 CDG",
      "6 ON U21 081955 CDG",
      "7 ON U21 081955 CDG",
      "3 ON U22 081955 CDG",
    ),
  ]) == [(:departed, none), (:arrived, none)]
  expect results([out, off, "4 ON U21 080955 CDG"]) == [(:as_planned, 55)]
}

test "a flight doesn't take the IN of what may be a later gate return" {
  expect results([out, off, on, "6 IN U21 081300 CDG"]) == [(:as_planned, 55), (:unclear, none)]
}

test "a flying time of more than a day isn't believed" {
  expect results(["1 OUT U21 070850 LHR CDG", "2 OFF U21 070900 LHR", "3 ON U21 080900 CDG"])
    == [(:as_planned, 1_440)]
  expect results(["1 OUT U21 070850 LHR CDG", "2 OFF U21 070900 LHR", "3 ON U21 080901 CDG"])
    == [(:as_planned, none)]
}

test "an aircraft can't taxi between airports" {
  expect journeys([out, "2 OFF U21 080900 LGW"]).size == 2
  expect journeys([out, off, on, "4 IN U21 081005 ORY"]).size == 2
}

// Returns what the first journey lacks.
fn lacking(lines: [Str]) -> List<Stage> {
  all = journeys(lines)
  all[0].unreported(none, all.get(1))
}

test "a movement is unreported only if it must have happened" {
  next = "9 OUT U22 081200 CDG LHR"
  expect lacking([out, off]) == []
  expect lacking([out, off, next]) == [:landed, :parked]
  expect lacking([out, next]) == [:parked]
  expect lacking(["2 IN U21 081005 LHR"]) == [:left_gate]
  expect lacking([off]) == [:left_gate]
  expect lacking([out, "2 IN U21 081005 LHR", next]) == []
  expect lacking([out, parked]) == [:took_off, :landed]
}

test "a new flight name shows that the aircraft was at a gate" {
  [first, second] =
    journeys([out, off, on, "4 OFF U22 081200 CDG"]) else panic("expected two journeys")
  expect first.unreported(none, second) == [:parked]
  expect second.unreported(first, none) == [:left_gate]
}
