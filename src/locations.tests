import ./samples { sent, today, today_at }

// Returns the number of the movement that gives the location, and the one that it names.
fn located_at(lines: [Str], clock: Str) -> (Int, Int?)? {
  found = history.of_fleet(sent(lines), today)[0]
  place = try of_history(found, find_first_to_come(found, today_at(clock)))
  some((place.event.entry.number, place.unless))
}

test "an earlier location leaves out the first later movement, and all that follow it" {
  lines = [
    "1 OUT U21 080850 LHR CDG",
    "2 OFF U21 080900 LHR",
    "3 ON U21 081000 CDG",
    "4 IN U21 080100 CDG",
  ]
  expect located_at(lines, "08:49") is none
  expect located_at(lines, "08:50") is some((1, none))
  expect located_at(lines, "09:59") is some((2, none))
  expect located_at(lines, "10:00") is some((4, none))
}

test "an earlier location passes over a stray, and names it only if it isn't still to come" {
  lines = [
    "1 OUT U21 080850 LHR CDG",
    "2 OFF U21 080900 LHR",
    "5 IN U21 080100 CDG",
    "6 OUT U22 081200 CDG LHR",
  ]
  expect located_at(lines, "08:59") is some((1, none))
  expect located_at(lines, "11:59") is some((2, some(5)))
  expect located_at(lines, "12:00") is some((6, none))
}

test "a stray gives an earlier location if all else is still to come" {
  lines = ["3 IN U21 082300 CDG", "4 OUT U22 081200 CDG LHR", "5 OFF U22 081210 CDG"]
  expect located_at(lines, "11:59") is some((3, none))
}
