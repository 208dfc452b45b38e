import ./samples { off, on, out, parked, sent, today, today_at }

expect median([7]) == 7
expect median([60, 40]) == 60
expect median([900, 40, 50]) == 50
expect median([50, 40, 900, 40]) == 50

fn usual_at(lines: [Str], clock: Str) -> Map<Route, Int> {
  times(history.of_fleet(sent(lines), today), today_at(clock)).by_route
}

test "a flight counts from the minute that it lands, and only in its own direction" {
  lines = [out, off, on, parked]
  expect usual_at(lines, "09:54").is_empty()
  expect usual_at(lines, "09:55") == Map.of_pairs([(Route { from: "LHR", to: "CDG" }, 55)])
}

test "a flight doesn't count unless it went as planned, and its minutes are known" {
  lines: List<Str> = each(
    [out, off, "3 ON U21 080955 ORY"],
    [out, off, "3 ON U21 080955 LHR"],
    [off, on],
    [out, on],
    ["1 OUT U21 080850 LHR LHR", "2 IN U21 080900 LHR"],
    ["1 OUT U21 060850 LHR CDG", "2 OFF U21 060900 LHR", on],
  )
  expect usual_at(lines, "23:59").is_empty()
}
