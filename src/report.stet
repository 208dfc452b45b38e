// Writes histories and the fleet board out for a controller to read.
import time { Date }
import unicode
import ./board { Row }
import ./history { History }
import ./journey { Journey }
import ./locations { Location }
import ./message { Stage }
import ./warnings { Warning }

pub fn histories(fleet: [History]) -> Text { fleet.map(one_aircraft).join("\n") }

fn one_aircraft(found: History) -> Text {
  var text = "{found.aircraft}: {location(locations.of_history(found))}\n"
  for line in journey_table(found.journeys).lines() { text.add("  {line}\n") }

  text.add("  {found.minutes_flown().with_noun("minute", "minutes")} flown")
  untimed = found.untimed_journeys()
  if untimed > 0 {
    text.add(", not counting {untimed.with_noun("journey", "journeys")} marked ?")
  }

  text.add("\n")

  for warning in found.warnings { text.add("  {describe(warning)}\n") }
  text
}

fn location(found: Location?) -> Text {
  place = found else return "location unknown"
  event = place.event
  plan = if place.bound_for is some(airport) { " for {airport}" } else { "" }
  since = if event.time is some(at) { " since {date_and_time(at)}" } else { "" }
  unless = if place.unless is some(number) { ", unless #{number} is right" } else { "" }
  doing = match event.stage() {
    :left_gate => "taxiing out at {event.airport()}{plan}"
    :took_off => "airborne from {event.airport()}{plan}"
    :landed => "taxiing in at {event.airport()}"
    :parked => "parked at {event.airport()}"
  }

  "{doing}{since}{unless}"
}

const journey_columns: List<Text> = [
  "date", "flight", "from", "plan", "to", "out", "off", "on", "in", "flown", "outcome",
]

fn journey_table(journeys: [Journey]) -> Text {
  if journeys.is_empty() { return "" }
  format_table(journey_columns, journeys.map(journey_row))
}

fn format_table(columns: List<Text>, take rows: List<List<Text>>) -> Text {
  alignments =
    columns.map(name => if name == "flown" { unicode.Align.right } else { unicode.Align.left })
  unicode.format_table([columns] + rows, alignments)
}

fn journey_row(trip: Journey) -> List<Text> {
  date = trip.events.filter_map(event => event.time).first().map(at => time.date(at))
  corrections = trip.events.filter_map(event => event.entry.corrected_by).sorted()
  note = if corrections.is_empty() {
    ""
  } else {
    ", corrected by {corrections.map(number => "#{number}").join(" ")}"
  }

  var row: List<Text> = [date.map(day => "{day}") else "?", trip.flight()]
  row.extend([trip.origin() else "-", trip.bound_for() else "-", trip.arrival() else "-"])
  for stage in Stage.all { row.push(time_cell(trip, stage, date)) }
  row.push(trip.minutes_flown().map(minutes => "{minutes}") else "?")
  row.push("{trip.outcome().text}{note}")
  row
}

fn time_cell(trip: Journey, stage: Stage, row_date: Date?) -> Text {
  if not trip.has(stage) { return "-" }
  (some(at), some(date)) = (trip.time(stage), row_date) else return "?"
  days_later = time.days_between(date, time.date(at))
  if days_later == 0 { clock(at) } else { "{clock(at)}+{days_later}" }
}

const board_columns: List<Text> = ["aircraft", "flight", "flown", "due", "alert", "location"]

pub fn fleet_board(rows: [Row], moment: Moment) -> Text {
  overdue = rows.count(row => row.alert is :overdue)
  var text = "Fleet at {date_and_time(moment)}: {rows.size} aircraft, {overdue} overdue\n"
  if rows.is_empty() { return text }
  text.add(format_table(board_columns, rows.map(board_row)))

  if rows.any(row => not row.warnings.is_empty()) { text.add("\n") }
  for row in rows {
    for warning in row.warnings { text.add("{row.aircraft} {describe(warning)}\n") }
  }

  text
}

fn board_row(row: Row) -> List<Text> {
  flight = row.location?.event.flight() else "-"
  flown = "{row.flown.minutes}{if row.flown.may_be_more { "+?" } else { "" }}"
  due: Text = match row.due {
    :nothing => "-"
    :unknown => "?"
    :at(moment) => date_and_time(moment)
  }

  [row.aircraft, flight, flown, due, row.alert.text, location(row.location)]
}

pub fn date_and_time(at: Moment) -> Text { "{time.date(at)} {clock(at)}" }

fn clock(at: Moment) -> Text {
  of_day = time.time_of_day(at)
  "{of_day.hour.zero_pad(2)}:{of_day.minute.zero_pad(2)}"
}

fn describe(warning: Warning) -> Text {
  match warning {
    :missing(span) if span.first == span.last => "missing: #{span.first}"
    :missing(span) => "missing: #{span.first} to #{span.last}"
    :disputed(dispute) => "disputed: #{dispute.number} came in different versions, so none is used"
    :misdirected(number) => "not applied: #{number} names a correction, and not a movement"
    :rewritten(rewrite) =>
      "doubted: #{rewrite.number} changes the flight and the day of #{rewrite.target}"
    :doubted(entry) => "doubted: #{entry.number} says {entry.movement.stamp}, which is out of order"
    :flew_too_long(first) =>
      "doubted: {first.movement.flight} (see #{first.number}) would have flown for over a day"
    :took_too_long(first) =>
      "doubted: {first.movement.flight} (see #{first.number}) would have taken over a day"
    :unreported(first, stages) => {
      codes = stages.map(stage => stage.code).join(", ")
      "unreported: {codes} of {first.movement.flight} (see #{first.number})"
    }
    :jumped(from, to) => {
      places = [from, to].map(entry => "{entry.movement.airport} (#{entry.number})")
      "unreported: how it got from {places.join(" to ")}"
    }
  }
}
