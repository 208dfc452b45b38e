// A slow, plain board, written from README.md's rules. It starts from the messages and their
// histories, and shares nothing with the board's code. Its columns are separated by single spaces.
import time
import ./history { History }
import ./journey { Journey }
import ./message { Message, Movement }
import ./report { date_and_time }
import ./timeline { Event }

data Line { alert: Text, text: Text, warnings: List<Text> }

// The movement that gives the location, with its journey, and the last movement so far.
data Place { event: Event, trip: Journey, last: Event }

pub fn board_lines(messages: [Message], fleet: [History], moment: Moment) -> List<Text> {
  all = fleet.map(found => line(messages, fleet, found, moment))
  rows = ["overdue", "check", "-"].flat_map(alert => all.filter(row => row.alert == alert))
  overdue = rows.count(row => row.alert == "overdue")
  var lines: List<Text> = [
    "Fleet at {date_and_time(moment)}: {rows.size} aircraft, {overdue} overdue",
    "aircraft flight flown due alert location",
  ]

  lines += rows.map(row => row.text)
  warnings = rows.flat_map(row => row.warnings)
  if not warnings.is_empty() { lines.push("") }
  lines + warnings
}

fn line(messages: [Message], fleet: [History], found: History, moment: Moment) -> Line {
  place = place_at(found, moment) else {
    warnings = warning_lines(found, [], moment)
    return Line { alert: "-", text: "{found.aircraft} - 0 - - location unknown", warnings }
  }

  flight = place.event.flight()
  flown = flown_cell(found, place.event, moment)
  due = due_time(fleet, place, moment)
  could_be_newer = disputed_since(messages, found, place.event.time, moment)
  alert: Text = if is_overdue(place.event, due, moment) {
    "overdue"
  } else if needs_check(fleet, found, place, could_be_newer, moment) {
    "check"
  } else {
    "-"
  }

  Line {
    alert,
    text: "{found.aircraft} {flight} {flown} {due_cell(place, due)} {alert} {location_cell(place)}",
    warnings: warning_lines(found, could_be_newer, moment),
  }
}

fn place_at(found: History, moment: Moment) -> Place? {
  events = found.journeys.flat_map(trip => trip.events)
  so_far = events.filter(event => not is_to_come(found, event.entry.number, moment))
  last = try so_far.last()
  event = so_far.last_where(each => not is_stray(found, each)) else last
  trip = found.journeys.first_where(each => each.events.has(event)) else panic("no journey")
  Place { event, trip, last }
}

fn location_cell(place: Place) -> Text {
  event = place.event
  plan = place.trip.bound_for().map(airport => " for {airport}") else ""
  var text = match event.stage() {
    :left_gate => "taxiing out at {event.airport()}{plan}"
    :took_off => "airborne from {event.airport()}{plan}"
    :landed => "taxiing in at {event.airport()}"
    :parked => "parked at {event.airport()}"
  }

  if event.time is some(since) { text += " since {date_and_time(since)}" }
  if event != place.last { text += ", unless #{place.last.entry.number} is right" }
  text
}

fn due_time(fleet: [History], place: Place, moment: Moment) -> Moment? {
  since = try place.event.time
  match place.event.stage() {
    :left_gate | :landed => since + 30m
    :took_off => since + 1m * (try usual_time(fleet, place.trip, moment))
    :parked => none
  }
}

fn due_cell(place: Place, due: Moment?) -> Text {
  if place.event.stage() is :parked { return "-" }
  due.map(at => date_and_time(at)) else "?"
}

fn is_overdue(event: Event, due: Moment?, moment: Moment) -> Bool {
  (due is some(at) and moment > at + 30m)
    or (event.stage() is :took_off and event.time is some(since) and moment > since + 24h)
}

fn needs_check(
  fleet: [History],
  found: History,
  place: Place,
  could_be_newer: [Int],
  moment: Moment,
) -> Bool {
  place.event.time is none
    or follows_gap(found, place.event)
    or not could_be_newer.is_empty()
    or outlasts_every_route(fleet, place, moment)
}

fn outlasts_every_route(fleet: [History], place: Place, moment: Moment) -> Bool {
  if place.event.stage() is not :took_off or place.trip.bound_for() is not none { return false }
  since = place.event.time else return false
  trips = fleet.flat_map(found => found.journeys)
  longest = trips.filter_map(trip => usual_time(fleet, trip, moment)).max() else return false
  moment > since + 1m * (longest + 30)
}

fn is_to_come(found: History, number: Int, moment: Moment) -> Bool {
  events = found.journeys.flat_map(trip => trip.events)
  events.any(event => event.entry.number <= number and event.time is some(at) and at > moment)
    or found.journeys.any(trip => {
      times = trip.events.filter_map(event => event.time)
      trip.first().entry.number <= number and times.first() is some(at) and at > moment + 24h
    })
}

fn is_stray(found: History, event: Event) -> Bool {
  event.time is none and follows_gap(found, event)
}

fn follows_gap(found: History, event: Event) -> Bool {
  [event.entry.number - 1, event.entry.number - 2].all(
    number => found.warnings.any(
      each => each is :missing(span) and span.first <= number <= span.last
    )
  )
}

// Returns the disputed numbers with a movement that could be after `believed`, by trying each day.
fn disputed_since(
  messages: [Message],
  found: History,
  believed: Moment?,
  moment: Moment,
) -> List<Int> {
  since = believed else return []
  printed = report.histories([found])
  messages.filter_map(sent => {
    :report(Movement { stamp, .. }) = sent.content else return none
    if sent.aircraft != found.aircraft or not printed.contains("disputed: #{sent.number} ") {
      return none
    }

    is_newer = time.date(since).through(time.date(moment)).any(date => {
      at = date.start_of_day() + 1h * stamp.hour + 1m * stamp.minute
      date.day == stamp.day and since < at <= moment
    })

    if is_newer { some(Int(sent.number)) } else { none }
  })
}

fn is_then(believed: Moment?, moment: Moment) -> Bool {
  believed is some(at) and time.date(at) == time.date(moment) and at <= moment
}

fn flown_cell(found: History, located: Event, moment: Moment) -> Text {
  landed = found.journeys.filter(trip => is_then(trip.time(:landed), moment))
  minutes = landed.filter_map(trip => trip.minutes_flown()).sum()
  is_marked = found.journeys.any(trip => {
    trip.minutes_flown() is none
      and trip.events.any(event => is_then(event.time, moment))
      and not (trip.events.has(located) and located.stage() is :left_gate | :took_off)
  })

  if is_marked { "{minutes}+?" } else { "{minutes}" }
}

fn usual_time(fleet: [History], own: Journey, moment: Moment) -> Int? {
  plan = try own.bound_for()
  alike = fleet.flat_map(found => found.journeys).filter(trip => {
    trip.outcome() is :as_planned
      and trip.first().airport() == own.first().airport()
      and trip.last().airport() == plan
      and trip.time(:landed) is some(at)
      and at <= moment
  })

  var minutes = alike.filter_map(trip => trip.minutes_flown()).sorted()
  while minutes.size > 2 { minutes = copy minutes[1..minutes.size - 1] }
  minutes.max()
}

// Takes the warnings, and the numbers that they name, from what history prints.
fn warning_lines(found: History, could_be_newer: [Int], moment: Moment) -> List<Text> {
  printed = report.histories([found])
  current = printed.lines().last_items(found.warnings.size).filter(warning => {
    named = warning.split('#')
      .list()[1..]
      .filter_map(rest => rest.words().first()?.trim_chars(")").to_int())
    number = named.max() else panic("a warning names no number")
    if warning.contains("disputed") and could_be_newer.has(number) { return true }
    is_old = found.journeys.any(trip => {
      number <= trip.last().entry.number
        and trip.last().time is some(at)
        and at + 24h < moment
        and not follows_gap(found, trip.last())
    })

    not is_old and not is_to_come(found, number, moment)
  })

  current.map(warning => "{found.aircraft} {warning.trim()}")
}
