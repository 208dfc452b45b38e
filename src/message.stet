// The coded messages, and the reader of one line. README.md describes the format.
import time

// Each aircraft numbers its own messages.
pub type Number = Int where it >= 1

pub table Stage | code: Str | is_departure: Bool {
  left_gate     | "OUT"     | true
  took_off      | "OFF"     | true
  landed        | "ON"      | false
  parked        | "IN"      | false
}

// All that a message says about its time, which is in UTC.
pub data Stamp { day: time.Day, hour: time.Hour, minute: time.MinuteOrSecond }

pub Stamp is Shown {
  fn text(self) -> Text { "{@day.zero_pad(2)}{@hour.zero_pad(2)}{@minute.zero_pad(2)}" }
}

pub data Movement {
  stage: Stage,
  flight: Text,
  stamp: Stamp,
  airport: Text,
  bound_for: Text?,  // Only an OUT gives the planned destination.
}

pub type Content = report(Movement) | correct(Number, Movement) | cancel(Number)

pub data Message { aircraft: Text, number: Number, content: Content }
  where names_an_earlier(content, number)

// A correction comes after the message that it names.
fn names_an_earlier(content: Content, own: Number) -> Bool {
  match content {
    :report(_) => true
    :correct(target, _) | :cancel(target) => target < own
  }
}

pub table Unreadable | reason: LogLine {
  not_text           | "the line isn't UTF-8 text"
  bad_shape          | "expected AIRCRAFT NUMBER CODE FLIGHT DDHHMM AIRPORT"
  bad_aircraft       | "an aircraft is capital letters, digits and hyphens"
  bad_number         | "a message number is a whole number from 1"
  bad_code           | "a movement's code is OUT, OFF, ON or IN"
  bad_flight         | "a flight is capital letters and digits"
  bad_stamp          | "a time is DDHHMM: a day of the month, an hour and a minute"
  bad_airport        | "an airport is three capital letters"
  airport_count      | "OUT names two airports, and OFF, ON and IN name one"
  bad_target         | "COR and CNL name the number of an earlier message"
  long_cancel        | "nothing follows the number that CNL names"
}

pub fn parse(line: [u8]) -> Message {
  text = line.utf8() else fail Unreadable.not_text
  words = text.words().list()
  [aircraft, digits, code, ..] = words else fail Unreadable.bad_shape
  if not aircraft.bytes.all(c => c is 'A'..='Z' | '0'..='9' | '-') { fail Unreadable.bad_aircraft }
  number = parse_number(digits) else fail Unreadable.bad_number

  content: Content = match code {
    "COR" => {
      target = parse_target(words[3..], number)
      :correct(target, parse_movement(words[4..]))
    }
    "CNL" => {
      if words.size > 4 { fail Unreadable.long_cancel }
      :cancel(parse_target(words[3..], number))
    }
    else => :report(parse_movement(words[2..]))
  }

  Message { aircraft, number, content }
}

fn parse_number(digits: Str) -> Number? { Number.of(try digits.parse_digits(10)) }

// Reads the number that the correction numbered `own` names.
fn parse_target(words: [Str], own: Number) -> Number {
  [digits, ..] = words else fail Unreadable.bad_target
  target = parse_number(digits) else fail Unreadable.bad_target
  if target >= own { fail Unreadable.bad_target }
  target
}

fn parse_movement(words: [Str]) -> Movement {
  [code, flight, digits, airport, ..] = words else fail Unreadable.bad_shape
  stage = Stage.all.first_where(known => known.code == code) else fail Unreadable.bad_code
  if not flight.bytes.all(c => c is 'A'..='Z' | '0'..='9') { fail Unreadable.bad_flight }
  stamp = parse_stamp(digits) else fail Unreadable.bad_stamp

  airports = words[3..]
  has_plan = stage is :left_gate
  if airports.size != (if has_plan { 2 } else { 1 }) { fail Unreadable.airport_count }
  if not airports.all(is_airport) { fail Unreadable.bad_airport }

  Movement { stage, flight, stamp, airport, bound_for: if has_plan { airports[1] } else { none } }
}

fn is_airport(word: Str) -> Bool { word.size == 3 and word.bytes.all(c => c is 'A'..='Z') }

fn parse_stamp(digits: Str) -> Stamp? {
  if digits.size != 6 { return none }
  value = try digits.parse_digits(10)
  Stamp {
    day: try time.Day.of(value / 10_000),
    hour: try time.Hour.of(value / 100 % 100),
    minute: try time.MinuteOrSecond.of(value % 100),
  }
}
