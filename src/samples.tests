// Helpers that the tests share.
import time
import ./message { Message, Stamp }

// Reads messages from the aircraft N12, which are written without its name.
pub fn sent(lines: [Str]) -> List<Message> { lines.map(line => message.parse("N12 {line}")) }

pub fn numbered(number: Int, text: Str) -> Message { message.parse("N12 {number} {text}") }

pub const today = time.Date { year: 2027, month: 1, day: 8 }

// Returns a moment on that day, from a time such as 14:30.
pub fn today_at(clock: Str) -> Moment { time.parse("{today}T{clock}:00Z") else panic("not a time") }

// The four messages of a flight that goes as planned, on that day.
pub const out = "1 OUT U21 080850 LHR CDG"
pub const off = "2 OFF U21 080900 LHR"
pub const on = "3 ON U21 080955 CDG"
pub const parked = "4 IN U21 081005 CDG"

// Returns the stamp of a message that's sent at this moment.
pub fn stamp_at(moment: Moment) -> Stamp {
  clock = time.time_of_day(moment)
  Stamp { day: time.date(moment).day, hour: clock.hour, minute: clock.minute }
}
