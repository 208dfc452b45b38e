// Helpers that the tests share.
import time
import ./message { Message }

// Reads messages from the aircraft N12, which are written without its name.
pub fn sent(lines: [Str]) -> List<Message> { lines.map(line => message.parse("N12 {line}")) }

pub const today = time.Date { year: 2027, month: 1, day: 8 }

// Returns a moment on that day, from a time such as 14:30.
pub fn today_at(clock: Str) -> Moment { time.parse("{today}T{clock}:00Z") else panic("not a time") }
