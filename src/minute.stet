// The moment that a board shows, which is a whole minute in UTC, like the messages' times.
import time { Date, TimeOfDay }

pub data Minute { date: Date, hour: time.Hour, minute: time.MinuteOrSecond }

pub Minute is Shown {
  fn text(self) -> Text { "{@date}T{@hour.zero_pad(2)}:{@minute.zero_pad(2)}" }
}

pub Minute is FromText {
  misfit = "must be a date and a time in UTC, such as 2027-01-08T14:30"

  fn read(text: Str) -> Minute? {
    (date, some(clock)) = text.cut('T') else return none
    if clock.size != "HH:MM".size { return none }
    of_day = try TimeOfDay.parse(clock)
    Minute { date: try Date.parse(date), hour: of_day.hour, minute: of_day.minute }
  }
}

pub fn last_of(date: Date) -> Minute { Minute { date, hour: 23, minute: 59 } }

pub fn containing(moment: Moment) -> Minute {
  of_day = time.time_of_day(moment)
  Minute { date: time.date(moment), hour: of_day.hour, minute: of_day.minute }
}

pub fn Minute.start(self) -> Moment {
  @date.at(TimeOfDay { hour: @hour, minute: @minute, second: 0, ms: 0 })
}
