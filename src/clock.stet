// Times on the pilot's clock. There are no time zones: all of her files keep the same clock.

pub module

import time { Date, TimeOfDay }
import ./calendar

pub const minutes_a_day = 1440
pub const noon: TimeOfDay = TimeOfDay { hour: 12, minute: 0, second: 0, ms: 0 }

// The range runs from the start of the calendar to the midnight that ends it.
type Minutes = Int where -719_528 * 1440 <= it <= 2_932_897 * 1440

// A date and a time, to the minute. `minutes` counts from the start of 1970.
pub data ClockTime { minutes: Minutes }

pub ClockTime is Ordered

pub fn start_of(date: Date) -> ClockTime {
  claim result.minutes * 60_000 == date.start_of_day().ms()

  ClockTime { minutes: date.day_number() * minutes_a_day }
}

pub fn noon_of(date: Date) -> ClockTime {
  claim result.minutes == start_of(date).minutes + 12 * 60

  ClockTime { minutes: start_of(date).minutes + minutes_a_day / 2 }
}

// The midnight that ends `date`.
pub fn end_of(date: Date) -> ClockTime {
  claim result.minutes == start_of(date).minutes + 24 * 60

  ClockTime { minutes: (date.day_number() + 1) * minutes_a_day }
}

// Seconds are dropped.
pub fn at(date: Date, time_of_day: TimeOfDay) -> ClockTime {
  // It's the minute in which std puts that time, so rounding never moves a landing into a window.
  claim result.minutes * 60_000 <= date.at(time_of_day).ms() < (result.minutes + 1) * 60_000
  claim result.date() == date

  ClockTime { minutes: start_of(date).minutes + time_of_day.hour * 60 + time_of_day.minute }
}

pub fn ClockTime.day_number(self) -> Int {
  claim every day: Date {
    (result == day.day_number()) == (start_of(day) <= self < end_of(day))
  }

  @minutes.floor_div(minutes_a_day)
}

// The midnight that ends the calendar has no date of its own, and is 24:00 on the last one.
pub fn ClockTime.date(self) -> Date {
  claim start_of(result) <= self <= end_of(result)
  claim self < end_of(result) or result == calendar.end_of_calendar

  Date.from_day_number(min(@day_number(), 2_932_896))
}

// The date of the minute before, so that a midnight belongs to the day that it ends.
pub fn ClockTime.date_before(self) -> Date {
  claim start_of(result) <= self <= end_of(result)
  claim start_of(result) < self or result == calendar.start_of_calendar

  Date.from_day_number(max((@minutes - 1).floor_div(minutes_a_day), -719_528))
}

pub fn ClockTime.time_of_day(self) -> TimeOfDay {
  claim if self < end_of(calendar.end_of_calendar) { at(@date(), result) == self }

  minute = @minutes.floor_mod(minutes_a_day)
  TimeOfDay { hour: minute / 60, minute: minute % 60, second: 0, ms: 0 }
}

pub ClockTime is Shown {
  fn text(self) -> Text {
    minute = @minutes - start_of(@date()).minutes
    "{@date()} {(minute / 60).zero_pad(2)}:{(minute % 60).zero_pad(2)}"
  }
}

pub ClockTime is FromText {
  misfit = "must be a date and a time, such as 2027-05-20 01:15"

  fn read(text: Str) -> ClockTime? {
    (date_text, rest) = text.cut(' ')
    date = try Date.parse(date_text)
    time_text = try rest
    if time_text == "24:00" { return end_of(date) }

    // Dropping the seconds from the start of a night window would widen it.
    if time_text.size != "HH:MM".size { return none }
    at(date, try TimeOfDay.parse(time_text))
  }
}

test "a time reads back" (moment: ClockTime) { expect ClockTime.read("{moment}") == moment }

expect ClockTime.read("1970-01-02 01:15") == ClockTime { minutes: 1515 }
expect ClockTime.read("2027-12-31 24:00") == ClockTime.read("2028-01-01 00:00")

test "a time needs its date, and is given to the minute" {
  text = each("01:15", "2027-05-20", "2027-05-20 24:01", "2027-05-20 01:15:30", "2027-02-30 01:15")
  expect ClockTime.read(text) is none
}
