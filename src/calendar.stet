// The periods that rules look back over, counted in days or in calendar months, and runs of days.

pub module

import time { Date }

pub const end_of_calendar: Date = Date { year: 9999, month: 12, day: 31 }
pub const start_of_calendar: Date = Date { year: 0, month: 1, day: 1 }

pub type Period = days(Size) | calendar_months(Size)

Period is Shown {
  fn text(self) -> Text {
    match self {
      :days(1) => "1 day"
      :days(n) => "{n} days"
      :calendar_months(1) => "1 calendar month"
      :calendar_months(n) => "{n} calendar months"
    }
  }
}

pub Period is FromText {
  misfit = "must be a period such as \"90 days\" or \"6 calendar months\""

  fn read(text: Str) -> Period? {
    (digits, unit) = text.cut(' ')
    length = try Size.of(try digits.to_int())
    match try unit {
      "day" | "days" => :days(length)
      "calendar month" | "calendar months" => :calendar_months(length)
      // Plain "months" could mean the same day of a later month, which is up to 30 days sooner.
      else => none
    }
  }
}

// What a period means: whether something flown on `flown` is recent enough on `day`.
pub spec fn is_recent(period: Period, flown: Date, day: Date) -> Bool {
  match period {
    :days(n) => day.day_number() - flown.day_number() <= n
    :calendar_months(n) => (day.year - flown.year) * 12 + day.month - flown.month <= n
  }
}

// The last day on which something flown on `flown` still counts.
pub fn Period.last_day(self, flown: Date) -> Date {
  claim every day: Date { (day <= result) == is_recent(self, flown, day) }

  // A period that runs off the calendar takes in every date that there is.
  match self {
    :days(n) => flown.plus_days(n) else end_of_calendar
    :calendar_months(n) => flown.year_month().plus_months(n)?.last_day() else end_of_calendar
  }
}

// The first day on which something can be flown and still count on `day`.
pub fn Period.first_day(self, day: Date) -> Date {
  claim every flown: Date { (result <= flown) == is_recent(self, flown, day) }

  match self {
    :days(n) => day.plus_days(-n) else start_of_calendar
    :calendar_months(n) => day.year_month().plus_months(-n)?.first_day() else start_of_calendar
  }
}

// The days from `first` through `last`, with both ends included.
pub data Dates { first: Date, last: Date } where first <= last

pub fn Dates.has(self, day: Date) -> Bool { @first <= day <= @last }

pub fn Dates.days(self) -> List<Date> { @first.through(@last) }

// How many days `day` comes after the first.
pub fn Dates.offset(self, day: Date) -> Int { day.day_number() - @first.day_number() }

pub Dates is Shown {
  fn text(self) -> Text { "{@first}..{@last}" }
}

pub Dates is FromText {
  misfit = "must be two dates in order, such as 2027-06-20..2027-07-04"

  fn read(text: Str) -> Dates? {
    (before, after) = text.cut_text("..")
    first = try Date.parse(before)
    last = try Date.parse(try after)
    if first <= last { Dates { first, last } } else { none }
  }
}
