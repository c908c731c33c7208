import ./samples { date }

test "days are counted from the day after the flight" {
  expect Period.days(90).last_day(date("2027-01-01")) == date("2027-04-01")
  expect Period.days(90).last_day(date("2028-01-01")) == date("2028-03-31")
  expect Period.days(0).last_day(date("2027-01-01")) == date("2027-01-01")
  expect Period.days(90).first_day(date("2027-04-01")) == date("2027-01-01")
}

test "calendar months run to the end of the month" {
  flown = date(each("2027-08-01", "2027-08-31"))
  expect Period.calendar_months(0).last_day(flown) == date("2027-08-31")
  expect Period.calendar_months(6).last_day(flown) == date("2028-02-29")
  expect Period.calendar_months(24).last_day(flown) == date("2029-08-31")
  expect Period.calendar_months(6).first_day(flown) == date("2027-02-01")
}

test "a period may run off the calendar" {
  period = each(Period.days(1 << 56), Period.calendar_months(1 << 56))
  expect period.last_day(date("2027-01-01")) == date("9999-12-31")
  expect period.first_day(date("2027-01-01")) == date("0000-01-01")
}

test "a period reads back" (period: Period) { expect Period.read("{period}") == period }

test "a period that could be misunderstood is refused" {
  expect Period.read(each("90", "6 months", "-1 days", "1.5 days", "days", "")) is none
}

expect Period.read("{Period.calendar_months(1000)}") == :calendar_months(1000)

test "dates read back" (dates: Dates) { expect Dates.read("{dates}") == dates }

test "dates that are malformed or backward are refused" {
  rest = each("", "..", "..2027-06-19", "...2027-07-04", "..2027-06-31", "..2027-07-04..2027-07-05")
  expect Dates.read("2027-06-20{rest}") is none
}
