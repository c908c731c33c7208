import ./samples { dark, date, moment }

fn spring() -> Darkness {
  var tables = Darkness.new()
  tables.add("Bettles", date("2027-04-01"), dark("2027-04-01 21:50", "2027-04-02 06:10"))
  tables.add("Bettles", date("2027-05-20"), dark("2027-05-21 01:20", "2027-05-21 02:45"))
  tables.add("Bettles", date("2027-06-20"), :light)
  tables
}

test "a window takes in its first minute, and not the one at which it ends" {
  tables = spring()
  expect not tables.is_night("Bettles", moment("2027-04-01 21:49"))
  expect tables.is_night("Bettles", moment("2027-04-01 21:50"))
  expect tables.is_night("Bettles", moment("2027-04-02 06:09"))
  expect not tables.is_night("Bettles", moment("2027-04-02 06:10"))
}

test "a night may begin after midnight, or never" {
  tables = spring()
  expect tables.is_night("Bettles", moment("2027-05-21 01:30"))
  expect not tables.is_night("Bettles", moment("2027-05-20 01:30"))
  expect not tables.is_night("Bettles", moment("2027-06-21 01:30"))
}

test "one place's night isn't another's" {
  expect not spring().is_night("Fairbanks", moment("2027-04-02 01:00"))
}

test "a polar night lasts all day" {
  var tables = Darkness.new()
  tables.add("Alert", date("2027-12-20"), dark("2027-12-20 12:00", "2027-12-21 12:00"))
  expect tables.is_night("Alert", moment("2027-12-21 11:59"))
}

test "a row that would invent darkness is refused" {
  var tables = spring()
  june = date("2027-06-01")
  expect tables.add("Bettles", june, dark("2027-06-02 02:10", "2027-06-02 01:55")) fails :backwards
  expect tables.add("Bettles", june, dark("2027-06-02 02:00", "2027-06-02 02:00")) fails :backwards
  expect tables.add("Bettles", june, dark("2027-06-01 01:50", "2027-06-02 02:10")) fails :too_long
  expect tables.add("Bettles", june, dark("2027-05-31 23:59", "2027-06-01 02:10")) fails :misplaced
  expect tables.add("Bettles", june, dark("2027-06-02 23:00", "2027-06-03 00:01")) fails :misplaced
  expect tables.add("Bettles", date("2027-06-20"), :light) fails :repeated
  expect tables == spring()
}

test "yesterday's row is needed until noon" {
  today = date("2027-05-26").day_number()
  expect first_needed_row(moment("2027-05-26 {each("00:00", "11:59")}")) == today - 1
  expect first_needed_row(moment("2027-05-26 {each("12:00", "23:59")}")) == today
}
