import ./samples { dark, date, flown }

fn landings(at_night: Bool = false) -> Need {
  Need { count: 3, of: ["landing"], on: ["wheels", "skis"], at_night, within: :days(90) }
}

fn logbook(entries: List<Entry>) -> Logbook {
  var tables = Darkness.new()
  tables.add("Bettles", date("2027-05-20"), dark("2027-05-21 01:20", "2027-05-21 02:45"))
  Logbook.new(entries, tables)
}

test "the third most recent landing sets the last day, whatever the order" {
  log = logbook([
    flown("2027-02-01", "Bettles", "skis", "landing"),
    flown("2027-03-01", "Bettles", "wheels", "landing"),
    flown("2026-12-01", "Bettles", "wheels", "landing", 9),
    flown("2027-01-01", "Bettles", "skis", "landing"),
  ])
  today = date("2027-03-15")
  expect log.lasts_until(landings(), today) == date("2027-04-01")
  expect log.missing(landings(), today, date("2027-04-01")) == 0
  expect log.missing(landings(), today, date("2027-04-02")) == 1
  expect log.missing(landings(), today, date("2027-06-01")) == 3
}

test "other aircraft, other activities and later dates don't count" {
  log = logbook([
    flown("2027-03-01", "Bettles", "wheels", "landing", 2),
    flown("2027-03-02", "Bettles", "floats", "landing"),
    flown("2027-03-03", "Bettles", "wheels", "touch-and-go"),
    flown("2027-03-16", "Bettles", "wheels", "landing"),
  ])
  expect log.lasts_until(landings(), date("2027-03-15")) is none
  expect log.lasts_until(landings(), date("2027-03-16")) == date("2027-05-30")
}

test "a night landing needs a time inside its own place's window" {
  log = logbook([
    flown("2027-05-21 01:20", "Bettles", "wheels", "landing"),
    flown("2027-05-21 02:45", "Bettles", "wheels", "landing"),
    flown("2027-05-21 02:00", "Coldfoot", "wheels", "landing"),
    flown("2027-05-21", "Bettles", "wheels", "landing"),
  ])
  today = date("2027-05-21")
  expect log.missing(landings(at_night: true), today, today) == 2
  expect log.missing(landings(), today, today) == 0
}

test "huge counts don't overflow" {
  entry = flown("2027-03-01", "Bettles", "wheels", "landing", Int.max_value())
  today = date("2027-03-01")
  expect logbook([entry, entry]).missing(landings(), today, today) == 0
}
