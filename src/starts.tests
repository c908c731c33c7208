import ./samples { dark, date, dates, window }

// Both places are dark over two midnights, but Coldfoot's second night ends sooner.
fn nights_from(now: Str, away: List<Dates> = []) -> List<Start> {
  var tables = Darkness.new()
  for (place, ends) in [("Bettles", "2027-05-21 00:45"), ("Coldfoot", "2027-05-21 00:30")] {
    tables.add(place, date("2027-05-20"), dark("2027-05-20 23:30", ends))
    tables.add(place, date("2027-05-19"), dark("2027-05-19 23:20", "2027-05-20 00:55"))
  }

  free = Availability {
    season: dates("2027-05-20", "2027-05-25"),
    now: TimeOfDay.parse(now) else panic("a test has a bad time"),
    away,
    places: ["Coldfoot", "Bettles"],
  }

  at_night(free, tables)
}

fn chosen(starts: [Start], from: Str, day: Str, count: Count) -> Text? {
  start = try choose(starts, date(from), date(day), each => each.has_room(count, 10))
  "{start.begins()} {start.line("skis", "landing", count).place}"
}

test "a line takes the latest start with room before the failing day, at the first place" {
  starts = nights_from("00:10")
  expect chosen(starts, "2027-05-01", "2027-05-23", 2) == "2027-05-21 00:00 Coldfoot"
  expect chosen(starts, "2027-05-01", "2027-05-23", 3) == "2027-05-21 00:00 Bettles"
  expect chosen(starts, "2027-05-01", "2027-05-23", 5) == "2027-05-20 23:30 Coldfoot"
  expect chosen(starts, "2027-05-01", "2027-05-21", 2) == "2027-05-20 23:30 Coldfoot"
  expect chosen(starts, "2027-05-21", "2027-05-23", 5) is none
}

test "on the failing day a line takes the earliest start, and none that has gone" {
  today = "2027-05-20"
  expect chosen(nights_from("00:24"), "2027-05-01", today, 3) == "2027-05-20 00:24 Coldfoot"
  expect chosen(nights_from("00:25"), "2027-05-01", today, 3) == "2027-05-20 23:30 Coldfoot"
}

test "a night that begins while she's away is hers from midnight" {
  expect nights_from("00:10", [dates("2027-05-01", "2027-05-20")]) == [
    :night("Coldfoot", window("2027-05-21 00:00", "2027-05-21 00:30")),
    :night("Bettles", window("2027-05-21 00:00", "2027-05-21 00:45")),
  ]
}

test "an untimed line may have any day of the season on which she isn't away" {
  free = Availability {
    season: dates("2027-05-20", "2027-05-24"),
    now: clock.noon,
    away: [dates("2027-05-22", "2027-05-23"), dates("2027-05-21", "2027-05-22")],
    places: [],
  }

  expect untimed(free) == [:untimed(date("2027-05-24")), :untimed(date("2027-05-20"))]
}
