import ./calendar { Dates }
import ./samples { dark, date, dates, time_of_day, window }

// Both places are dark over two midnights, but Coldfoot's second night ends sooner.
fn nights_from(time_today: Str, away: List<Dates> = []) -> List<Start> {
  var tables = Darkness.new()
  for (place, ends) in [("Bettles", "2027-05-21 00:45"), ("Coldfoot", "2027-05-21 00:30")] {
    tables.add(place, date("2027-05-20"), dark("2027-05-20 23:30", ends))
    tables.add(place, date("2027-05-19"), dark("2027-05-19 23:20", "2027-05-20 00:55"))
  }

  free = Availability {
    today: date("2027-05-20"),
    time_today: time_of_day(time_today),
    places: ["Coldfoot", "Bettles"],
    circuit: 10,
    through: date("2027-05-25"),
    away,
  }

  at_night(free, tables)
}

fn chosen(starts: [Start], from: Str, day: Str, count: Count) -> Text? {
  start = try choose(starts, date(from), date(day), each => each.has_room(count, 10))
  "{start.begins()} {start.slot("skis", "landing").line(count).place}"
}

test "a line takes the latest start with room before the failing day, at the first place" {
  starts = nights_from("00:10")
  expect chosen(starts, "2027-05-01", "2027-05-23", 2) == "2027-05-21 00:00 Coldfoot"
  expect chosen(starts, "2027-05-01", "2027-05-23", 3) == "2027-05-21 00:00 Bettles"
  expect chosen(starts, "2027-05-01", "2027-05-23", 5) == "2027-05-20 23:30 Coldfoot"
  expect chosen(starts, "2027-05-01", "2027-05-21", 2) == "2027-05-20 23:30 Coldfoot"
  expect chosen(starts, "2027-05-21", "2027-05-23", 5) is none
}

test "on the failing day a line takes the earliest start, and none that has gone" {
  today = "2027-05-20"
  expect chosen(nights_from("00:24"), "2027-05-01", today, 3) == "2027-05-20 00:24 Coldfoot"
  expect chosen(nights_from("00:25"), "2027-05-01", today, 3) == "2027-05-20 23:30 Coldfoot"
}

test "a night that begins while she's away is hers from midnight" {
  expect nights_from("00:10", [dates("2027-05-01", "2027-05-20")]) == [
    :night("Coldfoot", window("2027-05-21 00:00", "2027-05-21 00:30")),
    :night("Bettles", window("2027-05-21 00:00", "2027-05-21 00:45")),
  ]
}

test "an untimed line may have any day of the season on which she isn't away" {
  free = Availability {
    today: date("2027-05-20"),
    time_today: clock.noon,
    places: [],
    circuit: 10,
    through: date("2027-05-24"),
    away: [dates("2027-05-22", "2027-05-23"), dates("2027-05-21", "2027-05-22")],
  }

  expect untimed(free) == [:untimed(date("2027-05-24")), :untimed(date("2027-05-20"))]
}

// Bettles is dark until 01:00 on 20 May, and for half an hour that evening. Coldfoot is dark later
// that evening, and on 21 May. Bettles has the last night, on 23 May.
fn with_spare(spare: Size, from: Str, count: Count, away: List<Dates> = []) -> Text? {
  var tables = Darkness.new()
  tables.add("Bettles", date("2027-05-19"), dark("2027-05-19 23:00", "2027-05-20 01:00"))
  tables.add("Bettles", date("2027-05-20"), dark("2027-05-20 22:00", "2027-05-20 22:30"))
  tables.add("Coldfoot", date("2027-05-20"), dark("2027-05-20 23:00", "2027-05-21 02:00"))
  tables.add("Bettles", date("2027-05-22"), dark("2027-05-23 01:00", "2027-05-23 03:00"))
  free = Availability {
    today: date("2027-05-19"),
    time_today: time_of_day("23:55"),
    places: ["Coldfoot", "Bettles"],
    circuit: 10,
    through: date("2027-05-25"),
    away,
  }

  start = try choose_with_spare(
    at_night(free, tables),
    date(from),
    date("2027-05-25"),
    spare,
    each => each.has_room(count, 10),
  )
  "{start.begins()} {start.place()}"
}

const unmoved: Str = "2027-05-23 01:00 Bettles"

test "a night line moves to its own place's last start with room on the earlier date" {
  expect with_spare(3, "2027-05-20", 2) == "2027-05-20 22:00 Bettles"
  expect with_spare(3, "2027-05-20", 3) == "2027-05-20 00:00 Bettles"
  expect with_spare(4, "2027-05-01", 3) == "2027-05-19 23:55 Bettles"
}

test "a line stays if the earlier date is too old, even if fewer days would do" {
  expect with_spare(3, "2027-05-21", 2) == unmoved
  expect with_spare(4, "2027-05-20", 2) == unmoved
}

test "a line moves by fewer days if it couldn't be flown on the earlier date" {
  expect with_spare(5, "2027-05-01", 2) == "2027-05-19 23:55 Bettles"  // That was yesterday.
  away: List<Dates> = [dates("2027-05-19", "2027-05-19")]
  expect with_spare(4, "2027-05-01", 2, away) == "2027-05-20 22:00 Bettles"
  expect with_spare(4, "2027-05-01", 3, away) == "2027-05-20 00:00 Bettles"
}

test "a line stays if it couldn't be flown on the earlier date, or on any in between" {
  expect with_spare(1, "2027-05-01", 2) == unmoved  // It's dark nowhere.
  expect with_spare(2, "2027-05-01", 2) == unmoved  // It's dark only at Coldfoot.
  expect with_spare(3, "2027-05-01", 6) == unmoved  // Neither start has room.
  expect with_spare(4, "2027-05-01", 7) == unmoved  // Too much of the night has gone.
  expect with_spare(3, "2027-05-01", 2, [dates("2027-05-20", "2027-05-20")]) == unmoved
}

test "a line on its failing day keeps the earliest start, with or without spare days" {
  spare = each(0, 1)
  start = choose_with_spare(
    nights_from("00:10"),
    date("2027-05-01"),
    date("2027-05-20"),
    spare,
    _ => true,
  )
  expect start == :night("Coldfoot", window("2027-05-20 00:10", "2027-05-20 00:55"))
}
