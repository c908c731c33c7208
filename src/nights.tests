import ./logbook { Entry }
import ./samples { dark, date, flown, moment, time_of_day, window }

// The rows are out of order on purpose.
fn summer() -> Darkness {
  var tables = Darkness.new()
  tables.add("Bettles", date("2027-07-18"), dark("2027-07-19 01:50", "2027-07-19 02:21"))
  tables.add("Bettles", date("2027-07-17"), dark("2027-07-18 02:00", "2027-07-18 02:15"))
  tables.add("Bettles", date("2027-05-25"), dark("2027-05-26 01:45", "2027-05-26 02:16"))
  tables.add("Bettles", date("2027-05-24"), dark("2027-05-24 23:39", "2027-05-25 02:25"))
  tables.add("Bettles", date("2027-05-26"), dark("2027-05-27 01:46", "2027-05-27 02:16"))
  tables.add("Bettles", date("2027-05-27"), :light)
  tables
}

fn landings(missing: Int, from: Str, deadline: Str) -> Task {
  need = Need { count: 3, of: ["landing"], on: ["wheels"], at_night: true, within: :days(90) }
  Task { need, missing, from: date(from), deadline: moment(deadline) }
}

fn look(
  missing: Int,
  from: Str,
  deadline: Str,
  today: Str = "2027-05-24",
  tables: Darkness = summer(),
  time_today: Str = "12:00",
) -> Outlook {
  outlook(
    tables,
    "Bettles",
    date(today),
    landings(missing, from, deadline),
    10,
    time_of_day(time_today),
  )
}

test "the last night is the last that has room for every circuit" {
  expect look(3, "2027-05-24", "2027-05-28 00:00").chances == [
    window("2027-05-24 23:39", "2027-05-25 02:25"),
    window("2027-05-26 01:45", "2027-05-26 02:16"),
  ]
  expect look(2, "2027-05-24", "2027-05-28 00:00").chances.last()
    == window("2027-05-27 01:46", "2027-05-27 02:16")
}

test "only the part of a night that's inside the task's dates counts" {
  expect look(3, "2027-05-24", "2027-05-25 00:00").chances.is_empty()
  expect look(2, "2027-05-24", "2027-05-25 00:00").chances
    == [window("2027-05-24 23:39", "2027-05-25 00:00")]
  expect look(3, "2027-05-25", "2027-05-26 00:00").chances
    == [window("2027-05-25 00:00", "2027-05-25 02:25")]
}

test "at noon, last night isn't offered" {
  expect look(3, "2027-05-25", "2027-05-26 00:00", today: "2027-05-25").chances.is_empty()
}

test "at noon, this morning isn't offered, even if it's in today's row" {
  var tables = Darkness.new()
  tables.add("Bettles", date("2027-05-24"), dark("2027-05-24 01:36", "2027-05-24 02:29"))
  tables.add("Bettles", date("2027-12-20"), dark("2027-12-20 00:00", "2027-12-20 24:00"))
  expect look(3, "2027-05-24", "2027-05-28 00:00", tables: tables).chances.is_empty()
  expect look(3, "2027-12-20", "2027-12-22 00:00", "2027-12-20", tables).chances
    == [window("2027-12-20 12:00", "2027-12-20 24:00")]
}

test "darkness that's still to come today is offered, even if it's in yesterday's row" {
  // It's midwinter, and her clock is UTC.
  var tables = Darkness.new()
  tables.add("Bettles", date("2027-12-19"), dark("2027-12-20 00:30", "2027-12-20 20:30"))
  tables.add("Bettles", date("2027-12-20"), dark("2027-12-21 00:30", "2027-12-21 20:30"))
  expect look(3, "2027-12-20", "2027-12-21 00:00", "2027-12-20", tables).chances
    == [window("2027-12-20 12:00", "2027-12-20 20:30")]
}

test "a night that two rows give is offered once" {
  var tables = Darkness.new()
  tables.add("Bettles", date("2027-05-25"), dark("2027-05-26 01:47", "2027-05-26 02:19"))
  tables.add("Bettles", date("2027-05-26"), dark("2027-05-26 01:47", "2027-05-26 02:19"))
  expect look(3, "2027-05-24", "2027-05-28 00:00", tables: tables).chances
    == [window("2027-05-26 01:47", "2027-05-26 02:19")]
}

test "a place with no table offers nothing, and lacks rows" {
  expect look(3, "2027-05-24", "2027-05-28 00:00", tables: Darkness.new())
    == Outlook { chances: [], next: none, lacks_rows: true, lacks_rows_before_next: false }
}

test "darkness returns when there's enough for the whole need" {
  found = look(1, "2027-06-01", "2027-07-01 00:00")
  expect found.chances.is_empty()
  expect found.next == window("2027-07-19 01:50", "2027-07-19 02:21")
}

fn offers(missing: Int, logged: List<Entry> = []) -> List<Offer> {
  var tables = summer()
  tables.add("Bettles", date("2027-04-04"), dark("2027-04-04 22:15", "2027-04-05 06:01"))
  task = landings(missing, "2027-05-24", "2027-05-28 00:00")
  outlook(tables, "Bettles", task.from, task, 10)
    .last_offers(Logbook.new(logged, tables), task.from, task)
}

test "a night that spans midnight counts from its first date" {
  expect offers(3).map(offer => offer.counts_through) == [date("2027-08-22"), date("2027-08-24")]
  expect offers(3).all(offer => offer.enough_through == offer.counts_through)
}

test "a night is enough for as long as her latest night landings make up the rest" {
  // The third is by day, and the fourth is dated after today.
  logged = ["2027-04-04 23:00", "2027-04-05 01:00", "2027-05-01 12:00", "2027-05-25 01:00"].map(
    when => flown(when, "Bettles", "wheels", "landing")
  )
  for (missing, last_day) in [(1, "2027-07-03"), (2, "2027-07-04")] {
    expect offers(missing, logged).map(offer => offer.enough_through)
      == List.filled(3, date(last_day))
  }
}

test "a missing row isn't taken for a lack of darkness" {
  expect not look(3, "2027-05-24", "2027-05-28 00:00").lacks_rows
  expect look(3, "2027-05-24", "2027-05-28 00:01").lacks_rows
  expect look(3, "2027-05-24", "2027-05-28 00:00", today: "2027-05-01").lacks_rows
}

test "before noon, yesterday's row is missed only if it could fall in the time concerned" {
  // The table has no row for the 23rd.
  expect look(3, "2027-05-24", "2027-05-28 00:00", time_today: "11:59").lacks_rows
  expect not look(3, "2027-05-25", "2027-05-28 00:00", time_today: "11:59").lacks_rows

  no_time = look(3, "2027-05-24", "2027-05-24 00:00", time_today: "00:00")
  expect not no_time.lacks_rows and no_time.lacks_rows_before_next
}

test "once the deadline has passed, the next night is what's left of it" {
  expect look(3, "2027-05-25", "2027-05-25 00:45", "2027-05-25", time_today: "01:00").next
    == window("2027-05-25 01:00", "2027-05-25 02:25")
}

test "a next night that begins before the deadline comes with no warning of a sooner one" {
  var tables = Darkness.new()
  tables.add("Bettles", date("2027-05-25"), dark("2027-05-26 01:45", "2027-05-26 02:16"))
  for (deadline, is_warned) in [("2027-05-26 01:46", false), ("2027-05-26 01:45", true)] {
    found = look(3, "2027-05-24", deadline, tables: tables)
    expect found.next == window("2027-05-26 01:45", "2027-05-26 02:16")
    expect found.lacks_rows and found.lacks_rows_before_next == is_warned
  }
}

test "the next night is measured from the start of the task's first date" {
  expect look(3, "2027-05-25", each("2027-05-24 09:00", "2027-05-25 00:10")).next
    == window("2027-05-25 00:00", "2027-05-25 02:25")
}

test "where there are chances, the next night is the first from the deadline on" {
  expect look(2, "2027-05-24", "2027-05-25 00:00").next
    == window("2027-05-25 00:00", "2027-05-25 02:25")
}

expect look(Int.max_value(), "2027-05-24", "2027-05-28 00:00").chances.is_empty()
