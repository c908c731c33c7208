import ./clock
import ./samples { dark, date, flown, need_of, rule_of }

// The first ten days of June have two nights, with room for five circuits and then for three.
fn in_june(rules: List<Rule>, logged: List<Entry> = [], spare: Size = 0) -> List<Entry> {
  var tables = Darkness.new()
  tables.add("Bettles", date("2027-05-26"), dark("2027-05-27 00:00", "2027-05-27 03:00"))
  tables.add("Bettles", date("2027-06-01"), dark("2027-06-02 01:00", "2027-06-02 01:51"))
  tables.add("Bettles", date("2027-06-02"), dark("2027-06-03 01:00", "2027-06-03 01:31"))
  free = Availability {
    today: date("2027-06-01"),
    time_today: clock.noon,
    places: ["Bettles"],
    circuit: 10,
    through: date("2027-06-10"),
  }

  lines(Logbook.new(logged, tables), rules, free, [], spare).sorted_by(line => line.date)
}

fn by_day(day: Str, activity: Str, count: Int) -> Entry {
  flown(day, "", "wheels", activity, count)
}

fn by_night(day: Str, count: Int) -> Entry {
  flown("{day} 01:00", "Bettles", "wheels", "landing", count)
}

fn night_landings(count: Int, days: Size) -> Need {
  need_of(count, "landing", days, at_night: true)
}

test "a line has its whole count, as late as it can, and is raised and not repeated" {
  rules = [3, 5].map(count => rule_of([[need_of(count, "landing", 6)]]))
  expect in_june(rules, [by_day("2027-05-31", "landing", 1)])
    == [by_day("2027-06-01", "landing", 5), by_day("2027-06-07", "landing", 5)]
}

test "night rules are settled first, and their lines count for the others" {
  rules: List<Rule> = [rule_of([[need_of(3, "landing", 9)]]), rule_of([[night_landings(3, 10)]])]
  expect in_june(rules, [by_night("2027-05-27", 3)]) == [by_night("2027-06-03", 3)]
}

test "a way that can't be completed leaves nothing behind" {
  rule = rule_of([[need_of(1, "hold", 30), night_landings(6, 30)], [need_of(1, "check", 30)]])
  expect in_june([rule]) == [by_day("2027-06-01", "check", 1)]
}

test "a line counts for the later needs of its own way" {
  rule = rule_of([[night_landings(3, 10), need_of(3, "landing", 10)]])
  expect in_june([rule], [by_night("2027-05-27", 3)]) == [by_night("2027-06-03", 3)]
}

test "an earlier start for the whole count beats a later one for what's missing" {
  rules: List<Rule> = [rule_of([[night_landings(3, 9)]]), rule_of([[night_landings(4, 10)]])]
  expect in_june(rules, [by_night("2027-05-27", 4)])
    == [by_night("2027-06-02", 4), by_night("2027-06-03", 3)]
}

test "what's missing joins a line only if the night has room for both" {
  // The second rule is met by the check through 7 June, and then lacks `more` landings.
  more = each(1, 2)
  rules: List<Rule> = [
    rule_of([[night_landings(2, 9)]]),
    rule_of([[night_landings(6 + more, 90)], [need_of(1, "check", 6)]]),
  ]
  expected: List<Entry> = if more == 1 {
    [by_night("2027-06-03", 3)]
  } else {
    [by_night("2027-06-02", 2), by_night("2027-06-03", 2)]
  }

  expect in_june(rules, [by_night("2027-05-27", 4), by_day("2027-06-01", "check", 1)]) == expected
}

test "a line that moves raises the same line on its new date" {
  rules = [3, 5].map(count => rule_of([[need_of(count, "landing", 7)]]))
  expect in_june(rules, [by_day("2027-05-31", "landing", 5)], spare: 2)
    == [by_day("2027-06-05", "landing", 5)]
}

test "a line that moves leaves what was already planned on its old date" {
  // The first rule's line stays on 7 June, since 4 June is too old for it.
  rules: List<Rule> = [
    rule_of([[need_of(1, "landing", 3)], [need_of(1, "check", 7)]]),
    rule_of([[need_of(5, "landing", 7)]]),
  ]
  logged: List<Entry> = [by_day("2027-05-31", "check", 1), by_day("2027-05-31", "landing", 5)]
  expect in_june(rules, logged, spare: 3)
    == [by_day("2027-06-04", "landing", 5), by_day("2027-06-07", "landing", 1)]
}

test "the later needs of a way go by a line's new date" {
  rule = rule_of([[need_of(3, "landing", 9), need_of(1, "landing", 3)], [need_of(1, "check", 7)]])
  logged: List<Entry> = [by_day("2027-05-31", "check", 1)]
  expect in_june([rule], logged) == [by_day("2027-06-07", "landing", 3)]
  expect in_june([rule], logged, spare: 3)
    == [by_day("2027-06-04", "landing", 3), by_day("2027-06-07", "landing", 1)]
}

test "what's missing joins a line on its new date only if that night has room for both" {
  // The first rule has four landings on 2 June. The second lacks `more` once its check is too old.
  more = each(1, 2)
  rules: List<Rule> = [
    rule_of([[night_landings(4, 10)]]),
    rule_of([[night_landings(8 + more, 90)], [need_of(1, "check", 7)]]),
  ]
  expected: List<Entry> = if more == 1 {
    [by_night("2027-06-02", 5)]
  } else {
    [by_night("2027-06-02", 4), by_night("2027-06-03", 2)]
  }

  logged: List<Entry> = [by_night("2027-05-27", 4), by_day("2027-06-01", "check", 1)]
  expect in_june(rules, logged, spare: 1) == expected
}
