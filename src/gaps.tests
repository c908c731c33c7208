import ./darkness { Darkness }
import ./samples { dates, flown, need_of, rule_of }

fn in_june(rule: Rule, logged: List<Entry>, lines: List<Entry>) -> List<Dates> {
  of_rule(Logbook.new(logged, Darkness.new()), lines, rule, dates("2027-06-01", "2027-06-30"))
}

fn landings(day: Str, count: Int) -> Entry { flown(day, "", "wheels", "landing", count) }

test "a line counts from its date, together with the logbook" {
  rule = rule_of([[need_of(3, "landing", 10)]])
  logged: List<Entry> = [landings("2027-05-25", 2)]
  expect in_june(rule, logged, []) == [dates("2027-06-01", "2027-06-30")]
  expect in_june(rule, logged, [landings("2027-06-19", 3), landings("2027-06-02", 1)]) == [
    dates("2027-06-01", "2027-06-01"),
    dates("2027-06-05", "2027-06-18"),
    dates("2027-06-30", "2027-06-30"),
  ]
}

test "an entry that's dated after today closes no gap" {
  rule = rule_of([[need_of(3, "landing", 10)]])
  expect in_june(rule, [landings("2027-06-01", 3), landings("2027-06-02", 3)], [])
    == [dates("2027-06-12", "2027-06-30")]
}

test "a rule fails only while each of its ways lacks something" {
  rule = rule_of([[need_of(1, "landing", 9), need_of(1, "hold", 4)], [need_of(1, "check", 30)]])
  lines: List<Entry> = [
    landings("2027-06-01", 1),
    flown("2027-06-01", "", "wheels", "hold"),
    flown("2027-06-08", "", "wheels", "check"),
  ]
  expect in_june(rule, [], lines) == [dates("2027-06-06", "2027-06-07")]
}

test "the largest counts don't overflow" {
  most = landings("2027-06-01", Int.max_value())
  expect in_june(rule_of([[need_of(most.count, "landing", 1 << 56)]]), [most, most], [most]) == []
}
