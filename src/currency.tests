import ./darkness { Darkness }
import ./logbook { Entry }
import ./rulebook { Condition }
import ./samples { date, example_rules, flown }

fn standing(entries: List<Entry>, aircraft: Str, condition: Condition, today: Str) -> Standing {
  log = Logbook.new(entries, Darkness.new())
  of_privilege(log, example_rules(), Privilege { aircraft, conditions: [condition] }, date(today))
}

fn review(day: Str) -> Entry { flown(day, "Bettles", "wheels", "flight review") }

fn circuits(day: Str, aircraft: Str, count: Int) -> List<Entry> {
  ["takeoff", "landing"].map(activity => flown(day, "Bettles", aircraft, activity, count))
}

test "a privilege holds through its last day, and fails on the next" {
  entries = [review("2026-05-10")] + circuits("2027-01-01", "skis", 3)
  expect standing(entries, "wheels", :passengers, "2027-04-01") == :current(date("2027-04-01"))
  expect standing(entries, "wheels", :passengers, "2027-04-02") == :lapsed(date("2027-04-01"))
  expect standing(entries, "floats", :passengers, "2027-04-01") == :never_held
}

test "the insurer's stricter rule ends the privilege first" {
  entries = [review("2026-05-10")] + circuits("2027-06-01", "floats", 5)
  expect standing(entries, "floats", :passengers, "2027-06-01") == :current(date("2027-07-16"))
}

test "of two ways to meet a rule, the one that lasts longer counts" {
  var entries = [
    review("2026-05-10"),
    flown("2027-01-15", "Bettles", "wheels", "instrument check"),
    flown("2027-03-02", "Bettles", "simulator", "approach", 6),
  ].list()
  expect standing(entries, "skis", :instruments, "2027-04-01") == :current(date("2027-07-31"))
  entries.push(flown("2027-02-28", "Bettles", "floats", "hold"))
  expect standing(entries, "skis", :instruments, "2027-04-01") == :current(date("2027-08-31"))
}

test "a lapsed privilege's last day is one on which it really held" {
  spread_out = [review("2026-05-10")]
    + circuits("2027-01-01", "wheels", 1)
    + circuits("2027-06-01", "wheels", 2)
  expect standing(spread_out, "wheels", :passengers, "2027-07-01") == :never_held
  expect standing(
    spread_out + circuits("2026-06-01", "wheels", 3),
    "wheels",
    :passengers,
    "2027-07-01",
  ) == :lapsed(date("2026-08-30"))

  late_review = [review("2027-05-01")] + circuits("2027-01-01", "wheels", 3)
  expect standing(late_review, "wheels", :passengers, "2027-07-01") == :never_held
}

test "an aircraft kind that no rule governs is refused, and isn't current for ever" {
  expect standing([], each("float", "simulator"), :passengers, "2027-05-01") fails NoRules { .. }
}
