import ./darkness { Darkness }
import ./logbook { Entry }
import ./samples { date, example_rules, flown }

// Each choice of tasks, in brief.
fn plan(rule_name: Str, entries: List<Entry>, today: Str, through: Str?) -> List<List<Text>> {
  rule =
    example_rules().rules.first_where(rule => rule.name == rule_name) else panic("no such rule")
  log = Logbook.new(entries, Darkness.new())
  practice = to_keep(log, rule, date(today), through.map(text => date(text))) else return []
  practice.choices.map(
    choice => choice.map(task => "{task.missing} {task.need.of[0]} {task.from} {task.deadline}")
  )
}

fn water_landings() -> List<Entry> {
  [flown("2027-06-01", "", "floats", "landing", 2), flown("2027-06-20", "", "floats", "landing", 3)]
}

test "only what will have expired has to be flown again, and before the rule lapses" {
  expect plan("Water landings", water_landings(), "2027-07-01", none)
    == [["2 landing 2027-07-01 2027-07-17 00:00"]]
  expect plan("Water landings", water_landings(), "2027-07-01", "2027-07-16").is_empty()
}

test "practice can't be so early that it expires before it's wanted" {
  expect plan("Water landings", water_landings(), "2027-07-01", "2027-08-30")
    == [["5 landing 2027-07-16 2027-07-17 00:00"]]
  expect plan("Water landings", water_landings(), "2027-07-01", "2027-08-31")
    == [["5 landing 2027-07-17 2027-09-01 00:00"]]
}

test "a lapsed rule gets the practice that restores it today" {
  expect plan("Water landings", water_landings(), "2027-07-20", none)
    == [["2 landing 2027-07-20 2027-07-21 00:00"]]
}

test "each way to meet a rule is a choice, without the needs that are met" {
  entries = [
    flown("2027-03-02", "", "simulator", "approach", 4),
    flown("2027-03-02", "", "skis", "hold"),
  ]
  expect plan("Instrument experience", entries, "2027-04-01", "2027-09-30") == [
    ["2 approach 2027-04-01 2027-10-01 00:00"],
    ["1 instrument check 2027-04-01 2027-10-01 00:00"],
  ]
}

test "a need that's still met doesn't bring forward a lapsed rule's task" {
  entries = [flown("2027-03-02", "", "skis", "hold")]
  expect plan("Instrument experience", entries, "2027-04-01", "2027-10-15")[0]
    == ["6 approach 2027-04-01 2027-10-16 00:00", "1 hold 2027-04-01 2027-10-16 00:00"]
}

test "an entry dated after today doesn't put off a task" {
  entries = water_landings() + [flown("2027-07-10", "", "floats", "landing", 5)]
  expect plan("Water landings", entries, "2027-07-01", "2027-08-20")
    == [["5 landing 2027-07-06 2027-07-17 00:00"]]
}

test "a rule that lasts to the end of the calendar needs no practice" {
  expect plan("Ski check", [flown("9999-06-01", "", "skis", "ski check")], "9999-07-01", none)
    .is_empty()
}
