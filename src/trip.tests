import ./logbook { Entry }
import ./samples { dark, date, example_rules, flown, moment }

// Her wheels are current by day through 30 July, and have never been current at night.
fn sample_log(more: List<Entry> = []) -> Logbook {
  var tables = Darkness.new()
  tables.add("Bettles", date("2027-07-29"), :light)
  tables.add("Bettles", date("2027-07-30"), :light)
  tables.add("Bettles", date("2027-07-31"), :light)
  tables.add("Fairbanks", date("2027-07-29"), dark("2027-07-30 00:10", "2027-07-30 03:40"))
  tables.add("Fairbanks", date("2027-07-30"), dark("2027-07-31 00:05", "2027-07-31 03:45"))
  entries: List<Entry> = [
    flown("2027-05-01", "", "wheels", "flight review"),
    flown("2027-05-01", "", "wheels", "touch-and-go", 3),
  ]
  Logbook.new(entries + more, tables)
}

fn leg(from: Str, departs: Str, to: Str, arrives: Str) -> Leg {
  Leg {
    aircraft: "wheels",
    from,
    departs: moment("2027-{departs}"),
    to,
    arrives: moment("2027-{arrives}"),
    passengers: true,
    instruments: false,
  }
}

fn judge(legs: [Leg], log: Logbook = sample_log()) -> Verdict {
  review(log, example_rules(), legs, date("2027-07-30"))
}

// The names of the rules that a trip of one leg fails.
fn unmet(only: Leg) -> List<Text> {
  judge([only]).legs.flat_map(verdict => verdict.unmet).map(each => each.rule.name)
}

fn light(only: Leg) -> Light { light_of(only, sample_log().darkness) }

test "a leg is covered through the last day, but not if it lands on the next" {
  expect unmet(leg("Bettles", "07-30 23:00", "Bettles", "07-30 23:59")).is_empty()
  expect unmet(leg("Bettles", "07-30 23:00", "Bettles", "07-31 00:00")) == ["Landplane landings"]
}

test "a leg brings in only the rules for its aircraft and conditions" {
  noon = leg("Bettles", "07-31 12:00", "Bettles", "07-31 13:00")
  expect unmet(Leg { ..noon, passengers: false }).is_empty()
  expect unmet(Leg { ..noon, passengers: false, instruments: true }) == ["Instrument experience"]
  expect unmet(Leg { ..noon, aircraft: "floats" }) == ["Seaplane landings", "Water landings"]
}

test "a leg is at night if it's dark at either end at any time on the way" {
  expect light(leg("Bettles", "07-30 00:00", "Fairbanks", "07-30 00:09")) == :day
  expect light(leg("Bettles", "07-30 00:00", "Fairbanks", "07-30 00:10")) == :night
  expect light(leg("Bettles", "07-30 00:00", "Fairbanks", "07-30 04:00")) == :night
  expect light(leg("Fairbanks", "07-30 03:39", "Bettles", "07-30 05:00")) == :night
  expect light(leg("Fairbanks", "07-30 03:40", "Bettles", "07-30 05:00")) == :day
  expect unmet(leg("Fairbanks", "07-30 03:39", "Bettles", "07-30 05:00"))
    == ["Landplane night landings"]
}

test "a leg that the tables don't cover is judged as if it were at night" {
  expect light(leg("Bettles", "07-31 12:00", "Fairbanks", "07-31 13:00")) == :unknown
  expect unmet(leg("Bettles", "07-30 12:00", "Nome", "07-30 13:00")) == ["Landplane night landings"]
}

test "a trip's own landings don't cover its later legs" {
  hop = leg("Bettles", "07-30 12:00", "Bettles", "07-30 12:10")
  expect judge([hop, hop, hop]).is_covered()
  expect not judge([hop, hop, hop, leg("Bettles", "07-31 12:00", "Bettles", "07-31 13:00")])
    .is_covered()
}

fn problem(legs: [Leg], log: Logbook = sample_log()) -> Problem? {
  book = example_rules()
  _ = review(log, book, legs, date("2027-07-30")) catch e { return e }
  none
}

test "a trip that can't be judged is refused, and isn't called covered" {
  noon = leg("Bettles", "07-30 12:00", "Bettles", "07-30 13:00")
  expect problem([]) == :no_legs
  expect problem([noon, Leg { ..noon, aircraft: "simulator" }]) == :no_rules(2)
  expect problem([Leg { ..noon, departs: moment("2027-07-29 23:59") }]) == :in_the_past(1)
  expect problem([noon], sample_log([flown("2027-07-30 12:01", "", "wheels", "landing")]))
    == :in_the_past(1)
  expect problem([noon], sample_log([flown("2027-07-30 12:00", "", "wheels", "landing")])) is none
}

test "a trip's practice is due before the first leg that needs it, and lasts through the last" {
  legs = [
    leg("Bettles", "07-30 12:00", "Bettles", "07-30 13:00"),
    leg("Bettles", "11-01 12:00", "Bettles", "11-01 13:00"),
    leg("Bettles", "08-05 09:30", "Bettles", "08-05 13:00"),
  ]
  plans = practice_for(judge(legs), sample_log(), example_rules(), date("2027-07-30"))
  expect plans.map(plan => plan.rule.name) == ["Landplane landings", "Landplane night landings"]
  for plan in plans {
    expect plan.choices.flat_map(
      tasks => tasks.map(task => "{task.missing} {task.from} {task.deadline}")
    ) == ["3 2027-08-03 2027-08-05 09:30", "3 2027-08-03 2027-08-05 09:30"]
  }
}
