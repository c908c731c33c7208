import ./samples { dark, date, dates, example_rules, flown, need_of, rule_of }

fn asking(today: Str, through: Str, privileges: List<Privilege> = []) -> Request {
  Request { today: date(today), through: date(through), places: [], circuit: 10, privileges }
}

fn for_a_beginner(request: Request) -> Plan {
  plan(Logbook.new([], Darkness.new()), example_rules(), request)
}

test "a plan ends from today through 1,000 days ahead" {
  expect for_a_beginner(asking("2027-05-15", "2027-05-14")) fails :ends_before_today
  expect for_a_beginner(asking("2027-05-15", "2030-02-09")) fails :too_far_ahead
  through = each("2027-05-15", "2030-02-08")
  expect for_a_beginner(asking("2027-05-15", through)).dates == dates("2027-05-15", through)
}

test "a kind that no rule governs is refused" {
  aircraft = each("simulator", "balloon")
  request = asking("2027-05-15", "2027-05-15", [Privilege { aircraft, conditions: [] }])
  expect for_a_beginner(request) fails :no_rules(_)
}

test "privileges choose the rules and the kinds, and lines come in the declared order" {
  privileges = ["skis", "floats"].map(aircraft => Privilege { aircraft, conditions: [:passengers] })
  found = for_a_beginner(asking("2027-05-15", "2027-05-15", privileges))
  expect found.coverage.map(each => each.rule.name)
    == ["Flight review", "Landplane landings", "Seaplane landings", "Water landings", "Ski check"]
  expect found.lines.map(line => "{line.count} {line.activity} {line.aircraft}") == [
    "3 takeoff floats",
    "5 landing floats",
    "1 flight review floats",
    "3 takeoff skis",
    "3 landing skis",
    "1 ski check skis",
  ]
  expect found.warnings == [] and not found.has_gaps()
}

test "a plan may touch either end of the calendar" {
  day = each("0000-01-01", "9999-12-31")
  var tables = Darkness.new()
  tables.add("Nome", date(day), dark("{day} 23:00", "{day} 24:00"))
  book = Rulebook {
    ..example_rules(),
    rules: [rule_of([[need_of(3, "landing", 90, at_night: true)]])],
  }

  request = Request {
    ..asking(day, day),
    places: ["Nome"],
    spare: each(0, 30),
    now: TimeOfDay.from_ms_since_midnight(0),
  }

  found = plan(Logbook.new([], tables), book, request)
  expect found.lines == [flown("{day} 23:00", "Nome", "wheels", "landing", 3)]
  expect found.warnings
    == if day == "0000-01-01" { [] } else { [:first_missing_row("Nome", date("9999-12-30"))] }
}
