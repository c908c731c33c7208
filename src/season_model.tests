// A slow model of `plan`, from the rules in README.md and NOTES.md. It tries each minute of
// darkness, and counts her flights again for every question.
import random { Rng }
import ./calendar { Dates }
import ./clock
import ./model { Demand, Flight, Law, Pilot, date_of, day_length, day_of, pick, time_of }
import ./report
import ./rulebook { Condition, Privilege }
import ./season { Request }

data Wish {
  through: Int,
  places: List<Text>,
  circuit: Int,
  privileges: List<Privilege>,
  away: List<(Int, Int)>,
  spare: Int,
}

fn Wish.is_away(self, day: Int) -> Bool { @away.any(((first, last)) => first <= day <= last) }

fn Wish.laws(self, pilot: Pilot) -> List<Law> {
  if @privileges.is_empty() { return pilot.laws }
  pilot.laws.filter(law => @privileges.any(privilege => {
    law.governs(privilege.aircraft, privilege.conditions.map(each => copy each.name))
  }))
}

fn Wish.request(self, pilot: Pilot) -> Request {
  Request {
    today: date_of(pilot.today),
    through: date_of(@through),
    places: @places,
    circuit: @circuit,
    now: pilot.time_today(),
    privileges: @privileges,
    away: @away.map(((first, last)) => Dates { first: date_of(first), last: date_of(last) }),
    spare: @spare,
  }
}

// Its needs all ask for the same flying, so that they raise one another's lines.
fn draw_crowded_law(edit rng: Rng, name: Str) -> Law {
  ways = List.filled_by(1 + rng.below(2), _ => List.filled_by(1 + rng.below(4), _ => Demand {
    count: 1 + rng.below(6),
    activity: "landing",
    kinds: model.kinds,
    at_night: rng.below(3) > 0,
    length: rng.below(8),
    in_months: false,
  }))

  Law { name, kinds: model.kinds, when: [], ways }
}

fn draw(edit rng: Rng, has_spare: Bool) -> (Pilot, Wish) {
  var pilot = model.draw_pilot(edit rng)
  is_crowded = rng.below(2) == 0
  if is_crowded {
    pilot.laws = List.filled_by(3, at => draw_crowded_law(edit rng, "Rule {at}"))
  }

  // Short nights leave room for just what's missing, and nights that begin together make ties.
  longest = pick(edit rng, [21, 31, day_length])
  has_ties = rng.below(2) == 0
  for edit row in pilot.rows {
    if row.day <= pilot.today { continue }
    length = min(row.ends - row.begins, longest)
    if has_ties { row.begins = (row.day + 1) * day_length - 10 }
    row.ends = row.begins + length
  }

  var places = copy model.places
  rng.shuffle(edit places)
  wish = Wish {
    through: pilot.today + rng.below(if is_crowded { 25 } else { 70 }),
    places: places[..pick(edit rng, [0, 1, 2, 2, 2, 2])],
    circuit: pick(edit rng, [1, 10, 10, 10, 200]),
    privileges: List.filled_by(rng.below(3), _ => Privilege {
      aircraft: pick(edit rng, pilot.laws.flat_map(law => law.kinds)),
      conditions: Condition.all.filter(_ => rng.below(4) > 0),
    }),
    away: List.filled_by(rng.below(4), _ => {
      first = pilot.today - 5 + rng.below(70)
      (first, first + rng.below(12))
    }),
    spare: if has_spare { 1 + rng.below(pick(edit rng, [2, 7, 30])) } else { 0 },
  }

  (pilot, wish)
}

// She has logged `lines`, and nothing else that's dated after today.
fn having_flown(pilot: Pilot, lines: [Flight]) -> Pilot {
  flights = pilot.flights.filter(flight => day_of(flight.minute) <= pilot.today) + lines
  Pilot { today: Int.max_value(), now: pilot.now, flights, rows: [], laws: [] }
}

// A minute at which a line may start. At night, `dawn` is the end of its window.
data Opening { minute: Int, place: Text, dawn: Int? }

fn openings(pilot: Pilot, wish: Wish) -> List<Opening> {
  var found = List<Opening>()
  for day in pilot.today..=wish.through {
    found.push(Opening { minute: day * day_length, place: "", dawn: none })
  }

  for place in wish.places {
    for row in pilot.rows.filter(each => each.place == place) {
      for minute in max(row.begins, pilot.now)..row.ends {
        if minute == row.begins or minute % day_length == 0 or minute == pilot.now {
          found.push(Opening { minute, place, dawn: row.ends })
        }
      }
    }
  }

  found.filter(opening => not wish.is_away(day_of(opening.minute)))
}

// `lines` with a line for `demand`, at the first of `tried` that has room, and which one that is.
// It has the whole count, or else `just` so many more.
fn at_first_with_room(
  lines: [Flight],
  demand: Demand,
  just: Int?,
  wish: Wish,
  tried: [Opening],
) -> (List<Flight>, Opening)? {
  named = demand.kinds.filter(kind => wish.privileges.any(each => each.aircraft == kind))
  for opening in tried {
    empty = Flight {
      minute: opening.minute,
      is_timed: demand.at_night,
      is_dark: demand.at_night,
      place: opening.place,
      kind: (named + demand.kinds)[0],
      activity: demand.activity,
      count: 0,
    }

    others = lines.filter(line => Flight { ..line, count: 0 } != empty)
    planned = lines.sum(line => line.count) - others.sum(line => line.count)
    count = if just is some(more) { planned + more } else { demand.count }
    if opening.dawn is some(dawn) and opening.minute + count * wish.circuit >= dawn { continue }
    return (others + [Flight { ..empty, count }], opening)
  }

  none
}

// `lines` with a line for `demand` on a failing day, which is chosen and then moved.
fn with_line(
  lines: [Flight],
  demand: Demand,
  day: Int,
  just: Int?,
  wish: Wish,
  all: [Opening],
) -> List<Flight>? {
  usable = all.filter(each => (each.dawn is not none) == demand.at_night)
  before = usable.filter(each => demand.first_day(day) <= day_of(each.minute) < day)
  on_the_day = usable.filter(each => day_of(each.minute) == day)
  tried = before.sorted_by(each => -each.minute) + on_the_day.sorted_by(each => each.minute)
  (unmoved, chosen) = try at_first_with_room(lines, demand, just, wish, tried)

  old_day = day_of(chosen.minute)
  if old_day - wish.spare < demand.first_day(day) { return unmoved }
  for new_day in old_day - wish.spare..old_day {
    there = usable.filter(each => day_of(each.minute) == new_day and each.place == chosen.place)
    last_first = there.sorted_by(each => -each.minute)
    (moved, _) = at_first_with_room(lines, demand, just, wish, last_first) else continue
    return moved
  }

  unmoved
}

fn with_way(
  lines: [Flight],
  way: [Demand],
  day: Int,
  pilot: Pilot,
  wish: Wish,
  all: [Opening],
) -> List<Flight>? {
  var tried = copy lines
  for demand in way {
    missing = demand.count - having_flown(pilot, tried).credit(demand, day)
    if missing <= 0 { continue }
    whole = with_line(tried, demand, day, none, wish, all)
    tried = try (whole else with_line(tried, demand, day, missing, wish, all))
  }

  tried
}

fn planned_lines(pilot: Pilot, wish: Wish) -> List<Flight> {
  all = openings(pilot, wish)
  night = wish.laws(pilot).filter(law => law.ways.any(way => way.any(demand => demand.at_night)))
  var lines = List<Flight>()
  for group in [night, wish.laws(pilot).filter(law => not night.has(law))] {
    for day in pilot.today..=wish.through {
      for law in group {
        if having_flown(pilot, lines).obeys(law, day) { continue }
        completed = law.ways.filter_map(way => with_way(lines, way, day, pilot, wish, all))
        if completed.first() is some(first) { lines = first }
      }
    }
  }

  lines
}

// The text of each line, in the order in which she's to see them.
fn printed(lines: [Flight]) -> List<Text> {
  var declared = List<Flight>()
  for kind in model.kinds {
    for activity in model.activities {
      declared.append(lines.filter(line => line.kind == kind and line.activity == activity))
    }
  }

  declared.sorted_by(line => (line.minute, line.is_timed, line.place[..])).map(line => {
    when = if line.is_timed {
      "{time_of(line.minute)} at {line.place}"
    } else {
      "{date_of(day_of(line.minute))}"
    }

    "{when}: {line.count} x {line.activity} on {line.kind}"
  })
}

fn gap_lines(pilot: Pilot, wish: Wish, lines: [Flight]) -> List<Text> {
  later = having_flown(pilot, lines)
  var found = List<Text>()
  for law in wish.laws(pilot) {
    var day = pilot.today
    while day <= wish.through {
      first = day
      while day <= wish.through and not later.obeys(law, day) { day += 1 }
      if day > first {
        found.push("GAP from {date_of(first)} through {date_of(day - 1)}: {law.name} (b)")
      }

      day += 1
    }
  }

  found
}

fn table_lines(pilot: Pilot, wish: Wish) -> List<Text> {
  demands = wish.laws(pilot).flat_map(law => law.ways).flat_map(way => way)
  if not demands.any(demand => demand.at_night) { return [] }
  if wish.places.is_empty() { return ["There are no darkness tables."] }
  wish.places.filter_map(place => {
    var day = day_of(pilot.now - 12 * 60)
    while pilot.has_row(place, day) { day += 1 }
    if day > wish.through { return none }
    "The first date missing from the table for {place} is {date_of(day)}."
  })
}

test "a plan has the model's lines, gaps and missing rows" (seed: u64) {
  var rng = random.new(seed)
  (pilot, wish) = draw(edit rng, has_spare: each(false, true))
  lines = planned_lines(pilot, wish)
  gaps = gap_lines(pilot, wish, lines)
  var expected: List<Text> = ["Plan from {date_of(pilot.today)} through {date_of(wish.through)}"]
  expected.append(if lines.is_empty() { ["No flying is planned."] } else { printed(lines) })
  expected.append(if gaps.is_empty() { ["No gaps."] } else { gaps })
  expected.append(table_lines(pilot, wish))

  (log, book) = pilot.load()
  expect report.season_plan(season.plan(log, book, wish.request(pilot)))
    == expected.join("\n") + "\n"
}

test "a plan can be flown, and once it's logged her rules fail just in its gaps" (seed: u64) {
  var rng = random.new(seed)
  (pilot, wish) = draw(edit rng, has_spare: each(false, true))
  (log, book) = pilot.load()
  plan = season.plan(log, book, wish.request(pilot))
  var flights = List<Flight>()
  for line in plan.lines {
    minute =
      clock.at(line.date, line.time else clock.noon).minutes - clock.start_of(date_of(0)).minutes
    expect pilot.today <= day_of(minute) <= wish.through and not wish.is_away(day_of(minute))
    is_timed = line.time is not none
    if is_timed {
      expect minute >= pilot.now
      for moment in minute..=minute + line.count * wish.circuit {
        expect model.is_dark(pilot.rows, line.place, moment)
      }
    }

    flights.push(Flight {
      minute,
      is_timed,
      is_dark: is_timed,
      place: line.place,
      kind: line.aircraft,
      activity: line.activity,
      count: line.count,
    })
  }

  later = having_flown(pilot, flights)
  for at, law in wish.laws(pilot) {
    for day in pilot.today..=wish.through {
      expect later.obeys(law, day) != plan.coverage[at].gaps.any(gap => gap.has(date_of(day)))
    }
  }
}
