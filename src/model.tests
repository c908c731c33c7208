// A slow model of the spec, which walks through days and hours and calls none of the library. The
// library gets the same random pilot as text, so its readers are checked too.
import random { Rng }
import time { Date }
import ./currency { Standing }
import ./logbook { Logbook }
import ./nights
import ./practice { Task }
import ./rulebook { Privilege, Rulebook }
import ./sheets
import ./trip

// Day 0 is just before a new year and a leap day. Every rule has lapsed by the last day.
const day_zero = Date { year: 2027, month: 12, day: 20 }
const days = 200
const kinds: List<Text> = ["wheels", "floats", "skis"]
const activities: List<Text> = ["landing", "approach"]
const places: List<Text> = ["Bettles", "Nome"]

data Flight { hour: Int, is_timed: Bool, place: Text, kind: Text, activity: Text, count: Int }

data Demand {
  count: Int,
  activity: Text,
  kinds: List<Text>,
  at_night: Bool,
  length: Int,
  in_months: Bool,
}

data Law { kinds: List<Text>, when: List<Text>, ways: List<List<Demand>> }

data Pilot {
  today: Int,
  flights: List<Flight>,
  dark_hours: Set<(Text, Int)>,
  darkness_file: Text,
  laws: List<Law>,
}

fn date_of(day: Int) -> Date { day_zero.plus_days(day) else panic("off the calendar") }

fn time_of(hour: Int) -> Text {
  "{date_of(hour.floor_div(24))} {hour.floor_mod(24).zero_pad(2)}:00"
}

fn pick(edit rng: Rng, words: [Text]) -> Text { rng.choice(words) else panic("nothing to pick") }

fn some_kinds(edit rng: Rng) -> List<Text> {
  left_out = pick(edit rng, kinds)
  kinds.filter(kind => kind != left_out)
}

fn draw_law(edit rng: Rng) -> Law {
  ways = List.filled_by(1 + rng.below(2), _ => List.filled_by(1 + rng.below(2), _ => {
    in_months = rng.below(2) == 0
    Demand {
      count: 1 + rng.below(4),
      activity: pick(edit rng, activities),
      kinds: some_kinds(edit rng),
      at_night: rng.below(2) == 0,
      length: rng.below(if in_months { 3 } else { 45 }),
      in_months,
    }
  }))

  conditions: List<Text> = ["passengers", "night", "instruments"]
  Law { kinds: some_kinds(edit rng), when: conditions.filter(_ => rng.below(3) == 0), ways }
}

fn draw_pilot(edit rng: Rng) -> Pilot {
  var dark_hours = Set<(Text, Int)>()
  var darkness_file: Text = "place,date,begins,ends\n"
  for place in places {
    for day in -1..days {
      begins = day * 24 + 17 + rng.below(10)
      ends = begins + rng.below(12)
      for hour in begins..ends { dark_hours.add((place, hour)) }
      window = if begins == ends { "," } else { "{time_of(begins)},{time_of(ends)}" }
      darkness_file.add("{place},{date_of(day)},{window}\n")
    }
  }

  flights = List.filled_by(rng.below(60), _ => Flight {
    hour: rng.below(90 * 24),
    is_timed: rng.below(5) > 0,
    place: pick(edit rng, places),
    kind: pick(edit rng, kinds),
    activity: pick(edit rng, activities),
    count: 1 + rng.below(3),
  })

  laws = List.filled_by(1 + rng.below(3), _ => draw_law(edit rng))
  Pilot { today: 30 + rng.below(70), flights, dark_hours, darkness_file, laws }
}

fn Pilot.meets(self, demand: Demand, day: Int) -> Bool {
  // Walk back over the days, or over this month and that many whole ones before it.
  var first = day - demand.length
  if demand.in_months {
    first = day + 1
    for _ in 0..=demand.length {
      first -= 1
      while date_of(first).day != 1 { first -= 1 }
    }
  }

  counted = @flights.filter(
    flight => first <= flight.hour / 24 <= min(day, @today)
      and flight.activity == demand.activity
      and demand.kinds.has(flight.kind)
      and (not demand.at_night or flight.is_timed and @dark_hours.has((flight.place, flight.hour)))
  )
  counted.sum(flight => flight.count) >= demand.count
}

fn Pilot.obeys(self, law: Law, day: Int) -> Bool {
  law.ways.any(way => way.all(demand => @meets(demand, day)))
}

fn Pilot.may_fly(self, kind: Str, conditions: [Text], day: Int) -> Bool {
  @laws.all(
    law => not law.kinds.has(kind)
      or law.when.any(word => not conditions.has(word))
      or @obeys(law, day)
  )
}

fn Pilot.standing(self, kind: Str, conditions: [Text]) -> Standing {
  var day = @today
  while day < days and @may_fly(kind, conditions, day) { day += 1 }
  if day > @today { return :current(date_of(day - 1)) }
  for earlier in reverse 0..@today {
    if @may_fly(kind, conditions, earlier) { return :lapsed(date_of(earlier)) }
  }

  :never_held
}

fn quoted(words: [Text]) -> Text { "[{words.map(word => "\"{word}\"").join(",")}]" }

fn Demand.json(self) -> Text {
  unit = if @in_months { "calendar months" } else { "days" }
  "\{\"count\": {@count}, \"of\": {quoted([@activity])}, \"on\": {quoted(@kinds)}, "
    + "\"at_night\": {@at_night}, \"within\": \"{@length} {unit}\"}"
}

fn Law.json(self) -> Text {
  ways = @ways.map(way => "\{\"all_of\": [{way.map(demand => demand.json()).join(",")}]}")
  "\{\"name\": \"a\", \"source\": \"b\", \"aircraft\": {quoted(@kinds)}, "
    + "\"when\": {quoted(@when)}, \"any_of\": [{ways.join(",")}]}"
}

fn Pilot.load(self) -> (Logbook, Rulebook) {
  book = Rulebook.parse(
    "\{\"aircraft\": {quoted(kinds)}, \"activities\": {quoted(activities)}, "
      + "\"rules\": [{@laws.map(law => law.json()).join(",")}]}"
  )
  var rows: Text = "date,time,place,aircraft,activity,count\n"
  for flight in @flights {
    when = if flight.is_timed {
      time_of(flight.hour).replace(" ", ",")
    } else {
      "{date_of(flight.hour / 24)},"
    }

    rows.add("{when},{flight.place},{flight.kind},{flight.activity},{flight.count}\n")
  }

  (Logbook.new(sheets.read_logbook(rows, book), sheets.read_darkness(@darkness_file)), book)
}

test "each privilege's standing is the one that walking through the days finds" (seed: u64) {
  var rng = random.new(seed)
  pilot = draw_pilot(edit rng)
  (log, book) = pilot.load()
  for privilege in book.privileges() {
    expect currency.of_privilege(log, book, privilege, date_of(pilot.today))
      == pilot.standing(privilege.aircraft, privilege.conditions.map(each => copy each.name))
  }
}

test "a leg is covered if she may fly it on each of its days" (seed: u64) {
  var rng = random.new(seed)
  pilot = draw_pilot(edit rng)
  (log, book) = pilot.load()
  for _ in 0..10 {
    kind = pick(edit rng, pilot.laws[0].kinds)
    (from, to) = (pick(edit rng, places), pick(edit rng, places))
    departs = (pilot.today + 1) * 24 + rng.below(30 * 24)
    arrives = departs + rng.below(6)
    (passengers, instruments) = (pick(edit rng, ["yes", "no"]), pick(edit rng, ["yes", "no"]))

    var conditions = List<Text>()
    if passengers == "yes" { conditions.push("passengers") }
    if instruments == "yes" { conditions.push("instruments") }
    for hour in departs..=arrives {
      if pilot.dark_hours.has((from, hour)) or pilot.dark_hours.has((to, hour)) {
        conditions.push("night")
      }
    }

    legs = sheets.read_trip(
      "aircraft,from,departs,to,arrives,passengers,instruments\n"
        + "{kind},{from},{time_of(departs)},{to},{time_of(arrives)},{passengers},{instruments}",
      book,
    )
    expect trip.review(log, book, legs, date_of(pilot.today)).is_covered()
      == (pilot.may_fly(kind, conditions, departs / 24)
        and pilot.may_fly(kind, conditions, arrives / 24))
  }
}

// The task, flown as early or as late as it's allowed, or none if there's no night for it.
fn fly(task: Task, log: Logbook, today: Date, is_late: Bool) -> Flight? {
  windows = if task.need.at_night {
    nights.outlook(log.darkness, "Nome", today, task, 60).chances
  } else {
    [task.span()]
  }

  minute = if is_late {
    (try windows.last()).ends.minutes - 1
  } else {
    (try windows.first()).begins.minutes
  }

  Flight {
    hour: minute / 60 - day_zero.day_number() * 24,
    is_timed: true,
    place: "Nome",
    kind: task.need.on[0],
    activity: task.need.of[0],
    count: task.missing,
  }
}

test "flying the practice is enough, with no lapse unless she's warned of one" (
  seed: u64,
  is_late: Bool,
) {
  var rng = random.new(seed)
  pilot = draw_pilot(edit rng)
  (log, book) = pilot.load()
  today = date_of(pilot.today)
  through = if rng.below(2) == 0 { date_of(pilot.today + rng.below(60)) } else { none }
  for at, rule in book.rules {
    plan = practice.to_keep(log, rule, today, through) else continue
    target = plan.target.day_number() - day_zero.day_number()
    expect not pilot.obeys(pilot.laws[at], target)

    for tasks in plan.choices {
      flights = tasks.filter_map(task => fly(task, log, today, is_late))
      if flights.size < tasks.size { continue }
      earlier = pilot.flights.filter(flight => flight.hour / 24 <= pilot.today)
      later = Pilot { ..pilot, today: target, flights: earlier + flights }
      is_unbroken = plan.standing is :current(last_day) and tasks.all(task => task.from <= last_day)
      for day in (if is_unbroken { pilot.today } else { target })..=target {
        expect later.obeys(pilot.laws[at], day)
      }
    }
  }
}
