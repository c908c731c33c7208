// A slow model of the spec, which walks through days and minutes and calls none of the library. The
// library gets the same random pilot as text, so its readers are checked too.
import random { Rng }
import time { Date, TimeOfDay }
import ./currency { Standing }
import ./logbook { Logbook }
import ./nights
import ./practice { Task }
import ./rulebook { Privilege, Rulebook }
import ./sheets
import ./trip { Leg }

// Day 0 is just before a new year and a leap day. Every rule has lapsed by the last day.
const day_zero = Date { year: 2027, month: 12, day: 20 }
const days = 200
pub const kinds: List<Text> = ["wheels", "floats", "skis"]
pub const activities: List<Text> = ["landing", "approach"]
pub const places: List<Text> = ["Bettles", "Nome"]
pub const day_length = 24 * 60

// Days and minutes count from the start of day 0. If a row ends as it begins, it never gets dark.
pub data Row { place: Text, day: Int, begins: Int, ends: Int }

pub data Flight {
  minute: Int,
  is_timed: Bool,
  is_dark: Bool,
  place: Text,
  kind: Text,
  activity: Text,
  count: Int,
}

pub data Demand {
  count: Int,
  activity: Text,
  kinds: List<Text>,
  at_night: Bool,
  length: Int,
  in_months: Bool,
}

pub data Law { name: Text, kinds: List<Text>, when: List<Text>, ways: List<List<Demand>> }

// `now` is one of today's minutes.
pub data Pilot { today: Int, now: Int, flights: List<Flight>, rows: List<Row>, laws: List<Law> }

pub fn Pilot.time_today(self) -> TimeOfDay {
  TimeOfDay.from_ms_since_midnight(@now.floor_mod(day_length) * 60_000)
}

pub fn date_of(day: Int) -> Date { day_zero.plus_days(day) else panic("off the calendar") }

pub fn day_of(minute: Int) -> Int { minute.floor_div(day_length) }

pub fn time_of(minute: Int) -> Text {
  hour = minute.floor_mod(day_length) / 60
  "{date_of(day_of(minute))} {hour.zero_pad(2)}:{minute.floor_mod(60).zero_pad(2)}"
}

pub fn is_dark(rows: [Row], place: Str, minute: Int) -> Bool {
  rows.any(row => row.begins <= minute < row.ends and row.place == place)
}

pub fn pick<T: Owned + Copy>(edit rng: Rng, items: [T]) -> T {
  rng.choice(items) else panic("nothing to pick")
}

fn some_kinds(edit rng: Rng) -> List<Text> {
  left_out = pick(edit rng, kinds)
  kinds.filter(kind => kind != left_out)
}

fn draw_law(edit rng: Rng, name: Str) -> Law {
  ways = List.filled_by(1 + rng.below(2), _ => List.filled_by(1 + rng.below(2), _ => {
    in_months = rng.below(2) == 0
    Demand {
      count: 1 + rng.below(4),
      activity: pick(edit rng, activities),
      kinds: some_kinds(edit rng),
      at_night: rng.below(2) == 0,
      length: rng.below(if in_months { 3 } else { 45 }),
      in_months,
    }
  }))

  conditions: List<Text> = ["passengers", "night", "instruments"]
  Law { name, kinds: some_kinds(edit rng), when: conditions.filter(_ => rng.below(3) == 0), ways }
}

fn draw_rows(edit rng: Rng) -> List<Row> {
  lacks_rows = rng.below(2) == 0
  var rows = List<Row>()
  for place in places {
    summer = rng.below(days)
    for day in -1..days {
      if lacks_rows and rng.below(12) == 0 { continue }

      // A few rows give the small hours under their own date, and a few run past the next noon.
      hour = if rng.below(5) == 0 { pick(edit rng, [1, 33]) } else { 17 + rng.below(10) }
      begins = day * day_length + hour * 60 + rng.below(60)

      // Many nights are within a minute of a whole number of circuits.
      length = if summer <= day < summer + 40 {
        0
      } else if rng.below(2) == 0 {
        max(0, 10 * rng.below(5) + rng.below(3) - 1)
      } else {
        rng.below(14 * 60)
      }

      rows.push(Row { place, day, begins, ends: begins + length })
    }
  }

  rng.shuffle(edit rows)
  rows
}

// A minute on or beside `day`. Most are within a minute of dusk, dawn or midnight.
fn draw_minute(edit rng: Rng, rows: [Row], day: Int) -> Int {
  var edges: List<Int> = [(day + 1) * day_length, day * day_length + 1 + rng.below(day_length)]
  for row in rows {
    if row.day == day { edges.extend([row.begins, row.ends]) }
  }

  pick(edit rng, edges) + rng.below(3) - 1
}

pub fn draw_pilot(edit rng: Rng) -> Pilot {
  rows = draw_rows(edit rng)
  flights = List.filled_by(rng.below(120), _ => {
    day = rng.below(90)
    minute = draw_minute(edit rng, rows, day)
    place = draw_place(edit rng)
    Flight {
      minute,
      is_timed: rng.below(5) > 0,
      is_dark: is_dark(rows, place, minute),
      place,
      kind: pick(edit rng, kinds),
      activity: pick(edit rng, activities),
      count: 1 + rng.below(3),
    }
  })

  laws = List.filled_by(1 + rng.below(3), at => draw_law(edit rng, "Rule {at}"))
  day = 30 + rng.below(70)
  now = if rng.below(4) == 0 {
    day * day_length + 12 * 60 - rng.below(2)  // It's noon, or the minute before.
  } else {
    draw_minute(edit rng, rows, day) - 10 * rng.below(4)  // A few circuits may just fit.
  }

  Pilot { today: day_of(now), now, flights, rows, laws }
}

// Wild Lake has no table.
fn draw_place(edit rng: Rng) -> Text {
  if rng.below(12) == 0 { "Wild Lake" } else { pick(edit rng, places) }
}

// Walks back over the days, or over this month and that many whole ones before it.
pub fn Demand.first_day(self, day: Int) -> Int {
  if not @in_months { return day - @length }

  var first = day + 1
  for _ in 0..=@length { first -= date_of(first - 1).day }
  first
}

pub fn Pilot.credit(self, demand: Demand, day: Int) -> Int {
  first = demand.first_day(day)
  counted = @flights.filter(
    flight => first <= day_of(flight.minute) <= min(day, @today)
      and flight.activity == demand.activity
      and demand.kinds.has(flight.kind)
      and (not demand.at_night or flight.is_timed and flight.is_dark)
  )
  counted.sum(flight => flight.count)
}

pub fn Pilot.obeys(self, law: Law, day: Int) -> Bool {
  law.ways.any(way => way.all(demand => @credit(demand, day) >= demand.count))
}

pub fn Law.governs(self, kind: Str, conditions: [Text]) -> Bool {
  @kinds.has(kind) and @when.all(word => conditions.has(word))
}

fn Pilot.may_fly(self, kind: Str, conditions: [Text], day: Int) -> Bool {
  @laws.all(law => not law.governs(kind, conditions) or @obeys(law, day))
}

pub fn Pilot.standing(self, kind: Str, conditions: [Text]) -> Standing {
  var day = @today
  while day < days and @may_fly(kind, conditions, day) { day += 1 }
  if day > @today { return :current(date_of(day - 1)) }
  for earlier in reverse 0..@today {
    if @may_fly(kind, conditions, earlier) { return :lapsed(date_of(earlier)) }
  }

  :never_held
}

pub fn Pilot.has_row(self, place: Str, day: Int) -> Bool {
  @rows.any(row => row.day == day and row.place == place)
}

fn Pilot.may_be_dark(self, place: Str, first: Int, last: Int) -> Bool {
  for day in day_of(first) - 1..=day_of(last) {
    if not @has_row(place, day) { return true }
  }

  @is_ever_dark(place, first, last)
}

pub fn Pilot.is_ever_dark(self, place: Str, first: Int, last: Int) -> Bool {
  near = @rows.filter(row => day_of(first) - 3 <= row.day <= day_of(last) + 3)
  for minute in first..=last {
    if is_dark(near, place, minute) { return true }
  }

  false
}

fn quoted(words: [Text]) -> Text { "[{words.map(word => "\"{word}\"").join(",")}]" }

fn Demand.json(self) -> Text {
  unit = if @in_months { "calendar months" } else { "days" }
  "\{\"count\": {@count}, \"of\": {quoted([@activity])}, \"on\": {quoted(@kinds)}, "
    + "\"at_night\": {@at_night}, \"within\": \"{@length} {unit}\"}"
}

fn Law.json(self) -> Text {
  ways = @ways.map(way => "\{\"all_of\": [{way.map(demand => demand.json()).join(",")}]}")
  "\{\"name\": \"{@name}\", \"source\": \"b\", \"aircraft\": {quoted(@kinds)}, "
    + "\"when\": {quoted(@when)}, \"any_of\": [{ways.join(",")}]}"
}

pub fn Pilot.load(self) -> (Logbook, Rulebook) {
  book = Rulebook.parse(
    "\{\"aircraft\": {quoted(kinds)}, \"activities\": {quoted(activities)}, "
      + "\"rules\": [{@laws.map(law => law.json()).join(",")}]}"
  )
  var logbook_file: Text = "date,time,place,aircraft,activity,count\n"
  for flight in @flights {
    when = if flight.is_timed {
      time_of(flight.minute).replace(" ", ",")
    } else {
      "{date_of(day_of(flight.minute))},"
    }

    logbook_file.add("{when},{flight.place},{flight.kind},{flight.activity},{flight.count}\n")
  }

  var darkness_file: Text = "place,date,begins,ends\n"
  for row in @rows {
    window = if row.begins == row.ends { "," } else { "{time_of(row.begins)},{time_of(row.ends)}" }
    darkness_file.add("{row.place},{date_of(row.day)},{window}\n")
  }

  (Logbook.new(sheets.read_logbook(logbook_file, book), sheets.read_darkness(darkness_file)), book)
}

test "each privilege's standing is the one that walking through the days finds" (seed: u64) {
  var rng = random.new(seed)
  pilot = draw_pilot(edit rng)
  (log, book) = pilot.load()
  for privilege in book.privileges() {
    expect currency.of_privilege(log, book, privilege, date_of(pilot.today))
      == pilot.standing(privilege.aircraft, privilege.conditions.map(each => copy each.name))
  }
}

pub data Hop {
  kind: Text,
  from: Text,
  departs: Int,
  to: Text,
  arrives: Int,
  conditions: List<Text>,  // Without "night", which the tables decide.
}

// The legs are in no order, and may overlap. Each departs after the day before `first_day`.
pub fn Pilot.draw_trip(self, edit rng: Rng, first_day: Int, length: Int) -> List<Hop> {
  conditions: List<Text> = ["passengers", "instruments"]
  List.filled_by(1 + rng.below(4), _ => {
    day = first_day + rng.below(length)
    duration = rng.below(pick(edit rng, [60, 6 * 60, 30 * 60]))
    edge = draw_minute(edit rng, @rows, day)
    departs = max(first_day * day_length, edge - pick(edit rng, [0, duration]))
    Hop {
      kind: pick(edit rng, @laws.flat_map(law => law.kinds)),
      from: draw_place(edit rng),
      departs,
      to: draw_place(edit rng),
      arrives: departs + duration,
      conditions: conditions.filter(_ => rng.below(2) == 0),
    }
  })
}

pub fn load_trip(hops: [Hop], book: Rulebook) -> List<Leg> {
  var file: Text = "aircraft,from,departs,to,arrives,passengers,instruments\n"
  for hop in hops {
    file.add("{hop.kind},{hop.from},{time_of(hop.departs)},{hop.to},{time_of(hop.arrives)}")
    for word in ["passengers", "instruments"] {
      file.add(if hop.conditions.has(word) { ",yes" } else { ",no" })
    }

    file.add("\n")
  }

  sheets.read_trip(file, book)
}

pub fn Pilot.conditions(self, hop: Hop) -> List<Text> {
  var conditions = copy hop.conditions
  if [hop.from, hop.to].any(place => @may_be_dark(place, hop.departs, hop.arrives)) {
    conditions.push("night")
  }

  conditions
}

pub fn Pilot.breaks(self, law: Law, hop: Hop) -> Bool {
  conditions = @conditions(hop)
  for day in day_of(hop.departs)..=day_of(hop.arrives) {
    if law.governs(hop.kind, conditions) and not @obeys(law, day) { return true }
  }

  false
}

test "each leg fails just the rules that she'd break on one of its days" (seed: u64) {
  var rng = random.new(seed)
  pilot = draw_pilot(edit rng)
  (log, book) = pilot.load()
  for _ in 0..10 {
    hops = pilot.draw_trip(edit rng, pilot.today + 1, 30)
    verdict = trip.review(log, book, load_trip(hops, book), date_of(pilot.today))
    broken = hops.map(hop => pilot.laws.filter(law => pilot.breaks(law, hop)).map(law => law.name))
    expect verdict.legs.map(leg => leg.unmet.map(each => each.rule.name)) == broken
    expect verdict.is_covered() == broken.all(names => names.is_empty())
  }
}

test "a trip is refused just when a leg departs before today, or before today's flying" (
  seed: u64,
) {
  var rng = random.new(seed)
  pilot = draw_pilot(edit rng)
  (log, book) = pilot.load()
  logged = pilot.flights.filter(flight => flight.is_timed and day_of(flight.minute) == pilot.today)
  for first_day in [pilot.today - 1, pilot.today] {
    hops = pilot.draw_trip(edit rng, first_day, 2)
    legs = load_trip(hops, book)
    past = hops.find_where(
      hop => day_of(hop.departs) < pilot.today or logged.any(flight => hop.departs < flight.minute)
    )
    var refusal: trip.Problem? = none
    _ = trip.review(log, book, legs, date_of(pilot.today)) catch e { refusal = e }
    expect refusal == past.map(at => trip.Problem.in_the_past(at + 1))
  }
}

// A task is one entry, as early or as late as it's allowed, or is spread over its dates. Or it's
// circuits from the start of its shortest night, each logged as it lands.
type Pace = early | late | spread | circuits

// The flights for a task, or none if there's no time or no night for it.
fn Pilot.fly(self, edit rng: Rng, task: Task, log: Logbook, pace: Pace) -> List<Flight>? {
  place = pick(edit rng, places)
  circuit = if task.need.at_night { pick(edit rng, [10, 60]) } else { 0 }
  windows = if task.need.at_night {
    nights.outlook(log.darkness, place, date_of(@today), task, circuit, @time_today()).chances
  } else {
    [task.span()].filter(span => span.begins < span.ends)
  }

  shortest = try windows.min_by(window => window.minutes())
  entries = if pace is :spread | :circuits { task.missing } else { 1 }

  List.filled_by(entries, at => {
    since_1970 = match pace {
      :early => windows[0].begins.minutes
      :late => windows[windows.size - 1].ends.minutes - 1
      :spread => {
        window = pick(edit rng, windows)
        window.begins.minutes + rng.below(window.minutes())
      }
      :circuits => shortest.begins.minutes + (at + 1) * circuit
    }

    minute = since_1970 - day_zero.day_number() * day_length
    Flight {
      minute,
      is_timed: true,
      is_dark: is_dark(@rows, place, minute),
      place,
      kind: pick(edit rng, task.need.on),
      activity: pick(edit rng, task.need.of),
      count: task.missing / entries,
    }
  })
}

fn Pilot.fly_all(self, edit rng: Rng, tasks: [Task], log: Logbook, pace: Pace) -> List<Flight>? {
  var flights = List<Flight>()
  for task in tasks { flights.append(try @fly(edit rng, task, log, pace)) }
  flights
}

// The pilot at `minute`, with those of `flights` that came before it, and no other new flying.
fn Pilot.at(self, minute: Int, flights: [Flight]) -> Pilot {
  Pilot {
    ..self,
    today: day_of(minute),
    now: minute,
    flights: @flights.filter(flight => day_of(flight.minute) <= @today)
      + flights.filter(flight => flight.minute < minute),
  }
}

test "flying the practice is enough, with no lapse unless she's warned of one" (
  seed: u64,
  pace: Pace,
) {
  var rng = random.new(seed)
  pilot = draw_pilot(edit rng)
  (log, book) = pilot.load()
  through = if rng.below(2) == 0 { date_of(pilot.today + rng.below(60)) } else { none }
  for at, rule in book.rules {
    plan = practice.to_keep(log, rule, date_of(pilot.today), through) else continue
    target = plan.target.day_number() - day_zero.day_number()
    expect not pilot.obeys(pilot.laws[at], target)

    for tasks in plan.choices {
      flights = pilot.fly_all(edit rng, tasks, log, pace) else continue
      later = pilot.at((target + 1) * day_length, flights)
      is_unbroken = plan.standing is :current(_) and practice.may_lapse_after(tasks) is none
      for day in (if is_unbroken { pilot.today } else { target })..=target {
        expect later.obeys(pilot.laws[at], day)
      }
    }
  }
}

test "once a trip's practice is flown, each leg is covered as it departs" (seed: u64, pace: Pace) {
  var rng = random.new(seed)
  pilot = draw_pilot(edit rng)
  (log, book) = pilot.load()
  today = date_of(pilot.today)
  first_day = pilot.today + 1 + rng.below(30)
  length = 1 + rng.below(15)
  hops = pilot.draw_trip(edit rng, first_day, length)
  verdict = trip.review(log, book, load_trip(hops, book), today)
  plans = trip.practice_for(verdict, log, book, today)
  expect plans.is_empty() == verdict.is_covered()
  if plans.is_empty() { return }

  var flights = List<Flight>()
  for plan in plans {
    possible = plan.choices.filter_map(tasks => pilot.fly_all(edit rng, tasks, log, pace))
    if possible.is_empty() { return }
    flights.append(pick(edit rng, possible))
  }

  for hop in hops {
    later = pilot.at(hop.departs, flights)
    expect not later.laws.any(law => later.breaks(law, hop))
    expect trip.review(later.load().0, book, load_trip([hop], book), date_of(later.today))
      .is_covered()
  }
}
