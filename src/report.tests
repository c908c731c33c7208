// Works out each line that a random pilot should be shown, from the model and without the library.
import random { Rng }
import ./model { Demand, Hop, Law, Pilot, date_of, day_length, day_of, draw_pilot, time_of }

// Indents, padding and blank lines are left to the examples in each command's tests.
fn plain_lines(text: Str) -> List<Text> {
  text.lines().map(line => line.words().list().join(" ")).filter(line => not line.is_empty())
}

fn in_words(standing: Standing) -> Text {
  match standing {
    :current(day) => "current through {day}"
    :lapsed(day) => "LAPSED after {day}"
    :never_held => "NEVER HELD"
  }
}

fn heading(pilot: Pilot, law: Law) -> Text {
  "{law.name} (b): {in_words(Pilot { ..pilot, laws: [law] }.standing(law.kinds[0], law.when))}"
}

fn kind_of_flying(kind: Str, conditions: [Text]) -> Text {
  var words: Text = kind
  if conditions.has("passengers") { words.add(" with passengers") }
  if conditions.has("night") { words.add(" at night") }
  if conditions.has("instruments") { words.add(" on instruments") }
  words
}

// The first day, from today on, on which she doesn't obey all of `laws`.
fn first_lapse(pilot: Pilot, laws: [Law]) -> Int {
  var day = pilot.today
  while laws.all(law => pilot.obeys(law, day)) { day += 1 }
  day
}

test "the calendar has each privilege, the rules that end it, and what wasn't counted" (seed: u64) {
  var rng = random.new(seed)
  pilot = draw_pilot(edit rng)
  var lines: List<Text> = ["Privilege On {date_of(pilot.today)} Held back by"]
  for kind in model.kinds {
    for named in pilot.laws.filter(law => law.kinds.has(kind)) {
      laws = pilot.laws.filter(law => law.governs(kind, named.when))
      lapse = first_lapse(pilot, laws)
      limits = laws.filter(law => not pilot.obeys(law, lapse)).map(law => "{law.name} (b)")
      standing = in_words(pilot.standing(kind, named.when))
      lines.push_unique("{kind_of_flying(kind, named.when)} {standing} {limits.join(", ")}")
    }
  }

  ahead = pilot.flights.count(flight => day_of(flight.minute) > pilot.today)
  if ahead > 0 {
    lines.push("Not counted: {ahead.with_noun("entry", "entries")} dated after today.")
  }

  unjudged = pilot.flights.filter(flight => {
    day = day_of(flight.minute)
    has_rows = pilot.has_row(flight.place, day - 1) and pilot.has_row(flight.place, day)
    day <= pilot.today and flight.is_timed and not flight.is_dark and not has_rows
  })

  if unjudged.sorted_by(flight => -day_of(flight.minute)).first() is some(latest) {
    lines.push(
      "Not counted as night: {unjudged.size.with_noun("entry", "entries")} with a time but no "
        + "darkness table (latest: {date_of(day_of(latest.minute))} {latest.place})."
    )
  }

  (log, book) = pilot.load()
  expect plain_lines(calendar(log, book, date_of(pilot.today))) == lines
}

// From the minute `begins` up to the minute `ends`.
data Stretch { begins: Int, ends: Int }

fn Stretch.words(self) -> Text { "{time_of(@begins)} to {time_of(@ends)}" }

fn dark_stretches(pilot: Pilot, place: Str, span: Stretch, length: Int) -> List<Stretch> {
  var found = List<Stretch>()
  for row in pilot.rows {
    part = Stretch {
      begins: max(row.begins, max(span.begins, pilot.now)),
      ends: min(row.ends, span.ends),
    }

    if row.place == place and part.begins + length < part.ends { found.push_unique(part) }
  }

  found.sorted_by(part => (part.begins, part.ends))
}

fn lacks_a_row(pilot: Pilot, place: Str, span: Stretch) -> Bool {
  is_morning = pilot.now % day_length < 12 * 60
  has_some_of_today = day_of(span.begins) == pilot.today and span.begins < span.ends
  if is_morning and has_some_of_today and not pilot.has_row(place, pilot.today - 1) { return true }

  for day in max(pilot.today, day_of(span.begins) - 1)..=day_of(span.ends - 1) {
    if not pilot.has_row(place, day) { return true }
  }

  false
}

fn night_lines(
  pilot: Pilot,
  demand: Demand,
  missing: Int,
  span: Stretch,
  free: Availability,
) -> List<Text> {
  var lines = List<Text>()
  for place in free.places {
    found = dark_stretches(pilot, place, span, missing * free.circuit)
    if found.is_empty() {
      lines.push("{place} has no night with enough darkness in that time.")
      rest = Stretch { ..span, ends: Int.max_value() }
      if dark_stretches(pilot, place, rest, demand.count * free.circuit).first() is some(next) {
        lines.push("The next with room for {demand.count} is {next.words()}.")
        wait = Stretch { begins: max(span.begins, span.ends), ends: next.begins }
        if next.begins >= span.ends and lacks_a_row(pilot, place, wait) {
          lines.push("There may be one sooner, on a date that's missing from its table.")
        }
      }
    } else {
      lines.push("Last nights with enough darkness at {place}:")
    }

    for night in found.last_items(3) {
      var last = day_of(night.begins)
      while demand.first_day(last + 1) <= day_of(night.begins) { last += 1 }
      var enough = last
      while pilot.credit(demand, enough) + missing < demand.count { enough -= 1 }
      caveat = if enough < last { ", but is enough only through {date_of(enough)}" } else { "" }
      lines.push("{night.words()}, which counts through {date_of(last)}{caveat}")
    }

    if lacks_a_row(pilot, place, span) {
      lines.push("Some of those dates are missing from its table.")
    }
  }

  lines
}

fn task_line(demand: Demand, missing: Int, span: Stretch) -> Text {
  from = date_of(day_of(span.begins))
  dates = if span.ends <= span.begins {
    "there's no time before {time_of(span.ends)} at which it would count"
  } else if span.ends % day_length != 0 {
    "from {from} until {time_of(span.ends)}"
  } else if span.ends - span.begins == day_length {
    "on {from}"
  } else {
    "from {from} through {date_of(day_of(span.ends) - 1)}"
  }

  light = if demand.at_night { " at night" } else { "" }
  "{missing} x {demand.activity}{light} on {demand.kinds.join(" or ")}: {dates}"
}

// The practice that obeys `law` on `target`. A trip's is due when it `departs`.
fn practice_lines(
  pilot: Pilot,
  law: Law,
  target: Int,
  departs: Int?,
  free: Availability,
) -> List<Text> {
  lapse = first_lapse(pilot, [law])
  is_current = lapse > pilot.today
  var lines: List<Text> = [heading(pilot, law), "To meet it on {date_of(target)}:"]
  for at, way in law.ways {
    if at > 0 { lines.push("or else:") }
    var held_back = List<Text>(), missed_days = List<Int>()
    for demand in way {
      missing = demand.count - pilot.credit(demand, target)
      if missing <= 0 { continue }
      from = max(pilot.today, demand.first_day(target))

      // A trip's warning goes by the rule's last day alone.
      var last_wait = lapse - 1
      while is_current and departs is none and pilot.credit(demand, last_wait + 1) >= demand.count {
        last_wait += 1
      }

      too_late = if from <= last_wait { last_wait + 1 } else { target + 1 }
      span = Stretch { begins: from * day_length, ends: departs else (too_late * day_length) }
      if is_current and last_wait < from { missed_days.push(last_wait) }

      // Tasks in a row that have the same nights share one list of them.
      offers: List<Text> = if demand.at_night {
        night_lines(pilot, demand, missing, span, free)
      } else {
        []
      }

      if offers != held_back { lines.extend(held_back) }
      held_back = offers
      lines.push(task_line(demand, missing, span))
    }

    lines.extend(held_back)
    if missed_days.min() is some(day) {
      lines.push("It may lapse in between, since what's flown by {date_of(day)} would be too old.")
    }
  }

  lines
}

fn draw_availability(edit rng: Rng, pilot: Pilot) -> Availability {
  Availability {
    today: date_of(pilot.today),
    time_today: pilot.time_today(),
    places: model.places,
    circuit: model.pick(edit rng, [1, 10, 200]),
  }
}

test "the practice list has the model's tasks, deadlines and nights" (seed: u64) {
  var rng = random.new(seed)
  pilot = draw_pilot(edit rng)
  free = draw_availability(edit rng, pilot)
  through = if rng.below(2) == 0 { pilot.today + rng.below(60) } else { none }
  var lines = List<Text>()
  for law in pilot.laws.sorted_by(each => first_lapse(pilot, [each])) {
    target = through else first_lapse(pilot, [law])
    if not pilot.obeys(law, target) { lines.append(practice_lines(pilot, law, target, none, free)) }
  }

  if lines.is_empty() { lines.push("No practice is needed.") }

  (log, book) = pilot.load()
  printed = practice_list(log, book, free, through.map(day => date_of(day)))
  expect plain_lines(printed) == lines
}

fn leg_lines(pilot: Pilot, hop: Hop, number: Int) -> List<Text> {
  conditions = pilot.conditions(hop)
  broken = pilot.laws.filter(law => pilot.breaks(law, hop))
  var lines: List<Text> = [
    "Leg {number}: {hop.from} {time_of(hop.departs)} to {hop.to} {time_of(hop.arrives)}",
    "{kind_of_flying(hop.kind, conditions)}: {if broken.is_empty() { "covered" } else { "NOT COVERED" }}",
  ]
  is_dark = [hop.from, hop.to].any(place => pilot.is_ever_dark(place, hop.departs, hop.arrives))
  if conditions.has("night") and not is_dark {
    lines.push("It's judged as night, since a darkness table lacks its date or the day before.")
  }

  lines + broken.map(law => heading(pilot, law))
}

test "a trip's report has the model's verdict on each leg, and its practice" (seed: u64) {
  var rng = random.new(seed)
  pilot = draw_pilot(edit rng)
  free = draw_availability(edit rng, pilot)
  hops = pilot.draw_trip(edit rng, pilot.today + 1, 40)
  var lines = List<Text>(), needed = List<Text>()
  for at, hop in hops { lines.append(leg_lines(pilot, hop, at + 1)) }
  for law in pilot.laws {
    barred = hops.filter(hop => pilot.breaks(law, hop))
    arrives = barred.map(hop => hop.arrives).max() else continue
    departs = barred.map(hop => hop.departs).min()
    needed.append(practice_lines(pilot, law, day_of(arrives), departs, free))
  }

  lines.push(
    if needed.is_empty() {
      "The trip is covered."
    } else {
      "The trip is NOT COVERED. It needs this practice:"
    }
  )

  (log, book) = pilot.load()
  today = date_of(pilot.today)
  verdict = trip.review(log, book, model.load_trip(hops, book), today)
  expect plain_lines(trip_verdict(verdict, log, book, free)) == lines + needed
}
