// When and where a planned line may start, and which of those starts it takes.
import time { Date, TimeOfDay }
import ./availability { Availability }
import ./clock { ClockTime }
import ./darkness { Darkness, Window }
import ./logbook { Entry }
import ./nights { CircuitMinutes }
import ./rulebook { Count }

pub type Start =
  | untimed(Date)
  | night(place: Text, rest: Window)  // `rest` is what's left of one window, from the start on.

fn Start.begins(self) -> ClockTime {
  match self {
    :untimed(date) => clock.start_of(date)
    :night(_, rest) => rest.begins
  }
}

pub fn Start.date(self) -> Date { @begins().date() }

fn Start.place(self) -> Str {
  match self {
    :untimed(_) => ""
    :night(place, _) => place
  }
}

pub fn Start.has_room(self, count: Count, circuit: CircuitMinutes) -> Bool {
  match self {
    :untimed(_) => true
    :night(_, rest) => nights.has_room(rest, count, circuit)
  }
}

// All of a line but its count. Lines that share this are the same line.
pub data Slot { date: Date, time: TimeOfDay?, place: Text, aircraft: Text, activity: Text }

pub fn Start.slot(self, aircraft: Str, activity: Str) -> Slot {
  match self {
    :untimed(date) => Slot { date, time: none, place: "", aircraft, activity }
    :night(place, rest) => {
      Slot { date: rest.begins.date(), time: rest.begins.time_of_day(), place, aircraft, activity }
    }
  }
}

// The line as she'd log it.
pub fn Slot.line(self, count: Count) -> Entry {
  Entry { date: @date, time: @time, place: @place, aircraft: @aircraft, activity: @activity, count }
}

pub spec fn Start.is_open(self, free: Availability, tables: Darkness) -> Bool {
  match self {
    :untimed(date) => free.can_fly_on(date)
    :night(place, rest) => free.can_fly_on(rest.begins.date())
      and rest.begins >= clock.at(free.today, free.time_today)
      and free.places.has(place)
      and every moment: ClockTime {
        if rest.has(moment) { tables.is_in_a_window(place, moment) }
      }
  }
}

pub spec fn is_latest_first(starts: [Start]) -> Bool {
  every i in 0..starts.size {
    every j in i..starts.size { starts[j].begins() <= starts[i].begins() }
  }
}

pub fn untimed(free: Availability) -> List<Start> {
  claim is_latest_first(result)
  claim every start in result { start is :untimed(date) and free.can_fly_on(date) }

  free.season().days().reversed().filter(day => free.has(day)).map(day => Start.untimed(day))
}

// Latest first, with tied places in their given order.
pub fn at_night(free: Availability, tables: Darkness) -> List<Start> {
  claim is_latest_first(result)
  claim every start in result { start is :night(_, _) and start.is_open(free, tables) }

  now = free.now()
  var found = List<Start>()
  for place in free.places {
    for window in tables.windows(place) {
      // No window lasts over 24 hours, so no later midnight is inside it.
      midnight = clock.end_of(window.begins.date())
      for begins in [window.begins, midnight, now] {
        if begins >= now and window.has(begins) and free.has(begins.date()) {
          found.push(:night(place, Window { ..window, begins }))
        }
      }
    }
  }

  found.sort_by(start => -start.begins().minutes)
  found
}

// Of the starts that fit, the latest from `from` on that's before `day`, or else the earliest on
// `day`. A tie goes to the first.
pub fn choose(starts: [Start], from: Date, day: Date, fits: pure fn(Start) -> Bool) -> Start? {
  require from <= day
  proved require is_latest_first(starts)

  claim if result is some(start) {
    starts.has(start) and fits(start) and from <= start.date() <= day
  }

  earlier = between(starts, clock.start_of(from), clock.start_of(day))
  if earlier.first_where(fits) is some(latest) { return latest }
  between(starts, clock.start_of(day), clock.end_of(day))
    .filter(fits)
    .min_by(start => start.begins())
}

// Chooses a start, and then moves it as many days earlier as it can, up to `spare`, to that date's
// last that fits at the same place. It stays if all `spare` days would take it before `from`.
pub fn choose_with_spare(
  starts: [Start],
  from: Date,
  day: Date,
  spare: Size,
  fits: pure fn(Start) -> Bool,
) -> Start? {
  require from <= day
  proved require is_latest_first(starts)

  claim if result is some(start) {
    starts.has(start) and fits(start) and from <= start.date() <= day
  }

  claim if spare == 0 { result == choose(starts, from, day, fits) }

  // Spare days never lose a line, or send her to another place or earlier than she asked for. A
  // line stays if the date that she asked for is too old.
  claim match choose(starts, from, day, fits) {
    none => result is none
    some(unmoved) =>
      result is some(start) and (start == unmoved or unmoved.may_move_to(start, from, spare))
  }

  // She never gets fewer spare days than she could have had, or any but the last start on that
  // date.
  claim if choose(starts, from, day, fits) is some(unmoved) and result is some(start) {
    every other in starts {
      if unmoved.may_move_to(other, from, spare) and fits(other) {
        start.date() < other.date()
          or start.date() == other.date() and start.begins() >= other.begins()
      }
    }
  }

  chosen = try choose(starts, from, day, fits)
  earliest = chosen.date().plus_days(-spare) else return chosen
  if earliest < from { return chosen }

  // The first date that will do gives her the most spare days.
  nearby = between(starts, clock.start_of(earliest), clock.start_of(chosen.date()))
  if nearby.is_empty() { return chosen }
  for number in earliest.day_number()..chosen.date().day_number() {
    invariant every other in starts {
      if earliest.day_number() <= other.date().day_number() < number
          and other.place() == chosen.place() {
        not fits(other)
      }
    }

    if last_on(nearby, Date.from_day_number(number), chosen.place(), fits) is some(moved) {
      return moved
    }
  }

  chosen
}

spec fn Start.may_move_to(self, other: Start, from: Date, spare: Int) -> Bool {
  day = @date().day_number()
  other.place() == @place() and from.day_number() <= day - spare <= other.date().day_number() < day
}

// The last start that fits on `date` at `place`.
fn last_on(starts: [Start], date: Date, place: Str, fits: pure fn(Start) -> Bool) -> Start? {
  proved require is_latest_first(starts)

  claim if result is some(start) {
    starts.has(start) and start.date() == date and start.place() == place and fits(start)
  }

  claim every other in starts {
    if clock.start_of(date) <= other.begins() < clock.end_of(date)
        and other.place() == place
        and fits(other) {
      result is some(start) and start.begins() >= other.begins()
    }
  }

  between(starts, clock.start_of(date), clock.end_of(date))
    .first_where(each => each.place() == place and fits(each))
}

// The starts from `begins` up to, but not including, `ends`. They're still latest first.
fn between(starts: [Start], begins: ClockTime, ends: ClockTime) -> [Start] {
  proved require is_latest_first(starts), begins <= ends

  claim is_latest_first(result)
  claim every start: Start {
    result.has(start) == (starts.has(start) and begins <= start.begins() < ends)
  }

  starts[first_before(starts, ends)..first_before(starts, begins)]
}

// The position of the first start in the list that's before `moment`.
fn first_before(starts: [Start], moment: ClockTime) -> Int {
  proved require is_latest_first(starts)

  claim 0 <= result <= starts.size
  claim every at, start in starts { (at < result) == (start.begins() >= moment) }

  starts.partition_point(start => start.begins() >= moment)
}
