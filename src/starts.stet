// When and where a planned line may start, and which of those starts it takes.
import time { Date, TimeOfDay }
import ./calendar { Dates }
import ./clock { ClockTime }
import ./darkness { Darkness, Window }
import ./logbook { Entry }
import ./nights { CircuitMinutes }
import ./rulebook { Count }

pub type Start =
  | untimed(Date)
  | night(place: Text, rest: Window)  // `rest` is what's left of one window, from the start on.

fn Start.begins(self) -> ClockTime {
  match self {
    :untimed(date) => clock.start_of(date)
    :night(_, rest) => rest.begins
  }
}

pub fn Start.has_room(self, count: Count, circuit: CircuitMinutes) -> Bool {
  match self {
    :untimed(_) => true
    :night(_, rest) => nights.has_room(rest, count, circuit)
  }
}

// The line as she'd log it.
pub fn Start.line(self, aircraft: Str, activity: Str, count: Count) -> Entry {
  match self {
    :untimed(date) => Entry { date, time: none, place: "", aircraft, activity, count }
    :night(place, rest) => {
      Entry {
        date: rest.begins.date(),
        time: rest.begins.time_of_day(),
        place,
        aircraft,
        activity,
        count,
      }
    }
  }
}

// When and where she can fly. The season begins today, and `now` is the time on that day.
pub data Availability { season: Dates, now: TimeOfDay, away: List<Dates>, places: List<Text> }

fn Availability.has(self, day: Date) -> Bool {
  @season.has(day) and not @away.any(dates => dates.has(day))
}

// Latest first.
pub fn untimed(free: Availability) -> List<Start> {
  free.season.days().reversed().filter(day => free.has(day)).map(day => Start.untimed(day))
}

// Latest first, with tied places in their given order.
pub fn at_night(free: Availability, tables: Darkness) -> List<Start> {
  now = clock.at(free.season.first, free.now)
  var found = List<Start>()
  for place in free.places {
    for window in tables.windows(place) {
      // No window lasts over 24 hours, so no later midnight is inside it.
      midnight = clock.end_of(window.begins.date())
      for begins in [window.begins, midnight, now] {
        if begins >= now and window.has(begins) and free.has(begins.date()) {
          found.push(:night(place, Window { ..window, begins }))
        }
      }
    }
  }

  found.sort_by(start => -start.begins().minutes)
  found
}

// Of the starts that fit, the latest from `from` on that's before `day`, or else the earliest on
// `day`. They have to be latest first, and a tie goes to the first.
pub fn choose(starts: [Start], from: Date, day: Date, fits: pure fn(Start) -> Bool) -> Start? {
  on_day = first_before(starts, clock.end_of(day))
  before_day = first_before(starts, clock.start_of(day))
  too_old = first_before(starts, clock.start_of(from))
  if starts[before_day..too_old].first_where(fits) is some(latest) { return latest }
  starts[on_day..before_day].filter(fits).min_by(start => start.begins())
}

fn first_before(starts: [Start], moment: ClockTime) -> Int {
  starts.partition_point(start => start.begins() >= moment)
}
