// The nights that have enough darkness for night practice.
import time { Date }
import ./calendar
import ./clock { ClockTime }
import ./darkness { Darkness, Window }
import ./practice { Task }
import ./rulebook { Count }

// How long it takes to fly one takeoff and landing, or one of whatever else a need counts.
pub type CircuitMinutes = Int where it >= 1

// What one place offers for a task.
pub data Outlook {
  // Each stretch of darkness in which the task can be flown, earliest first.
  chances: List<Window>,
  // The first after the deadline. By then more may expire, so it fits the whole need.
  next: Window?,
  has_gaps: Bool,  // The table lacks some of the task's nights, which may be dark too.
}

// Nights are counted from this evening on, since this morning's darkness has probably gone.
pub fn outlook(
  tables: Darkness,
  place: Str,
  today: Date,
  task: Task,
  circuit: CircuitMinutes,
) -> Outlook {
  claim are_the_chances(result.chances, tables, place, today, task.span(), task.missing * circuit)

  afterward = Window {
    begins: max(task.deadline, task.span().begins),
    ends: clock.end_of(calendar.end_of_calendar),
  }

  first_night = max(today.day_number(), task.from.day_number() - 1)
  last_night = (task.deadline.minutes - 1).floor_div(clock.minutes_a_day)
  Outlook {
    chances: chances(tables, place, today, task.span(), task.missing, circuit),
    next: chances(tables, place, today, afterward, task.need.count, circuit).first(),
    has_gaps: not tables.has_nights(place, first_night, last_night),
  }
}

// Whether `chance` is long enough, and is all that `span` has of one night from this evening on.
pub spec fn is_a_chance(
  chance: Window,
  tables: Darkness,
  place: Str,
  today: Date,
  span: Window,
  minutes: Int,
) -> Bool {
  chance.ends.minutes - chance.begins.minutes >= minutes and any day: Int {
    day >= today.day_number()
      and tables.night(place, day) is some(:dark(window))
      and chance.begins == max(max(window.begins, span.begins), clock.noon_of(today))
      and chance.ends == min(window.ends, span.ends)
  }
}

// `found` has each chance once, in order, and nothing else. Each is inside `span` and dark
// throughout.
pub spec fn are_the_chances(
  found: [Window],
  tables: Darkness,
  place: Str,
  today: Date,
  span: Window,
  minutes: Int,
) -> Bool {
  (every chance: Window {
    found.has(chance) == is_a_chance(chance, tables, place, today, span, minutes)
  })
    and (every at in 1..found.size { found[at - 1] < found[at] })
    and every chance in found {
      every moment: ClockTime {
        if chance.has(moment) { span.has(moment) and tables.is_in_a_window(place, moment) }
      }
    }
}

fn chances(
  tables: Darkness,
  place: Str,
  today: Date,
  span: Window,
  circuits: Count,
  circuit: CircuitMinutes,
) -> List<Window> {
  claim are_the_chances(result, tables, place, today, span, circuits * circuit)

  // A table may give the small hours under their own date. Then today's row holds last night, and
  // two rows may hold the same window.
  ahead = Window { ..span, begins: max(span.begins, clock.noon_of(today)) }
  var found = tables.windows(place, today)
    .map(window => window.overlap(ahead))
    .filter(window => window.minutes() / circuit >= circuits)
    .sorted()
  found.dedup()
  prove every day: Int {
    if day >= today.day_number()
        and tables.night(place, day) is some(:dark(window))
        and window.overlap(ahead).minutes() >= circuits * circuit {
      found.has(window.overlap(ahead))
    }
  }

  found
}
