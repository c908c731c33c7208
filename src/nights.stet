// The nights that have enough darkness for night practice.

pub module

import time { Date, TimeOfDay }
import ./calendar { is_recent }
import ./clock { ClockTime }
import ./darkness { Darkness, Window }
import ./logbook { Logbook }
import ./practice { Task }
import ./rulebook { Count, Need }

// How long it takes to fly one takeoff and landing, or one of whatever else a need counts.
pub type CircuitMinutes = Int where it >= 1

// What one place offers for a task.
pub data Outlook {
  // Each stretch of darkness in which the task can be flown, earliest first.
  chances: List<Window>,
  // The first night with room for the whole need, since more may expire after the deadline. If
  // there are no chances, it may begin before the deadline. Otherwise it's the first from the
  // deadline on.
  next: Window?,
  lacks_rows: Bool,  // The table lacks some of the task's nights, which may be dark too.
  lacks_rows_before_next: Bool,  // So darkness may return sooner than `next`.
}

// Darkness is offered from the minute of `time_today` on. There's a claim to define each field of
// the answer, and the lemmas at the end of this file say what follows for the pilot.
pub fn outlook(
  tables: Darkness,
  place: Str,
  today: Date,
  task: Task,
  circuit: CircuitMinutes,
  time_today: TimeOfDay = clock.noon,
) -> Outlook {
  spec now = clock.at(today, time_today)

  claim are_the_chances(result.chances, tables, place, now, task.span(), task.missing * circuit)
  claim is_first_chance(
    result.next,
    tables,
    place,
    now,
    time_for_next(task, result),
    task.need.count * circuit,
  )
  claim result.lacks_rows == is_a_row_missing(tables, place, now, task.span())
  claim result.lacks_rows_before_next
    == (result.next is some(next)
      and next.begins >= task.deadline
      and is_a_row_missing(tables, place, now, Window { ..time_too_late(task), ends: next.begins }))

  now = clock.at(today, time_today)
  in_time = chances(tables, place, now, task.span(), task.missing, circuit)
  next = chances(tables, place, now, span_for_next(task, in_time), task.need.count, circuit).first()
  Outlook {
    chances: in_time,
    next,
    lacks_rows: lacks_rows(tables, place, now, task.span()),
    lacks_rows_before_next: next is some(night)
      and night.begins >= task.deadline
      and lacks_rows(tables, place, now, Window { begins: overdue_from(task), ends: night.begins }),
  }
}

// Where the next night is looked for. If the task has chances, that's past its deadline, so that
// none is given twice. If it has none, it's from the task's first date on, since a window that's
// too short on each side of the deadline may have room as a whole.
fn span_for_next(task: Task, in_time: [Window]) -> Window {
  Window {
    begins: if in_time.is_empty() { task.span().begins } else { overdue_from(task) },
    ends: clock.end_of(calendar.end_of_calendar),
  }
}

// The first minute that's too late for a task, but would count. A trip may depart before the
// task's first date.
fn overdue_from(task: Task) -> ClockTime { max(task.deadline, task.span().begins) }

fn chances(
  tables: Darkness,
  place: Str,
  now: ClockTime,
  span: Window,
  circuits: Count,
  circuit: CircuitMinutes,
) -> List<Window> {
  claim are_the_chances(result, tables, place, now, span, circuits * circuit)

  // A row may hold darkness from its own date or the next. So its date doesn't say whether that has
  // gone, and two rows may hold the same window.
  ahead = Window { ..span, begins: max(span.begins, now) }
  var found = tables.windows(place)
    .map(window => window.overlap(ahead))
    .filter(window => has_room(window, circuits, circuit))
    .sorted()
  found.dedup()
  prove every day: Int {
    if tables.night(place, day) is some(:dark(window))
        and window.overlap(ahead).minutes() > circuits * circuit {
      found.has(window.overlap(ahead))
    }
  }

  found
}

// The last landing has to come before the window ends, since that minute isn't in it.
internal fn has_room(window: Window, circuits: Count, circuit: CircuitMinutes) -> Bool {
  (window.minutes() - 1) / circuit >= circuits
}

fn lacks_rows(tables: Darkness, place: Str, now: ClockTime, span: Window) -> Bool {
  // Yesterday's row is of no use to a span that has no time in it.
  first_row = if span.minutes() > 0 { darkness.first_needed_row(now) } else { now.day_number() }
  first_night = max(first_row, span.begins.day_number() - 1)
  last_night = (span.ends.minutes - 1).floor_div(clock.minutes_a_day)
  not tables.has_nights(place, first_night, last_night)
}

// A chance that's shown to the pilot.
pub data Offer {
  window: Window,
  counts_through: Date,  // The last day on which anything flown in it still counts.
  enough_through: Date,  // The last on which the logbook and the task, flown in it, meet the need.
}

const nights_shown = 3

// `task` is the one that this outlook is for, and has to be part of the practice for `log`.
pub fn Outlook.last_offers(self, log: Logbook, today: Date, task: Task) -> List<Offer> {
  spec within = task.need.within

  claim result.size == min(3, @chances.size)
  claim every at, offer in result { offer.window == @chances[@chances.size - result.size + at] }
  claim every offer in result {
    every day: Date {
      (day <= offer.counts_through) == is_recent(within, offer.window.begins.date(), day)
    }
  }

  // She isn't let down by flying on the wrong side of midnight.
  claim every offer in result {
    every moment: ClockTime {
      if offer.window.has(moment) { is_recent(within, moment.date(), offer.counts_through) }
    }
  }

  // It's enough on just the days when the logbook and the task, flown as it begins, meet the need.
  claim every offer in result {
    every day: Date {
      if offer.window.begins.date() >= today {
        flown = if is_recent(within, offer.window.begins.date(), day) { task.missing } else { 0 }
        (day <= offer.enough_through)
          == (log.credit(task.need, today, day) + flown >= task.need.count)
      }
    }
  }

  rest_ends = rest_lasts_until(log, today, task)
  @chances.last_items(nights_shown).map(window => {
    counts_through = task.need.within.last_day(window.begins.date())
    Offer { window, counts_through, enough_through: min(counts_through, rest_ends) }
  })
}

// The last day on which the logbook has the part of a need's count that its task leaves out.
fn rest_lasts_until(log: Logbook, today: Date, task: Task) -> Date {
  claim every day: Date {
    (day <= result) == (log.credit(task.need, today, day) + task.missing >= task.need.count)
  }

  count = Count.of(task.need.count - task.missing) else return calendar.end_of_calendar
  log.lasts_until(Need { ..task.need, count }, today)
    else panic("a task asks for all that its logbook lacks")
}

// The terms that the claims use. They call none of the code that they check.

// Whether `chance` outlasts `minutes` of flying, and is all that `span` has of one night from `now`
// on, whichever row gives it.
pub spec fn is_a_chance(
  chance: Window,
  tables: Darkness,
  place: Str,
  now: ClockTime,
  span: Window,
  minutes: Int,
) -> Bool {
  chance.ends.minutes - chance.begins.minutes > minutes and any day: Int {
    tables.night(place, day) is some(:dark(window))
      and chance.begins == max(max(window.begins, span.begins), now)
      and chance.ends == min(window.ends, span.ends)
  }
}

// `found` has each chance once, in order, and nothing else. Each is inside `span` and dark
// throughout.
pub spec fn are_the_chances(
  found: [Window],
  tables: Darkness,
  place: Str,
  now: ClockTime,
  span: Window,
  minutes: Int,
) -> Bool {
  (every chance: Window {
    found.has(chance) == is_a_chance(chance, tables, place, now, span, minutes)
  })
    and (every at in 1..found.size { found[at - 1] < found[at] })
    and every chance in found {
      every moment: ClockTime {
        if chance.has(moment) { span.has(moment) and tables.is_in_a_window(place, moment) }
      }
    }
}

// `found` is the earliest chance, or none if there isn't one.
spec fn is_first_chance(
  found: Window?,
  tables: Darkness,
  place: Str,
  now: ClockTime,
  span: Window,
  minutes: Int,
) -> Bool {
  (if found is some(first) { is_a_chance(first, tables, place, now, span, minutes) } else { true })
    and every chance: Window {
      if is_a_chance(chance, tables, place, now, span, minutes) {
        found is some(first) and first <= chance
      }
    }
}

// The next night is sought from the task's first date on, or past its deadline if it has chances.
spec fn time_for_next(task: Task, found: Outlook) -> Window {
  if not found.chances.is_empty() { return time_too_late(task) }
  Window { begins: clock.start_of(task.from), ends: clock.end_of(calendar.end_of_calendar) }
}

// All the time, from a task's first date on, that's too late for it.
spec fn time_too_late(task: Task) -> Window {
  claim every moment: ClockTime {
    result.has(moment)
      == (task.from <= moment.date()
        and task.deadline <= moment < clock.end_of(calendar.end_of_calendar))
  }

  Window {
    begins: max(task.deadline, clock.start_of(task.from)),
    ends: clock.end_of(calendar.end_of_calendar),
  }
}

// Whether the table lacks a row that could fall in `span`, from today's on, or from yesterday's if
// it's before noon. A night may fall on its own date or the next.
spec fn is_a_row_missing(tables: Darkness, place: Str, now: ClockTime, span: Window) -> Bool {
  any day: Int {
    (day >= now.day_number()
        or day == now.day_number() - 1
          and now < clock.noon_of(now.date())
          and span.begins < span.ends)
      and span.begins.minutes < (day + 2) * 24 * 60
      and day * 24 * 60 < span.ends.minutes
      and tables.night(place, day) is none
  }
}

// It's night, and inside `span`, from the first takeoff through the landing that's `minutes` later.
spec fn can_be_flown(
  takeoff: ClockTime,
  minutes: Int,
  tables: Darkness,
  place: Str,
  span: Window,
) -> Bool {
  every moment: ClockTime {
    if takeoff.minutes <= moment.minutes <= takeoff.minutes + minutes {
      span.has(moment) and tables.is_in_a_window(place, moment)
    }
  }
}

// What follows from the claims of `outlook`.

// She's never offered darkness that has gone. If she takes off as a night begins, even her last
// landing is at night and in time.
pub proof fn offered_nights_can_be_flown(
  tables: Darkness,
  place: Str,
  today: Date,
  task: Task,
  circuit: CircuitMinutes,
  time_today: TimeOfDay,
) {
  spec found = outlook(tables, place, today, task, circuit, time_today)
  spec now = clock.at(today, time_today)

  claim every chance in found.chances { chance.begins >= now }
  claim every chance in found.chances {
    can_be_flown(chance.begins, task.missing * circuit, tables, place, task.span())
  }

  claim if found.next is some(next) { next.begins >= now }
  claim if found.next is some(next) { found.chances.is_empty() or next.begins >= task.deadline }
  claim if found.next is some(next) {
    can_be_flown(next.begins, task.need.count * circuit, tables, place, time_for_next(task, found))
  }
}

// No takeoff that's still to come, and would count, is passed over.
pub proof fn no_takeoff_is_skipped(
  tables: Darkness,
  place: Str,
  today: Date,
  task: Task,
  circuit: CircuitMinutes,
  time_today: TimeOfDay,
  day: Int,
  window: Window,
  takeoff: ClockTime,
) {
  require tables.night(place, day) == :dark(window)
  require window.has(takeoff), takeoff >= clock.at(today, time_today)

  spec found = outlook(tables, place, today, task, circuit, time_today)

  // It's in a chance, if she'd finish the task in that window and in time.
  claim if task.span().has(takeoff)
      and takeoff.minutes + task.missing * circuit < min(window.ends, task.deadline).minutes {
    any chance in found.chances { chance.has(takeoff) }
  } by {
    spec begins = max(task.span().begins, clock.at(today, time_today))
    prove found.chances.has(window.overlap(Window { ..task.span(), begins }))
  }

  // If she has no chance, she isn't sent past it, if she'd finish the whole need in that window.
  claim if found.chances.is_empty()
      and takeoff.date() >= task.from
      and takeoff.minutes + task.need.count * circuit < window.ends.minutes {
    found.next is some(next) and next.begins <= takeoff
  } by {
    spec now = clock.at(today, time_today)
    spec span = time_for_next(task, found)
    spec left = window.overlap(Window { ..span, begins: max(span.begins, now) })
    prove is_a_chance(left, tables, place, now, span, task.need.count * circuit)
  }
}
