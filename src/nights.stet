// The nights that have enough darkness for night practice.

pub module

import time { Date, TimeOfDay }
import ./calendar { is_recent }
import ./clock { ClockTime }
import ./darkness { Darkness, Window }
import ./logbook { Logbook }
import ./practice { Task }
import ./rulebook { Count, Need }

// How long it takes to fly one takeoff and landing, or one of whatever else a need counts.
pub type CircuitMinutes = Int where it >= 1

// What one place offers for a task.
pub data Outlook {
  // Each stretch of darkness in which the task can be flown, earliest first.
  chances: List<Window>,
  // The first with room for the whole need, since more may expire after the deadline. If there are
  // no chances, it may begin before the deadline. Otherwise it's the first from the deadline on.
  next: Window?,
  has_gaps: Bool,              // The table lacks some of the task's nights, which may be dark too.
  has_gaps_before_next: Bool,  // So darkness may return sooner than `next`.
}

// Darkness is offered from the minute of `time_today` on.
pub fn outlook(
  tables: Darkness,
  place: Str,
  today: Date,
  task: Task,
  circuit: CircuitMinutes,
  time_today: TimeOfDay = clock.noon,
) -> Outlook {
  spec now = clock.at(today, time_today)

  claim are_the_chances(result.chances, tables, place, now, task.span(), task.missing * circuit)
  claim is_first_chance(
    result.next,
    tables,
    place,
    now,
    time_for_next(task, result),
    task.need.count * circuit,
  )
  claim if result.next is some(next) { result.chances.is_empty() or next.begins >= task.deadline }

  // If she takes off as a chance begins, even her last landing is at night and in time.
  claim every chance in result.chances {
    can_be_flown(chance.begins, task.missing * circuit, tables, place, task.span())
  }

  claim if result.next is some(next) {
    can_be_flown(next.begins, task.need.count * circuit, tables, place, time_for_next(task, result))
  }

  // She's never offered darkness that has gone.
  claim every chance in result.chances { chance.begins >= now }
  claim if result.next is some(next) { next.begins >= now }

  // Any takeoff that's still to come is in a chance, if she'd finish in that window and in time.
  claim every day: Int {
    every takeoff: ClockTime {
      if tables.night(place, day) is some(:dark(window))
          and takeoff >= now
          and window.has(takeoff)
          and task.span().has(takeoff)
          and takeoff.minutes + task.missing * circuit < min(window.ends, task.deadline).minutes {
        any chance in result.chances { chance.has(takeoff) }
      }
    }
  } by {
    if tables.night(place, day) is some(:dark(window)) {
      spec left = window.overlap(Window { ..task.span(), begins: max(task.span().begins, now) })
      prove if left.minutes() > task.missing * circuit { result.chances.has(left) }
    }
  }

  // If she has no chance, she isn't sent past any takeoff that's still to come and would count, if
  // she'd finish the whole need in that window.
  claim every day: Int {
    every takeoff: ClockTime {
      if result.chances.is_empty()
          and tables.night(place, day) is some(:dark(window))
          and takeoff >= now
          and window.has(takeoff)
          and takeoff.date() >= task.from
          and takeoff.minutes + task.need.count * circuit < window.ends.minutes {
        result.next is some(next) and next.begins <= takeoff
      }
    }
  } by {
    if tables.night(place, day) is some(:dark(window)) {
      spec sought = time_for_next(task, result)
      spec left = window.overlap(Window { ..sought, begins: max(sought.begins, now) })
      prove if left.minutes() > task.need.count * circuit {
        is_a_chance(left, tables, place, now, sought, task.need.count * circuit)
      }
    }
  }

  claim result.has_gaps == is_a_row_missing(tables, place, now, task.span())
  claim result.has_gaps_before_next
    == (result.next is some(next)
      and next.begins >= task.deadline
      and is_a_row_missing(tables, place, now, Window { ..afterward(task), ends: next.begins }))

  now = clock.at(today, time_today)
  in_time = chances(tables, place, now, task.span(), task.missing, circuit)
  later = afterward(task)

  // A window that's too short on each side of the deadline may have room as a whole.
  sought = if in_time.is_empty() { Window { ..later, begins: task.span().begins } } else { later }
  next = chances(tables, place, now, sought, task.need.count, circuit).first()
  Outlook {
    chances: in_time,
    next,
    has_gaps: has_gaps(tables, place, now, task.span()),
    has_gaps_before_next: next is some(night)
      and night.begins >= task.deadline
      and has_gaps(tables, place, now, Window { ..later, ends: night.begins }),
  }
}

// The next night is sought from the task's first date on, or past its deadline if it has chances.
spec fn time_for_next(task: Task, found: Outlook) -> Window {
  if not found.chances.is_empty() { return afterward(task) }
  Window { begins: clock.start_of(task.from), ends: clock.end_of(calendar.end_of_calendar) }
}

// Whether the table lacks a row that could fall in `span`, from today's on, or from yesterday's if
// it's before noon. A night may fall on its own date or the next.
spec fn is_a_row_missing(tables: Darkness, place: Str, now: ClockTime, span: Window) -> Bool {
  any day: Int {
    (day >= now.day_number()
        or day == now.day_number() - 1
          and now < clock.noon_of(now.date())
          and span.begins < span.ends)
      and span.begins.minutes < (day + 2) * 24 * 60
      and day * 24 * 60 < span.ends.minutes
      and tables.night(place, day) is none
  }
}

fn has_gaps(tables: Darkness, place: Str, now: ClockTime, span: Window) -> Bool {
  needs_yesterday = now < clock.noon_of(now.date()) and span.minutes() > 0
  first_row = if needs_yesterday { now.day_number() - 1 } else { now.day_number() }
  first_night = max(first_row, span.begins.day_number() - 1)
  last_night = (span.ends.minutes - 1).floor_div(clock.minutes_a_day)
  not tables.has_nights(place, first_night, last_night)
}

// It's night, and inside `span`, from the first takeoff through the landing that's `minutes` later.
spec fn can_be_flown(
  takeoff: ClockTime,
  minutes: Int,
  tables: Darkness,
  place: Str,
  span: Window,
) -> Bool {
  every moment: ClockTime {
    if takeoff.minutes <= moment.minutes <= takeoff.minutes + minutes {
      span.has(moment) and tables.is_in_a_window(place, moment)
    }
  }
}

// All the time that's too late for a task.
fn afterward(task: Task) -> Window {
  claim every moment: ClockTime {
    result.has(moment)
      == (task.from <= moment.date()
        and task.deadline <= moment < clock.end_of(calendar.end_of_calendar))
  }

  Window {
    begins: max(task.deadline, task.span().begins),
    ends: clock.end_of(calendar.end_of_calendar),
  }
}

// A chance that's shown to the pilot.
pub data Offer {
  window: Window,
  counts_through: Date,  // The last day on which anything flown in it still counts.
  enough_through: Date,  // The last on which the logbook and the task, flown in it, meet the need.
}

const nights_shown = 3

// `task` is the one that this outlook is for, and has to be part of the practice for `log`.
pub fn Outlook.last_offers(self, log: Logbook, today: Date, task: Task) -> List<Offer> {
  spec within = task.need.within

  claim result.size == min(3, @chances.size)
  claim every at, offer in result { offer.window == @chances[@chances.size - result.size + at] }
  claim every offer in result {
    every day: Date {
      (day <= offer.counts_through) == is_recent(within, offer.window.begins.date(), day)
    }
  }

  // She isn't let down by flying on the wrong side of midnight.
  claim every offer in result {
    every moment: ClockTime {
      if offer.window.has(moment) { is_recent(within, moment.date(), offer.counts_through) }
    }
  }

  // It's enough on just the days when the logbook and the task, flown as it begins, meet the need.
  claim every offer in result {
    every day: Date {
      if offer.window.begins.date() >= today {
        flown = if is_recent(within, offer.window.begins.date(), day) { task.missing } else { 0 }
        (day <= offer.enough_through)
          == (log.credit(task.need, today, day) + flown >= task.need.count)
      }
    }
  }

  rest_ends = rest_lasts_until(log, today, task)
  @chances.last_items(nights_shown).map(window => {
    counts_through = task.need.within.last_day(window.begins.date())
    Offer { window, counts_through, enough_through: min(counts_through, rest_ends) }
  })
}

// The last day on which the logbook has the part of a need's count that its task leaves out.
fn rest_lasts_until(log: Logbook, today: Date, task: Task) -> Date {
  claim every day: Date {
    (day <= result) == (log.credit(task.need, today, day) + task.missing >= task.need.count)
  }

  count = Count.of(task.need.count - task.missing) else return calendar.end_of_calendar
  log.lasts_until(Need { ..task.need, count }, today)
    else panic("a task asks for all that its logbook lacks")
}

// Whether `chance` outlasts `minutes` of flying, and is all that `span` has of one night from `now`
// on, whichever row gives it.
pub spec fn is_a_chance(
  chance: Window,
  tables: Darkness,
  place: Str,
  now: ClockTime,
  span: Window,
  minutes: Int,
) -> Bool {
  chance.ends.minutes - chance.begins.minutes > minutes and any day: Int {
    tables.night(place, day) is some(:dark(window))
      and chance.begins == max(max(window.begins, span.begins), now)
      and chance.ends == min(window.ends, span.ends)
  }
}

// `found` has each chance once, in order, and nothing else. Each is inside `span` and dark
// throughout.
pub spec fn are_the_chances(
  found: [Window],
  tables: Darkness,
  place: Str,
  now: ClockTime,
  span: Window,
  minutes: Int,
) -> Bool {
  (every chance: Window {
    found.has(chance) == is_a_chance(chance, tables, place, now, span, minutes)
  })
    and (every at in 1..found.size { found[at - 1] < found[at] })
    and every chance in found {
      every moment: ClockTime {
        if chance.has(moment) { span.has(moment) and tables.is_in_a_window(place, moment) }
      }
    }
}

// `found` is the earliest chance, or none if there isn't one.
spec fn is_first_chance(
  found: Window?,
  tables: Darkness,
  place: Str,
  now: ClockTime,
  span: Window,
  minutes: Int,
) -> Bool {
  (if found is some(first) { is_a_chance(first, tables, place, now, span, minutes) } else { true })
    and every chance: Window {
      if is_a_chance(chance, tables, place, now, span, minutes) {
        found is some(first) and first <= chance
      }
    }
}

fn chances(
  tables: Darkness,
  place: Str,
  now: ClockTime,
  span: Window,
  circuits: Count,
  circuit: CircuitMinutes,
) -> List<Window> {
  claim are_the_chances(result, tables, place, now, span, circuits * circuit)

  // A row may hold darkness from its own date or the next. So its date doesn't say whether that has
  // gone, and two rows may hold the same window.
  ahead = Window { ..span, begins: max(span.begins, now) }
  var found = tables.windows(place)
    .map(window => window.overlap(ahead))
    .filter(window => has_room(window, circuits, circuit))
    .sorted()
  found.dedup()
  prove every day: Int {
    if tables.night(place, day) is some(:dark(window))
        and window.overlap(ahead).minutes() > circuits * circuit {
      found.has(window.overlap(ahead))
    }
  }

  found
}

// The last landing has to come before the window ends, since that minute isn't in it.
internal fn has_room(window: Window, circuits: Count, circuit: CircuitMinutes) -> Bool {
  (window.minutes() - 1) / circuit >= circuits
}
