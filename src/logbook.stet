// What the pilot has flown, and how much of it counts toward a need.

pub module

import csv
import time { Date, TimeOfDay }
import ./calendar { is_recent }
import ./clock
import ./darkness { Darkness }
import ./rulebook { Count, Need }

// Something that was done `count` times, such as a landing, an approach or a check.
pub data Entry {
  date: Date,
  time: TimeOfDay?,  // Without it, the entry can't count as night.
  place: Text,
  aircraft: Text,
  activity: Text,
  count: Count,
}

pub Entry is csv.Csv

// The entries, newest first, and the tables that say which of them were at night.
pub type Logbook { pub readonly entries: List<Entry>, pub readonly darkness: Darkness }
  claim every i in 0..@entries.size {
    every j in i..@entries.size { @entries[j].date <= @entries[i].date }
  }

// The entries may be in any order.
pub fn Logbook.new(take entries: List<Entry>, take darkness: Darkness) -> Logbook {
  claim is_permutation(result.entries, old entries) and identical(result.darkness, old darkness)

  entries.sort_with((a, b) => a.date > b.date)
  Logbook { entries, darkness }
}

// Whether an entry is the kind of experience that a need asks for, however long ago it was.
pub fn Entry.suits(self, need: Need, darkness: Darkness) -> Bool {
  claim if result { need.on.has(@aircraft) }
  claim if result and need.at_night {
    @time is some(clock_time) and darkness.is_in_a_window(@place, clock.at(@date, clock_time))
  }

  claim if need.on.has(@aircraft) and need.of.has(@activity) {
    result
      == (not need.at_night
        or @time is some(t) and darkness.is_in_a_window(@place, clock.at(@date, t)))
  } else {
    not result
  }

  need.on.has(@aircraft)
    and need.of.has(@activity)
    and (not need.at_night or @is_at_night(darkness))
}

fn Entry.is_at_night(self, darkness: Darkness) -> Bool {
  @time is some(time_of_day) and darkness.is_night(@place, clock.at(@date, time_of_day))
}

// Whether an entry may have been at night, but the table that would show it wasn't supplied.
pub fn Entry.lacks_a_table(self, darkness: Darkness) -> Bool {
  day = @date.day_number()
  @time is not none and not @is_at_night(darkness) and not darkness.has_nights(@place, day - 1, day)
}

// What an entry adds toward a need on `day`, if the pilot doesn't fly after `as_of`.
pub spec fn worth(entry: Entry, need: Need, darkness: Darkness, as_of: Date, day: Date) -> Int {
  if entry.date <= as_of
      and is_recent(need.within, entry.date, day)
      and entry.suits(need, darkness) {
    entry.count
  } else {
    0
  }
}

pub spec fn Logbook.credit(self, need: Need, as_of: Date, day: Date) -> Int {
  @entries.sum(entry => worth(entry, need, @darkness, as_of, day))
}

// How many more are wanted to meet a need on `day`, if the pilot doesn't fly after `as_of`.
pub fn Logbook.missing(self, need: Need, as_of: Date, day: Date) -> Int {
  claim result == max(0, need.count - @credit(need, as_of, day))

  first_day = need.within.first_day(day)
  var missing: Int = need.count
  for entry in @entries {
    if first_day <= entry.date <= as_of and entry.suits(need, @darkness) {
      missing = max(0, missing - entry.count)
    }
  }

  missing
}

// The last day on which what was flown by `as_of` is recent enough for a need, or none if there's
// too little of it.
pub fn Logbook.lasts_until(self, need: Need, as_of: Date) -> Date? {
  claim every day: Date {
    (result is some(last) and day <= last) == (@credit(need, as_of, day) >= need.count)
  }

  var missing: Int = need.count
  for at, entry in @entries {
    invariant missing
      == need.count - @entries[..at].sum(
        each => worth(each, need, @darkness, as_of, calendar.start_of_calendar)
      )
    invariant missing > 0

    if entry.date > as_of or not entry.suits(need, @darkness) { continue }
    if entry.count >= missing { return need.within.last_day(entry.date) }
    missing -= entry.count
  }

  none
}
