// Darkness tables: for each place and each night, the window that counts as night.

pub module

import time { Date }
import ./clock { ClockTime, minutes_a_day }

// From `begins` up to, but not including, `ends`.
pub data Window { begins: ClockTime, ends: ClockTime }

pub Window is Ordered

pub fn Window.has(self, moment: ClockTime) -> Bool { @begins <= moment < @ends }

pub fn Window.minutes(self) -> Int { @ends.minutes - @begins.minutes }

// The time that's in both windows. If there's none, its `minutes` is 0 or less.
pub fn Window.overlap(self, other: Window) -> Window {
  claim every moment: ClockTime { result.has(moment) == (@has(moment) and other.has(moment)) }

  Window { begins: max(@begins, other.begins), ends: min(@ends, other.ends) }
}

// What a table says of one night. In a northern summer, it may never get dark.
pub type Night = dark(Window) | light

pub table Problem | message: Str {
  backwards       | "the night has to end after it begins. If it never gets dark, leave both times empty"
  too_long        | "the night is longer than 24 hours"
  misplaced       | "the night has to fall on its date or the next"
  repeated        | "this place already has a row for that date"
}

pub Problem is Shown {
  fn text(self) -> Text { @message }
}

// The nights of one place, by the day number of the evening that each one follows.
type Table { nights: Map<Int, Night> }
  claim every day, night in @nights {
    if night is :dark(window) { is_night_of(day, window) }
  }

fn is_night_of(day: Int, window: Window) -> Bool {
  day <= window.begins.day_number()
    and (window.ends.minutes - 1).floor_div(minutes_a_day) - 1 <= day
}

pub type Darkness { tables: Map<Text, Table> }

pub fn Darkness.new() -> Darkness {
  claim every place: Text {
    every day: Int { result.night(place, day) is none }
  }

  Darkness { tables: Map() }
}

// The night that follows the evening of day number `day`, or none if it wasn't supplied.
pub fn Darkness.night(self, place: Str, day: Int) -> Night? {
  try (try @tables.get(place)).nights.get(day)
}

// Supplies the night that follows the evening of `date`. It may begin after midnight.
pub fn Darkness.add(edit self, place: Str, date: Date, night: Night) fails Problem {
  claim succeeds
    == ((old self).night(place, date.day_number()) is none and match night {
      :light => true
      :dark(window) => clock.start_of(date) <= window.begins < window.ends
        and window.ends.minutes <= min(window.begins, clock.end_of(date)).minutes + 24 * 60
    })

  claim if succeeds { @night(place, date.day_number()) == night }
  claim every other: Text {
    every day: Int {
      if fails or other != place or day != date.day_number() {
        @night(other, day) == (old self).night(other, day)
      }
    }
  }

  if night is :dark(window) {
    if window.minutes() <= 0 { fail :backwards }

    // A window that begins after midnight, but was given the evening's date, would look like this.
    if window.minutes() > minutes_a_day { fail :too_long }
    if not is_night_of(date.day_number(), window) { fail :misplaced }
  }

  if @night(place, date.day_number()) is not none { fail :repeated }
  @tables.get_or_insert(place, Table { nights: Map() }).put(date.day_number(), night)
}

fn Table.put(edit self, day: Int, night: Night) {
  require if night is :dark(window) { is_night_of(day, window) } else { true }

  @nights[day] = night
}

// What night means: inside one of the windows that were supplied for this very place.
pub spec fn Darkness.is_in_a_window(self, place: Str, moment: ClockTime) -> Bool {
  any day: Int {
    @night(place, day) is some(:dark(window)) and window.begins <= moment < window.ends
  }
}

pub fn Darkness.is_night(self, place: Str, moment: ClockTime) -> Bool {
  claim result == @is_in_a_window(place, moment)

  day = moment.day_number()
  (@night(place, day - 1) is some(:dark(morning)) and morning.has(moment))
    or (@night(place, day) is some(:dark(evening)) and evening.has(moment))
}

// Whether it's night at any moment from `first` through `last`.
pub fn Darkness.is_ever_night(self, place: Str, first: ClockTime, last: ClockTime) -> Bool {
  claim result
    == any moment: ClockTime { first <= moment <= last and @is_in_a_window(place, moment) }

  for day in first.day_number() - 1..=last.day_number() {
    if @night(place, day) is some(:dark(window)) {
      moment = max(first, window.begins)
      if moment <= last and window.has(moment) { return true }
    }
  }

  false
}

pub fn Darkness.places(self) -> List<Text> { @tables.keys() }

// A place's night windows, in no special order.
pub fn Darkness.windows(self, place: Str) -> List<Window> {
  claim every window in result {
    any day: Int { @night(place, day) == :dark(window) }
  }

  claim every day: Int {
    if @night(place, day) is some(:dark(window)) { result.has(window) }
  }

  found = @tables.get(place) else return []
  var windows = List<Window>()
  for _, night in found.nights {
    invariant every window in windows {
      any evening: Int { @night(place, evening) == :dark(window) }
    }

    invariant every evening: Int {
      if @night(place, evening) is some(:dark(window)) { _rest.has(evening) or windows.has(window) }
    }

    if night is :dark(window) { windows.push(window) }
  }

  windows
}

// The first row whose absence is worth a warning at `now`, by its day number. A row has the night
// that follows its date's evening, so this morning's darkness is usually in yesterday's. From noon
// on that night is taken to be over, so that a table needn't begin before today.
pub fn first_needed_row(now: ClockTime) -> Int {
  if now < clock.noon_of(now.date()) { now.day_number() - 1 } else { now.day_number() }
}

// Whether a place's table has a row for each of these nights, by their day numbers.
pub fn Darkness.has_nights(self, place: Str, first: Int, last: Int) -> Bool {
  claim result == every day in first..=last { @night(place, day) is not none }

  for day in first..=last {
    if @night(place, day) is none { return false }
  }

  true
}
