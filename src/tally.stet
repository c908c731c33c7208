// What a need lacks on each day of a season. `Logbook.missing` would read the whole logbook again
// for each of those days.
import time { Date }
import ./calendar { Dates }
import ./darkness { Darkness }
import ./logbook { Entry, Logbook, worth }
import ./rulebook { Need }

pub type Tally { pub readonly need: Need, pub readonly season: Dates, missing_by_day: List<Int> }
  claim @missing_by_day.size == @season.offset(@season.last) + 1
  claim every missing in @missing_by_day { missing >= 0 }

// What counts toward a need on `day`, if all that she flies from `today` on is `lines`.
pub spec fn planned_credit(
  log: Logbook,
  lines: [Entry],
  need: Need,
  today: Date,
  day: Date,
) -> Int {
  log.credit(need, today, day) + lines.sum(line => worth(line, need, log.darkness, day, day))
}

// The season begins today, so entries in the logbook that are dated later don't count.
pub fn Tally.new(log: Logbook, lines: [Entry], need: Need, season: Dates) -> Tally {
  claim result.need == need and result.season == season
  claim every day: Date {
    if season.has(day) {
      result.missing(day)
        == max(0, need.count - planned_credit(log, lines, need, season.first, day))
    }
  }

  var tally = Tally {
    need,
    season,
    missing_by_day: List.filled(season.offset(season.last) + 1, Int(need.count)),
  }

  oldest = need.within.first_day(season.first)
  for at, entry in log.entries {
    invariant every day: Date {
      if season.has(day) {
        tally.missing(day) == max(
          0,
          need.count
            - log.entries[..at].sum(each => worth(each, need, log.darkness, season.first, day)),
        )
      }
    }

    if oldest <= entry.date <= season.first { tally.add(entry, log.darkness) }
  }

  for at, line in lines {
    invariant every day: Date {
      if season.has(day) {
        tally.missing(day)
          == max(0, need.count - planned_credit(log, lines[..at], need, season.first, day))
      }
    }

    tally.add(line, log.darkness)
  }

  tally
}

pub fn Tally.missing(self, day: Date) -> Int {
  require @season.has(day)

  @missing_by_day[@season.offset(day)]
}

// Counts a flight from its date on, if it suits the need.
pub fn Tally.add(edit self, flight: Entry, tables: Darkness) {
  claim @need == old @need and @season == old @season
  claim every day: Date {
    if @season.has(day) {
      @missing(day) == max(0, (old self).missing(day) - worth(flight, @need, tables, day, day))
    }
  }

  if not flight.suits(@need, tables) { return }

  first = @season.offset(max(flight.date, @season.first))
  last = @season.offset(min(@need.within.last_day(flight.date), @season.last))
  for at in first..last + 1 {
    @missing_by_day[at] = max(0, @missing_by_day[at] - flight.count)
  }
}
