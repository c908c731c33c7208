// When and where the pilot can fly.
import time { Date, TimeOfDay }
import ./calendar { Dates }
import ./clock { ClockTime }
import ./darkness { Darkness }
import ./logbook { Entry }
import ./nights { CircuitMinutes }

pub data Availability {
  today: Date,
  time_today: TimeOfDay,
  places: List<Text>,  // Where to look for darkness.
  circuit: CircuitMinutes,
  // Only a plan has these two. Other practice goes by each task's own dates.
  through: Date = calendar.end_of_calendar,
  away: List<Dates> = [],
} where today <= through

pub fn Availability.now(self) -> ClockTime { clock.at(@today, @time_today) }

pub fn Availability.season(self) -> Dates { Dates { first: @today, last: @through } }

pub fn Availability.has(self, day: Date) -> Bool {
  @today <= day <= @through and not @away.any(dates => dates.has(day))
}

pub spec fn Availability.can_fly_on(self, day: Date) -> Bool {
  @today <= day <= @through and every dates in @away { day < dates.first or dates.last < day }
}

// A line is on a day of the season when she isn't away. If it has a time, that hasn't gone, and
// it's dark at one of her places from then through the landing of its last circuit.
pub spec fn Availability.can_fly(self, line: Entry, tables: Darkness) -> Bool {
  time_of_day = line.time else return @can_fly_on(line.date) and line.place.is_empty()
  takeoff = clock.at(line.date, time_of_day)
  @can_fly_on(line.date)
    and takeoff >= clock.at(@today, @time_today)
    and @places.has(line.place)
    and every moment: ClockTime {
      if takeoff.minutes <= moment.minutes <= takeoff.minutes + line.count * @circuit {
        tables.is_in_a_window(line.place, moment)
      }
    }
}
