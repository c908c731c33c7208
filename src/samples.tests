// Short ways to write the values that tests need.
import time { Date }
import ./clock { ClockTime }
import ./darkness { Night, Window }
import ./logbook { Entry }
import ./rulebook { Rulebook }

pub fn date(text: Str) -> Date { Date.parse(text) else panic("a test has a bad date") }

pub fn moment(text: Str) -> ClockTime { ClockTime.read(text) else panic("a test has a bad time") }

pub fn window(begins: Str, ends: Str) -> Window {
  Window { begins: moment(begins), ends: moment(ends) }
}

pub fn dark(begins: Str, ends: Str) -> Night { :dark(window(begins, ends)) }

pub const rules_file: [u8] = embed "../example/rules.json"

pub fn example_rules() -> Rulebook { Rulebook.parse(rules_file) }

// `when` is a date, with or without a time.
pub fn flown(when: Str, place: Str, aircraft: Str, activity: Str, count: Int = 1) -> Entry {
  (day, rest) = when.cut(' ')
  time_of_day = rest.map(text => time.TimeOfDay.parse(text) else panic("a test has a bad time"))
  Entry { date: date(day), time: time_of_day, place, aircraft, activity, count }
}
