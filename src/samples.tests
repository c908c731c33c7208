// Short ways to write the values that tests need.
import time { Date, TimeOfDay }
import ./calendar { Dates }
import ./clock { ClockTime }
import ./darkness { Night, Window }
import ./logbook { Entry }
import ./rulebook { Need, Rule, Rulebook, Way }

pub fn date(text: Str) -> Date { Date.parse(text) else panic("a test has a bad date") }

pub fn dates(first: Str, last: Str) -> Dates { Dates { first: date(first), last: date(last) } }

pub fn time_of_day(text: Str) -> TimeOfDay {
  TimeOfDay.parse(text) else panic("a test has a bad time")
}

pub fn moment(text: Str) -> ClockTime { ClockTime.read(text) else panic("a test has a bad time") }

pub fn window(begins: Str, ends: Str) -> Window {
  Window { begins: moment(begins), ends: moment(ends) }
}

pub fn dark(begins: Str, ends: Str) -> Night { :dark(window(begins, ends)) }

pub const rules_file: [u8] = embed "../example/rules.json"

pub fn example_rules() -> Rulebook { Rulebook.parse(rules_file) }

// `when` is a date, with or without a time.
pub fn flown(when: Str, place: Str, aircraft: Str, activity: Str, count: Int = 1) -> Entry {
  (day, rest) = when.cut(' ')
  Entry {
    date: date(day),
    time: rest.map(text => time_of_day(text)),
    place,
    aircraft,
    activity,
    count,
  }
}

// So many of an activity on wheels, within so many days.
pub fn need_of(count: Int, activity: Str, days: Size, at_night: Bool = false) -> Need {
  Need { count, of: [activity], on: ["wheels"], at_night, within: :days(days) }
}

// A rule for wheels, which is met by all the needs of any of `ways`.
pub fn rule_of(ways: List<List<Need>>) -> Rule {
  any_of = ways.map(needs => Way { all_of: needs })
  Rule { name: "Rule", source: "insurer", aircraft: ["wheels"], when: [], any_of }
}
