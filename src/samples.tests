// Short ways to write the values that tests need.
import time { Date }
import ./clock { ClockTime }
import ./darkness { Night, Window }
import ./rulebook { Rulebook }

pub fn date(text: Str) -> Date { Date.parse(text) else panic("a test has a bad date") }

pub fn moment(text: Str) -> ClockTime { ClockTime.read(text) else panic("a test has a bad time") }

pub fn window(begins: Str, ends: Str) -> Window {
  Window { begins: moment(begins), ends: moment(ends) }
}

pub fn dark(begins: Str, ends: Str) -> Night { :dark(window(begins, ends)) }

pub const rules_file: [u8] = embed "../example/rules.json"

pub fn example_rules() -> Rulebook { Rulebook.parse(rules_file) }
