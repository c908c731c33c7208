// Short ways to write the values that tests need.
import time { Date }
import ./clock { ClockTime }
import ./darkness { Night, Window }

pub fn date(text: Str) -> Date { Date.parse(text) else panic("a test has a bad date") }

pub fn moment(text: Str) -> ClockTime { ClockTime.read(text) else panic("a test has a bad time") }

pub fn window(begins: Str, ends: Str) -> Window {
  Window { begins: moment(begins), ends: moment(ends) }
}

pub fn dark(begins: Str, ends: Str) -> Night { :dark(window(begins, ends)) }
