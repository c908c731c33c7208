// Short ways to write the values that tests need.
import time { Date }

pub fn date(text: Str) -> Date { Date.parse(text) else panic("a test has a bad date") }
