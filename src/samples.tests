// Values that several modules' tests use.
import time { Date }

pub fn date(text: Str) -> Date { Date.parse(text) else panic("a test has a bad date") }
