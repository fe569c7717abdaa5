// What several files of tests share.
import time
import ./days { Day }

// Reads a date without the code that's being tested.
pub fn on(text: Str) -> Day {
  (time.Date.parse(text) else panic("the test has a wrong date")).day_number()
}
