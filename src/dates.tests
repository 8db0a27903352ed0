import time
import ./calendar { Day }

pub fn day(text: Str) -> Day {
  (time.Date.parse(text) else panic("a test's date is valid")).day_number()
}
