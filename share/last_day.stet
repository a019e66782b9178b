// The last UTC day on which an answer is worth sending. An answer that has none keeps for ever.
import time

pub fn is_stale_on(day: time.Date, last_day: time.Date?) -> Bool {
  last_day is some(last) and last.day_number() < day.day_number()
}
