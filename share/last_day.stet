// The last UTC day on which an answer is worth sending. An answer that has none keeps for ever.
import time
import ./urgency { Urgency }

pub fn is_out_of_date_on(day: time.Date, last_day: time.Date?) -> Bool {
  last_day is some(last) and last.day_number() < day.day_number()
}

// A key to sort answers by. `number` is the question's.
pub fn place_in_line(urgency: Urgency, last_day: time.Date?, number: Int) -> (Int, Int, Int) {
  deadline: Int = if last_day is some(last) { last.day_number() } else { Int.max_value() }
  (urgency.rank, deadline, number)
}
