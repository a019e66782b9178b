// How an answer would fare if it were saved, so that an adviser can trim it as they type.
import time
import ./last_day { is_out_of_date_on }
import ./message { Allowance, Entry, in_date }
import ./packing

// `too_long` has the number of characters to lose before it would fit even alone. `too_early` is
// said of its last day.
pub type Fate = in_full | terse | no_room | too_long(Int) | too_early

// `displaced` has the numbers of the questions whose answers it would push out.
pub data Forecast { fate: Fate, displaced: List<Int> }

// `day` is the next message's.
pub fn Forecast.new(
  entry: Entry,
  waiting: [Entry],
  allowance: Allowance,
  day: time.Date,
) -> Forecast {
  others = waiting.filter(it => it.number != entry.number)
  current = packing.compose(in_date(waiting, day), allowance)
  proposed = packing.compose(in_date(others + [entry], day), allowance)
  fate: Fate = match proposed.part_for(entry.number, entry.revision) {
    some(part) => if part.is_full { :in_full } else { :terse }
    none if is_out_of_date_on(day, entry.last_day) => :too_early
    none if entry.length_alone() > allowance => :too_long(entry.length_alone() - allowance)
    none => :no_room
  }

  displaced =
    others.map(it => it.number).filter(it => current.answers(it) and not proposed.answers(it))
  Forecast { fate, displaced }
}
