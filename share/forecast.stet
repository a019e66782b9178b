// How an answer would fare if it were saved, so that an adviser can trim it as they type.
import ./message { Allowance, Entry }
import ./packing

// `too_long` has the number of characters to lose before it would fit even alone.
pub type Fate = in_full | terse | no_room | too_long(Int)

// `displaced` has the numbers of the questions whose answers it would push out.
pub data Forecast { fate: Fate, displaced: List<Int> }

pub fn Forecast.new(entry: Entry, waiting: [Entry], allowance: Allowance) -> Forecast {
  others = waiting.filter(it => it.number != entry.number)
  current = packing.compose(waiting, allowance)
  proposed = packing.compose(others + [entry], allowance)
  fate: Fate = match proposed.part_for(entry.number, entry.revision) {
    some(part) => if part.is_full { :in_full } else { :terse }
    none if entry.length_alone() > allowance => :too_long(entry.length_alone() - allowance)
    none => :no_room
  }

  displaced =
    others.map(it => it.number).filter(it => current.answers(it) and not proposed.answers(it))
  Forecast { fate, displaced }
}
