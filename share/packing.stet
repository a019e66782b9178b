// Fits answers into the allowance. The server composes the real message with this, and the page
// uses it to tell an adviser how their answer would fare.
import ./message { Allowance, Entry, Message, Part, separator_length }

pub fn compose(waiting: [Entry], allowance: Allowance) -> Message {
  claim result.allowance == allowance and result.text == message.text(result.parts)
  claim result.parts == pack(waiting, allowance)

  parts = pack(waiting, allowance)
  Message { text: message.text(parts), parts, allowance }
}

// Fills the allowance with terse answers in order of urgency, and then expands them, in the same
// order, where room remains.
fn pack(waiting: [Entry], allowance: Allowance) -> List<Part> {
  spec room = allowance + separator_length

  claim message.text(result).char_count() <= allowance
  claim every part in result { waiting.has(part.entry) }

  // An answer is left out only if the terse answers that are at least as urgent leave it no room.
  claim every entry in waiting {
    result.map(part => part.entry).has(entry)
      or room_taken(result.map(part => part.entry), entry.urgency.rank) + terse_cost(entry) > room
  }

  // An answer stays terse only if its full wording wouldn't fit.
  claim every part in result {
    part.is_full or result.sum(other => other.cost()) + growth(part.entry) > room
  }

  // Each part's cost includes a separator, and the last one's isn't written.
  budget = allowance + separator_length
  queue = waiting.sorted_by(entry => (entry.urgency.rank, entry.number))
  expand(choose(queue, budget), budget)
}

// An answer that doesn't fit is passed over, so that one long answer can't hold up the rest.
fn choose(queue: [Entry], room: Size) -> List<Entry> {
  proved require every j in 0..queue.size {
    every i in 0..j { queue[i].urgency.rank <= queue[j].urgency.rank }
  }

  claim result.sum(terse_cost) <= room
  claim every entry in result { queue.has(entry) }
  claim every entry in queue {
    result.has(entry) or room_taken(result, entry.urgency.rank) + terse_cost(entry) > room
  }

  var chosen = List<Entry>(), used = 0
  for at, entry in queue {
    invariant used == chosen.sum(terse_cost) and used <= room
    invariant every later in at..queue.size {
      room_taken(chosen, queue[later].urgency.rank) == used
    }

    invariant every earlier in queue[..at] {
      chosen.has(earlier) or room_taken(chosen, earlier.urgency.rank) + terse_cost(earlier) > room
    }

    if used + terse_cost(entry) <= room {
      chosen.push(entry)
      used += terse_cost(entry)
    }
  }

  chosen
}

fn expand(chosen: [Entry], room: Size) -> List<Part> {
  proved require chosen.sum(terse_cost) <= room
  claim result.map(part => part.entry) == chosen
  claim result.sum(part => part.cost()) <= room
  claim every part in result {
    part.is_full or result.sum(other => other.cost()) + growth(part.entry) > room
  }

  var parts = List<Part>(), used = chosen.sum(terse_cost)
  for at, entry in chosen {
    invariant used <= room
    invariant used
      == parts.sum(part => part.cost()) + chosen.sum(terse_cost) - chosen[..at].sum(terse_cost)
    invariant every part in parts { part.is_full or used + growth(part.entry) > room }

    is_full = used + growth(entry) <= room
    if is_full { used += growth(entry) }
    parts.push(Part { entry, is_full })
  }

  parts
}

// The claims above rely on these two, so each is tied to what `message.text` really writes.
fn terse_cost(entry: Entry) -> Int {
  claim result == Part { entry, is_full: false }.cost()

  entry.length_alone() + separator_length
}

fn growth(entry: Entry) -> Int {
  claim terse_cost(entry) + result == Part { entry, is_full: true }.cost()

  entry.wording.full.char_count() - entry.wording.terse.char_count()
}

// The room that the terse answers of this rank of urgency, or a more urgent one, take up.
spec fn room_taken(entries: [Entry], rank: Int) -> Int {
  entries.sum(entry => if entry.urgency.rank <= rank { terse_cost(entry) } else { 0 })
}
