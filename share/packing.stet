// Fits answers into the allowance. The server composes the real message with this, and the page
// uses it to tell an adviser how their answer would fare.
import ./last_day { place_in_line }
import ./message { Allowance, Entry, Message, Part, separator_length }
import ./sms

pub fn compose(waiting: [Entry], allowance: Allowance) -> Message {
  spec packed = pack(waiting, allowance)

  claim result.allowance == allowance and result.parts == packed.parts
  claim result.text.bytes == message.text(packed.parts).bytes + packed.ending.bytes
  claim sms.length(result.text) <= allowance

  Packed { parts, ending } = pack(waiting, allowance)
  var text = message.text(parts)
  message.append(edit text, ending)
  Message { text, parts, allowance }
}

data Packed { parts: List<Part>, ending: Text }

// Fills the allowance with terse answers in order of urgency. Where room remains, it adds the
// ending, and then expands the answers in the same order.
fn pack(waiting: [Entry], allowance: Allowance) -> Packed {
  spec room = allowance + separator_length

  claim sms.length(message.text(result.parts)) + sms.length(result.ending) <= allowance
  claim every part in result.parts { waiting.has(part.entry) }

  // No answer goes twice, and they're in order of urgency.
  claim if has_one_per_question(waiting) {
    has_one_per_question(result.parts.map(part => part.entry))
  }

  claim is_in_line(result.parts.map(part => part.entry))

  // No last day puts an answer ahead of a more urgent one.
  claim every j in 0..result.parts.size {
    every i in 0..j {
      result.parts[i].entry.urgency.rank <= result.parts[j].entry.urgency.rank
    }
  }

  // An answer is left out only if the terse answers that are ahead of it leave it no room. So none
  // loses its place to the ending.
  claim every entry in waiting {
    result.parts.map(part => part.entry).has(entry)
      or room_taken(result.parts.map(part => part.entry), entry) + terse_cost(entry) > room
  }

  // The ending has the number that are left out. It's missing only if that's none or all of them,
  // or if the terse answers leave it no room.
  claim if has_one_per_question(waiting) {
    kept = result.parts.map(part => part.entry)
    count = count_left_out(waiting, kept)
    due = " | +{count} more"
    if count == 0 or kept.is_empty() or kept.sum(terse_cost) + sms.length(due) > room {
      result.ending == ""
    } else {
      result.ending == due
    }
  }

  // An answer is expanded exactly when it would fit with the ending, and all those after it left
  // terse. So a less urgent answer is never expanded at a more urgent one's expense.
  claim every at, part in result.parts {
    part.is_full == (room_if_expanded(result.parts, at) + sms.length(result.ending) <= room)
  }

  // An answer stays terse only if its full wording wouldn't fit.
  claim every part in result.parts {
    part.is_full
      or result.parts.sum(other => other.cost()) + growth(part.entry) + sms.length(result.ending)
        > room
  }

  // Each part's cost includes a separator, and the last one's isn't written.
  budget = allowance + separator_length
  queue = waiting.sorted_by(entry => place_in_line(entry.urgency, entry.last_day, entry.number))
  chosen = choose(queue, budget)

  // Making room for the ending would let an answer that can't go push out a more urgent one.
  wanted = message.ending(waiting.size - chosen.size)
  fits = not chosen.is_empty() and chosen.sum(terse_cost) + sms.length(wanted) <= budget
  ending = if fits { wanted } else { "" }
  Packed { parts: expand(chosen, budget - sms.length(ending)), ending }
}

// An answer that doesn't fit is passed over, so that one long answer can't hold up the rest.
fn choose(queue: [Entry], room: Size) -> List<Entry> {
  proved require is_in_line(queue)
  claim result.sum(terse_cost) <= room
  claim every entry in result { queue.has(entry) }
  claim if has_one_per_question(queue) { has_one_per_question(result) }
  claim if has_one_per_question(queue) { count_left_out(queue, result) == queue.size - result.size }
  claim is_in_line(result)
  claim every entry in queue {
    result.has(entry) or room_taken(result, entry) + terse_cost(entry) > room
  }

  var chosen = List<Entry>(), used = 0
  for at, entry in queue {
    invariant used == chosen.sum(terse_cost) and used <= room
    invariant every later in at..queue.size { room_taken(chosen, queue[later]) == used }
    invariant every earlier in queue[..at] {
      chosen.has(earlier) or room_taken(chosen, earlier) + terse_cost(earlier) > room
    }

    if used + terse_cost(entry) <= room {
      chosen.push(entry)
      used += terse_cost(entry)
    }
  }

  chosen
}

fn expand(chosen: [Entry], room: Size) -> List<Part> {
  proved require chosen.sum(terse_cost) <= room
  claim result.map(part => part.entry) == chosen
  claim result.sum(part => part.cost()) <= room
  claim every at, part in result { part.is_full == (room_if_expanded(result, at) <= room) }
  claim every part in result {
    part.is_full or result.sum(other => other.cost()) + growth(part.entry) > room
  }

  var parts = List<Part>(), used = chosen.sum(terse_cost)
  for at, entry in chosen {
    invariant used <= room
    invariant used
      == parts.sum(part => part.cost()) + chosen.sum(terse_cost) - chosen[..at].sum(terse_cost)
    invariant every part in parts { part.is_full or used + growth(part.entry) > room }
    invariant every i, part in parts {
      part.is_full
        == (parts[..i].sum(it => it.cost()) + chosen[i..].sum(terse_cost) + growth(chosen[i])
          <= room)
    }

    is_full = used + growth(entry) <= room
    if is_full { used += growth(entry) }
    parts.push(Part { entry, is_full })
  }

  parts
}

// The claims above rely on these two, so each is tied to what `message.text` really writes. If an
// old answer's full wording is the shorter, it stands in for the terse one, and so always expands.
fn terse_cost(entry: Entry) -> Int {
  claim result == min(Part { entry, is_full: false }.cost(), Part { entry, is_full: true }.cost())

  entry.length_alone() + separator_length
}

fn growth(entry: Entry) -> Int {
  claim terse_cost(entry) + result == Part { entry, is_full: true }.cost()

  max(sms.length(entry.wording.full) - sms.length(entry.wording.terse), 0)
}

// The more urgent answer is ahead. Of two that are equally urgent, it's the one with the earlier
// last day, or the only one that has a last day, or else the older question's.
spec fn is_ahead(a: Entry, b: Entry) -> Bool {
  if a.urgency != b.urgency { return a.urgency.rank < b.urgency.rank }
  match (a.last_day?.day_number(), b.last_day?.day_number()) {
    (some(x), some(y)) => if x == y { a.number < b.number } else { x < y }
    (some(_), none) => true
    (none, some(_)) => false
    (none, none) => a.number < b.number
  }
}

spec fn is_in_line(entries: [Entry]) -> Bool {
  every j in 0..entries.size {
    every i in 0..j { not is_ahead(entries[j], entries[i]) }
  }
}

pub spec fn has_one_per_question(entries: [Entry]) -> Bool {
  every j in 0..entries.size {
    every i in 0..j { entries[i].number != entries[j].number }
  }
}

pub spec fn count_left_out(waiting: [Entry], kept: [Entry]) -> Int {
  waiting.count(entry => kept.all(it => it.number != entry.number))
}

// The room that the terse answers take up, leaving out those that `next` is ahead of.
spec fn room_taken(entries: [Entry], next: Entry) -> Int {
  entries.sum(entry => if is_ahead(next, entry) { 0 } else { terse_cost(entry) })
}

// The room that's needed with the earlier parts as they are, this one in full and the rest terse.
spec fn room_if_expanded(parts: [Part], at: Int) -> Int {
  require 0 <= at < parts.size

  parts[..at].sum(part => part.cost())
    + parts.map(part => part.entry)[at..].sum(terse_cost)
    + growth(parts[at].entry)
}
