import ./sms
import ./urgency { Urgency }
import ./wording { Wording }

fn entry(number: Int, urgency: Urgency, terse: Str, full: Str) -> Entry {
  Entry { number, revision: 1, heading: "Q{number}: ", urgency, wording: Wording { full, terse } }
}

fn packed(waiting: [Entry], allowance: Allowance) -> Text { compose(waiting, allowance).text }

expect packed([], 160) == ""

test "terse answers go in first, and are expanded in order of urgency" {
  waiting = [entry(1, :low, "Cat ok", "The cat is ok"), entry(2, :critical, "Reef", "Reef at once")]
  expect packed(waiting, each(20, 21)) == "Q2: Reef at once"
  expect packed(waiting, each(22, 28)) == "Q2: Reef | Q1: Cat ok"
  expect packed(waiting, 29) == "Q2: Reef | Q1: The cat is ok"
  expect packed(waiting, each(30, 36)) == "Q2: Reef at once | Q1: Cat ok"
  expect packed(waiting, 37) == "Q2: Reef at once | Q1: The cat is ok"
}

test "of two answers that are equally urgent, the older question's goes first" {
  waiting = [entry(9, :urgent, "Go north", "Go north"), entry(4, :urgent, "Go south", "Go south")]
  expect packed(waiting, 20) == "Q4: Go south"
}

test "an answer that's too long is passed over, and not cut" {
  long = "Cut away the rigging"
  expect packed([entry(1, :critical, long, long), entry(2, :low, "Yes", "Yes")], 23) == "Q2: Yes"
}

test "the allowance counts characters, and not bytes" {
  course = "Steer 270° Açores"
  expect packed([entry(1, :urgent, course, course)], 21) == "Q1: Steer 270° Açores"
  expect packed([entry(1, :urgent, course, course)], 20) == ""
}

// This does no sums. It writes out each message that it considers, and measures that.
fn packed_by_trial(waiting: [Entry], allowance: Int) -> Text {
  var chosen = List<Entry>(), lines = List<Text>()
  for urgency in [Urgency.critical, :urgent, :routine, :low] {
    for next in waiting.filter(it => it.urgency == urgency) {
      lines.push("{next.heading}{next.wording.terse}")
      if sms.length(lines.join(" | ")) <= allowance { chosen.push(next) } else { _ = lines.pop() }
    }
  }

  for at, next in chosen {
    terse = replace(edit lines[at], "{next.heading}{next.wording.full}")
    if sms.length(lines.join(" | ")) > allowance { lines[at] = terse }
  }

  lines.join(" | ")
}

test "packing agrees with trial and error" (answers: List<(Urgency, u8, u8)>, spare: u8) {
  var waiting = List<Entry>()
  for at, (urgency, length, extra) in answers {
    terse = "é".repeat(length % 60 + 1) + "€".repeat(length / 60)
    full = terse + "x".repeat(extra % 40) + "~".repeat(extra / 40)
    waiting.push(entry(at + 1, urgency, terse, full))
  }

  allowance = 20 + Int(spare)
  expect packed(waiting.reversed(), allowance) == packed_by_trial(waiting, allowance)
}
