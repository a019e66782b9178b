import time
import ./sms
import ./urgency { Urgency }
import ./wording { Wording }

fn entry(number: Int, urgency: Urgency, terse: Str, full: Str) -> Entry {
  Entry { number, revision: 1, heading: "Q{number}: ", urgency, wording: Wording { full, terse } }
}

fn packed(waiting: [Entry], allowance: Allowance) -> Text { compose(waiting, allowance).text }

expect packed([], 160) == ""

test "terse answers go in first, and are expanded in order of urgency" {
  waiting = [entry(1, :low, "Cat ok", "The cat is ok"), entry(2, :critical, "Reef", "Reef at once")]
  expect packed(waiting, each(20, 21)) == "Q2: Reef | +1 more"
  expect packed(waiting, each(22, 28)) == "Q2: Reef | Q1: Cat ok"
  expect packed(waiting, 29) == "Q2: Reef | Q1: The cat is ok"
  expect packed(waiting, each(30, 36)) == "Q2: Reef at once | Q1: Cat ok"
  expect packed(waiting, 37) == "Q2: Reef at once | Q1: The cat is ok"
}

test "of two answers that are equally urgent, the older question's goes first" {
  waiting = [entry(9, :urgent, "Go north", "Go north"), entry(4, :urgent, "Go south", "Go south")]
  expect packed(waiting, 20) == "Q4: Go south"
}

fn until(day: Int, lasting: Entry) -> Entry {
  Entry { ..lasting, last_day: time.Date.from_day_number(day) }
}

test "among equals the earlier last day goes first, in filling, expanding and the text" {
  waiting = [
    entry(1, :routine, "a", "aaa"),
    until(2_000_000, entry(2, :routine, "b", "bbb")),
    until(7, entry(3, :routine, "c", "ccc")),
    until(7, entry(4, :routine, "d", "ddd")),
    until(6, entry(5, :low, "e", "eee")),
  ]

  expect packed(waiting, 25) == "Q3: ccc | Q4: d | Q2: b"
  expect packed(waiting, 45) == "Q3: ccc | Q4: ddd | Q2: b | Q1: a | Q5: e"
}

test "an answer that's too long is passed over, and not cut" {
  long = "Cut away the rigging"
  expect packed([entry(1, :critical, long, long), entry(2, :low, "Yes", "Yes")], 23)
    == "Q2: Yes | +1 more"
}

fn too_long(number: Int) -> Entry { entry(number, :low, "x".repeat(2_000), "x".repeat(2_000)) }

test "the ending comes after every terse answer that fits, and before any full wording" {
  waiting = [
    entry(1, :critical, "Reef", "Reef now"), entry(2, :urgent, "Gale", "Gale"), too_long(3),
  ]
  expect packed(waiting, each(20, 23)) == "Q1: Reef | Q2: Gale"
  expect packed(waiting, each(24, 30)) == "Q1: Reef now | Q2: Gale"
  expect packed(waiting, each(31, 34)) == "Q1: Reef | Q2: Gale | +1 more"
  expect packed(waiting, 35) == "Q1: Reef now | Q2: Gale | +1 more"
  expect packed(waiting[..2], each(24, 31, 35)) == "Q1: Reef now | Q2: Gale"
}

test "a second digit takes room too, and the ending never goes alone" {
  var waiting = List<Entry>()
  for number in 2..=10 { waiting.push(too_long(number)) }
  expect packed(waiting, 160) == ""
  waiting.push(entry(1, :low, "Sleep", "Sleep"))
  expect packed(waiting, 20) == "Q1: Sleep | +9 more"
  waiting.push(too_long(11))
  expect packed(waiting, 20) == "Q1: Sleep"
  expect packed(waiting, 21) == "Q1: Sleep | +10 more"
}

test "the allowance counts characters, and not bytes" {
  course = "Steer 270° Açores"
  expect packed([entry(1, :urgent, course, course)], 21) == "Q1: Steer 270° Açores"
  expect packed([entry(1, :urgent, course, course)], 20) == ""
}

const last_days = ["2027-02-28", "2027-03-01", "2028-01-01"].filter_map(it => time.Date.parse(it))

// This does no sums. It writes out each message that it considers, and measures that.
fn packed_by_trial(waiting: [Entry], allowance: Int) -> Text {
  var chosen = List<Entry>(), lines = List<Text>()
  for urgency in [Urgency.critical, :urgent, :routine, :low] {
    equals = waiting.filter(it => it.urgency == urgency)
    dated = last_days.flat_map(day => equals.filter(it => it.last_day == day))
    for next in dated + equals.filter(it => it.last_day is none) {
      lines.push("{next.heading}{next.wording.terse}")
      if sms.length(lines.join(" | ")) <= allowance { chosen.push(next) } else { _ = lines.pop() }
    }
  }

  if 0 < chosen.size < waiting.size {
    lines.push("+{waiting.size - chosen.size} more")
    if sms.length(lines.join(" | ")) > allowance { _ = lines.pop() }
  }

  for at, next in chosen {
    terse = replace(edit lines[at], "{next.heading}{next.wording.full}")
    if sms.length(lines.join(" | ")) > allowance { lines[at] = terse }
  }

  lines.join(" | ")
}

test "packing agrees with trial and error" (answers: List<(Urgency, u8, u8, u8)>, spare: u8) {
  var waiting = List<Entry>()
  for at, (urgency, length, extra, day) in answers {
    terse = "é".repeat(length % 60 + 1) + "€".repeat(length / 60)
    full = terse + "x".repeat(extra % 40) + "~".repeat(extra / 40)
    waiting.push(Entry { ..entry(at + 1, urgency, terse, full), last_day: last_days.get(day % 4) })
  }

  allowance = 20 + Int(spare)
  expect packed(waiting.reversed(), allowance) == packed_by_trial(waiting, allowance)
}
