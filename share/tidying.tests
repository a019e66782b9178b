import unicode

expect tidy("  Reef\r\n\tnow.  ") == "Reef now."
expect tidy("Don’t “wait” – go") == `Don't "wait" - go`
expect tidy("270° to Açores") == "270° to Açores"

test "tidying twice changes nothing more" (text: Text) { expect tidy(tidy(text)) == tidy(text) }

// Each piece is as it's typed, and then as it should be saved.
const pieces: List<(Text, Text)> = [
  ("Reef", "Reef"),
  ("270°", "270°"),
  ("⛵", "⛵"),
  ("don’t", "don't"),
  ("“go”", `"go"`),
  ("—", "-"),
]

const gaps: List<Text> = [" ", "   ", "\r\n", "\t", "\u{0}", "\u{85}", "\u{a0}", "\u{2028}"]

test "tidying keeps every word, in order, on one line" (choices: List<(u8, u8)>) {
  words = choices.map(((piece, _)) => pieces[piece % pieces.size])
  var typed = ""
  for at, (_, gap) in choices { typed.add(gaps[gap % gaps.size] + words[at].0) }
  expect tidy(typed + each("", "\n")) == words.map(it => it.1).join(" ")
}

test "what's pasted into an answer can't hide in it, or reorder it on the screen" {
  expect tidy("Call \u{202d}+44 1326 317575\u{202c}") == "Call +44 1326 317575"
  expect tidy("Steer \u{202e}072") == "Steer 072"
}

// The two joiners are part of how Persian words, and some emoji, are spelled.
fn can_be_seen(character: Char) -> Bool {
  character is '\u{200c}' | '\u{200d}'
    or not (unicode.is_default_ignorable(character)
      or unicode.category(character).label is "Cc" | "Zs" | "Zl" | "Zp")
}

test "of every character there is, tidying keeps just those that can be seen" {
  set_time_limit(2m)
  for code in 0..=0x10ffff {
    character = Char.of(u32(code)) else continue
    tidied = tidy("a{character}b")
    if can_be_seen(character) {
      expect tidied == "a{character}b" or ("‘’“”–—".contains("{character}") and tidied.size == 3)
    } else {
      expect tidied == "ab" or tidied == "a b"
    }
  }
}
