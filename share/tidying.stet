// What saving does to an answer's text.
import unicode

// Puts text on one line with single spaces, so that none of the allowance is wasted.
pub fn tidy(typed: Str) -> Text {
  // So tidying twice changes nothing more.
  claim is_tidy(utf8_chars(result))
  claim if is_tidy(utf8_chars(typed)) { result == typed }

  var tidied = "", is_after_space = false
  for character in typed.chars {
    invariant tidied.size + Int(is_after_space) + _rest.size <= typed.size
    invariant is_tidy(utf8_chars(tidied))
    invariant if is_tidy(utf8_chars(typed)) {
      gap: [Int] = if is_after_space { [' '] } else { [] }
      utf8_chars(tidied) + gap + utf8_chars(_rest) == utf8_chars(typed)
    }

    if is_hidden(character) { continue }
    if character.is_space() or Int(character) is 0..=31 | 127..=159 {
      is_after_space = true
      continue
    }

    proof utf8_push(tidied, ' ')
    if is_after_space and not tidied.is_empty() { tidied.push(' ') }
    proof utf8_push(tidied, Int(plain(character)))
    prove is_kept(Int(plain(character)))
    tidied.push_char(plain(character))
    is_after_space = false
  }

  proof unicode.utf8_round_trips_text(typed)
  proof unicode.utf8_round_trips_text(tidied)
  tidied
}

// Each space is between two characters that tidying keeps as they are.
spec fn is_tidy(codes: [Int]) -> Bool {
  every at, code in codes {
    is_kept(code) or (code == ' ' and 0 < at < codes.size - 1 and is_kept(codes[at + 1]))
  }
}

spec fn is_kept(code: Int) -> Bool {
  any character: Char {
    Int(character) == code
      and not is_hidden(character)
      and not (character.is_space() or code is 0..=31 | 127..=159)
      and plain(character) == character
  }
}

// These come with pasted text, and a direction mark would show the desk 270 where the boat
// gets 072. The two joiners stay, since some words are spelled with them.
fn is_hidden(character: Char) -> Bool {
  unicode.is_default_ignorable(character) and character is not '\u{200c}' | '\u{200d}'
}

// Phones put these in unasked, and one of them can make a satellite text cost double.
table plain(character: Char) -> Char {
  '‘' or '’' => '\''
  '“' or '”' => '"'
  '–' or '—' => '-'
  else       => character
}
