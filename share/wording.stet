// An answer, in its two lengths.
import calls
import time
import unicode
import ./sms

pub type AnswerText = Text where not it.is_blank() and it.char_count() <= 2_000 and not it.has('|')

// In an answer that was saved when every character counted as one, the terse wording may be the
// longer.
pub data Wording { full: AnswerText, terse: AnswerText }

// What's in the answer form. It's all blank for a question that has no answer yet. `basis` is only
// for the page, and is here so that the device can't keep the typing without it.
pub data Typed {
  full: Text = "",
  terse: Text = "",
  last_day: time.Date? = none,
  basis: Basis? = none,
}

// The question's rewordings, and its saved answer, that some typing was written for. They're noted
// as it begins, and move on only when its author is told of a change. No other typing has its `id`.
pub data Basis { id: Text, rewordings: Int, full: Text, terse: Text, last_day: time.Date? }

pub fn Basis.new(id: Text, rewordings: Int, saved: Typed) -> Basis {
  Basis { id, rewordings, full: saved.full, terse: saved.terse, last_day: saved.last_day }
}

pub fn Basis.answer(self) -> Typed { Typed { full: @full, terse: @terse, last_day: @last_day } }

pub fn Wording.typed(self, last_day: time.Date?) -> Typed {
  Typed { full: @full, terse: @terse, last_day }
}

pub fn Typed.tidied(self) -> Typed {
  Typed { full: tidy(@full), terse: tidy(@terse), last_day: @last_day }
}

// Whether this has the saved answer's words, whatever its last day. Those may not be tidy, if an
// earlier release saved them.
pub fn Typed.repeats(self, saved: Wording?) -> Bool {
  saved is some(kept) and tidy(kept.terse) == tidy(@terse) and tidy(kept.full) == tidy(@full)
}

// Words that are left as they were aren't judged again, so an old answer can be given a last day.
pub fn Typed.wording_over(self, saved: Wording?) -> Wording {
  claim if @repeats(saved) {
    succeeds and result == saved
  } else if succeeds {
    result.typed(@last_day) == @tidied() and not result.typed(none).repeats(saved)
  }

  claim if succeeds and result != saved { sms.length(result.terse) <= sms.length(result.full) }

  if saved is some(kept) and @repeats(kept) { kept } else { @wording() }
}

// Tidies what was typed, or fails with what the adviser has to change.
pub fn Typed.wording(self) -> Wording {
  // An answer that's too long is refused, and never trimmed to fit.
  claim if succeeds { result.full == tidy(@full) and result.terse == tidy(@terse) }
  claim if succeeds { sms.length(result.terse) <= sms.length(result.full) }

  (full, terse) = (answer_text(@full, "full"), answer_text(@terse, "terse"))
  if sms.length(terse) > sms.length(full) {
    fail calls.invalid("The terse answer can't be longer than the full one.", field: "terse")
  }

  Wording { full, terse }
}

fn answer_text(typed: Str, field: Literal) -> AnswerText {
  text = tidy(typed)
  if text.is_blank() {
    fail calls.invalid("Write the {field} answer too.", field: field)
  }

  if text.has('|') {
    fail calls.invalid("Leave out |, which separates the answers in a message.", field: field)
  }

  AnswerText.of(text) else fail calls.invalid("Keep it to 2,000 characters.", field: field)
}

// Puts text on one line with single spaces, so that none of the allowance is wasted.
pub fn tidy(typed: Str) -> Text {
  // So tidying twice changes nothing more.
  claim is_tidy(utf8_chars(result))
  claim if is_tidy(utf8_chars(typed)) { result == typed }

  var tidied = "", is_after_space = false
  for character in typed.chars {
    invariant tidied.size + Int(is_after_space) + _rest.size <= typed.size
    invariant is_tidy(utf8_chars(tidied))
    invariant if is_tidy(utf8_chars(typed)) {
      gap: [Int] = if is_after_space { [' '] } else { [] }
      utf8_chars(tidied) + gap + utf8_chars(_rest) == utf8_chars(typed)
    }

    if is_hidden(character) { continue }
    if character.is_space() or Int(character) is 0..=31 | 127..=159 {
      is_after_space = true
      continue
    }

    proof utf8_push(tidied, ' ')
    if is_after_space and not tidied.is_empty() { tidied.push(' ') }
    proof utf8_push(tidied, Int(plain(character)))
    prove is_kept(Int(plain(character)))
    tidied.push_char(plain(character))
    is_after_space = false
  }

  proof unicode.utf8_round_trips_text(typed)
  proof unicode.utf8_round_trips_text(tidied)
  tidied
}

// Each space is between two characters that tidying keeps as they are.
spec fn is_tidy(codes: [Int]) -> Bool {
  every at, code in codes {
    is_kept(code) or (code == ' ' and 0 < at < codes.size - 1 and is_kept(codes[at + 1]))
  }
}

spec fn is_kept(code: Int) -> Bool {
  any character: Char {
    Int(character) == code
      and not is_hidden(character)
      and not (character.is_space() or code is 0..=31 | 127..=159)
      and plain(character) == character
  }
}

// These come with pasted text, and a direction mark would show the desk 270 where the boat
// gets 072. The two joiners stay, since some words are spelled with them.
fn is_hidden(character: Char) -> Bool {
  unicode.is_default_ignorable(character) and character is not '\u{200c}' | '\u{200d}'
}

// Phones put these in unasked, and one of them can make a satellite text cost double.
table plain(character: Char) -> Char {
  '‘' or '’' => '\''
  '“' or '”' => '"'
  '–' or '—' => '-'
  else       => character
}

pub fn is_ascii(text: Str) -> Bool { text.size == text.char_count() }
