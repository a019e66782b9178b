// An answer as it's saved, in its two lengths.
import ./tidying { tidy }

pub type AnswerText = Text where not it.is_blank() and it.char_count() <= 2_000 and not it.has('|')

// In an answer that was saved when every character counted as one, the terse wording may be the
// longer.
pub data Wording { full: AnswerText, terse: AnswerText }

pub fn Wording.has_same_words(self, other: Wording) -> Bool { @has_words(other.full, other.terse) }

// Both sides are tidied, since an earlier release may have saved words that aren't tidy.
pub fn Wording.has_words(self, full: Str, terse: Str) -> Bool {
  tidy(@terse) == tidy(terse) and tidy(@full) == tidy(full)
}
