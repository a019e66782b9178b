// An answer, in its two lengths.

pub type AnswerText = Text
  where not it.is_blank() and it.char_count() <= 2_000 and not it.has('|'),
    "Write up to 2,000 characters, with no |, which separates the answers."

pub data Wording { full: AnswerText, terse: AnswerText }
  where terse.char_count() <= full.char_count(), "The terse answer can't be longer than the full one."
