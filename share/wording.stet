// An answer as it's saved, in its two lengths.

pub type AnswerText = Text where not it.is_blank() and it.char_count() <= 2_000 and not it.has('|')

// In an answer that was saved when every character counted as one, the terse wording may be the
// longer.
pub data Wording { full: AnswerText, terse: AnswerText }
