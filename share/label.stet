// The sailor never sees the desk, so a label is all that ties an answer to its question.
pub type Label = Text where is_label(it), "Use up to 10 letters or digits, with no spaces."

pub fn is_label(text: Str) -> Bool {
  1 <= text.size <= 10 and text.bytes.all(byte => byte is 'a'..='z' | 'A'..='Z' | '0'..='9')
}
