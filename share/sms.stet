// How much of the allowance a text takes.

// An SMS spells nine characters with an escape, so each of them takes the room of two.
pub fn length(text: Str) -> Int {
  claim text.char_count() <= result

  text.chars.list().sum(width)
}

table width(character: Char) -> Int {
  '|' or '[' or ']' or '{' or '}' or '~' or '^' or '\\' or '€' => 2
  else => 1
}
