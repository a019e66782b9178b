// How much of the allowance a text takes.

// An SMS spells nine characters with an escape, so each of them takes the room of two.
pub fn length(text: Str) -> Int {
  claim text.char_count() <= result
  claim result == text.chars.list().sum(width)

  // The page counts every waiting answer at each key, so this makes no list.
  var total = 0
  for character in text.chars { total += width(character) }
  total
}

table width(character: Char) -> Int {
  '|' or '[' or ']' or '{' or '}' or '~' or '^' or '\\' or '€' => 2
  else => 1
}

// Any other character may take more room on the boat's device than `length` gives it.
pub fn is_ascii(text: Str) -> Bool { text.size == text.char_count() }
