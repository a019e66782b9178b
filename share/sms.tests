expect length("") == 0
expect length(" | ") == 4
expect length(`|[]{}~^\€`) == 18
expect length("270° ⛵") == 6
expect is_ascii("270 deg") and not is_ascii("270°")

// The claims about the allowance all count with `length`, so only this would notice a slip in it.
test "of every character there is, just nine count as two" {
  set_time_limit(2m)
  var doubled = ""
  for code in 0..=0x10ffff {
    character = Char.of(u32(code)) else continue
    if length("{character}") != 1 { doubled.push_char(character) }
  }

  expect doubled == `[\]^{|}~€`
}
