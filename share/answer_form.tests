test "the longest answer is kept whole" {
  longest = "é".repeat(1_999) + "!"
  expect Typed { full: " {longest} ", terse: longest }.wording()
    == Wording { full: longest, terse: longest }
}

fn problem(full: Str, terse: Str) -> Text {
  _ = Typed { full, terse }.wording() catch e { return e.message }
  "none"
}

test "each mistake in an answer is explained" {
  expect problem("Reef", "Reef") == "none"
  expect problem("Reef now", each("", " \n", "\u{a0}")) == "Write the terse answer too."
  expect problem("Reef | WX: calm", "Reef").starts_with("Leave out |")
  expect problem("x".repeat(2_001), "x") == "Keep it to 2,000 characters."
  expect problem("Go          on", "Reef now").starts_with("The terse answer can't be longer")
}

test "a wording of which nothing can be seen is blank" {
  expect problem("Reef now", each("\u{200e}", "\u{ad}", "\u{7f}")) == "Write the terse answer too."
}
