expect tidy("  Reef\r\n\tnow.  ") == "Reef now."
expect tidy("Don’t “wait” – go") == `Don't "wait" - go`
expect tidy("270° to Açores") == "270° to Açores"
expect is_ascii("270 deg") and not is_ascii("270°")

test "tidying twice changes nothing more" (text: Text) { expect tidy(tidy(text)) == tidy(text) }

fn problem(full: Str, terse: Str) -> Text {
  _ = Typed { full, terse }.wording() catch e { return e.message }
  "none"
}

test "each mistake in an answer is explained" {
  expect problem("Reef", "Reef") == "none"
  expect problem("Reef now", each("", " \n", "\u{a0}")) == "Write the terse answer too."
  expect problem("Reef | WX: calm", "Reef").starts_with("Leave out |")
  expect problem("x".repeat(2_001), "x") == "Keep it to 2,000 characters."
  expect problem("Go          on", "Reef now").starts_with("The terse answer can't be longer")
}
