test "a heading gives its label back, and says UPD only after other words" {
  (label, reef) = (each("7", "UPD", "ABCDEFGHIJ"), Wording { full: "Reef now", terse: "Reef" })
  (earlier, suffix) = each(
    (Wording { ..reef, full: "Reef now\u{200b}" }, ": "),
    (Wording { ..reef, full: "Reef at once" }, " UPD: "),
    (Wording { ..reef, terse: "reef" }, " UPD: "),
  )
  written = heading(label, reef, [earlier])
  entry = Entry { number: 1, revision: 2, heading: written, urgency: :low, wording: reef }
  expect written == label + suffix and entry.label() == label and entry.is_under(label)
}
