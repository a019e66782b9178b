// README.md's example, step by step. If this has to change, so does that.
import test_tabs { css, open_tab }
import server/scenarios
import ./account { sign_in_by_form }
import ./main { play }

const rows: List<(Text, Text, Text, Text, Text)> = [
  ("How is the cat?", "low", "CAT", "The cat is well", "Cat is well"),
  ("Is a gale coming?", "urgent", "WX", "Gale from the west on Tuesday", "Gale Tue"),
  ("Should I reef?", "critical", "RIG", "Reef at once", "Reef"),
]

test "one admin can send a first message" with scenarios, test_tabs {
  play(() => {
    tab = open_tab("/")
    sign_in_by_form(tab, "admin", "a-password")
    tab.click("Passage")
    tab.type("Allowance", "44")
    tab.click("Save")
    tab.click("Desk")
    for (question, urgency, label, _, _) in rows {
      tab.click("New question")
      tab.type("Question", question)
      tab.click(css("input[value={urgency}]"))
      tab.type("Label", label)
      tab.click("Add question")
    }

    for (question, _, _, full, terse) in rows {
      tab.click(question)
      tab.type("Full answer", full)
      tab.type("Terse answer", terse)
      tab.click("Save answer")
      tab.click("Desk")
    }

    text = "RIG: Reef at once | WX: Gale Tue | +1 more"
    expect tab.texts(css(".message-text")) == [text] and tab.is_visible("44 of 44 characters")
    tab.click("Copy message")
    expect tab.copied() == text
    tab.click("Mark sent")
    tab.click("Yes, it's sent")
    expect tab.texts(css(".draft .message-text")) == ["CAT: The cat is well"]
    tab.click("Log")
    expect tab.texts(css(".message-text")) == [text]
  })
}
