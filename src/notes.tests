import test_tabs { css }
import server/scenarios { becomes_true }
import ./main { play }
import ./team { Team, busy_day, busy_day_text }

test "notes stay with their question, and change nothing about the message"
    with scenarios, test_tabs {
  play(() => {
    team = busy_day()
    tab = team.ann.open_tab("/questions/3")
    expect tab.is_visible("No notes yet.")
    tab.type("Note", "I'll ask the rigger.")
    tab.click("Add note")
    team.cora.send(Server.notes.add(3, "Thanks."))
    team.cora.send(Server.notes.add(1, "The cat is at the vet."))
    expect becomes_true(15s, () => tab.texts(css(".note p")) == ["I'll ask the rigger.", "Thanks."])
    expect tab.texts(css(".note strong")) == ["ann", "cora"]

    tab.click("Desk")
    expect tab.texts(css(".note-count")) == ["2 notes", "1 note"]
    expect tab.texts(css(".message-text")) == [busy_day_text]
    expect team.ann.send(Server.notes.add(9, "Hello?")) fails e and e.kind is :not_found
  })
}

test "a note that's being typed is back after a reload, beside an unsaved answer"
    with scenarios, test_tabs {
  play(() => {
    team = Team()
    tab = team.ann.open_tab("/questions/{team.ask("MED")}")
    labels = each(["Full answer", "Note"], ["Note", "Full answer"])
    for label in labels { tab.type(label, "My {label}") }
    tab.reload()
    for label in labels { expect tab.value(label) == "My {label}" }
  })
}
