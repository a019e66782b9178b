import test_tabs { css }
import server/scenarios { becomes_true }
import ./main { play }
import ./team { Team, busy_day, busy_day_text }

with scenarios, test_tabs

test "a new desk has nothing to send" {
  play(() => {
    tab = Team().cora.open_tab("/")
    expect tab.has_text(css("main"), "No open questions.")
      and tab.has_text(css("main"), "Nothing to send yet.")
    expect tab.texts(css(".tally span")) == ["0 of 160 characters", "160 spare"]
  })
}

test "the desk shows the message, its length, and where each question stands" {
  play(() => {
    tab = busy_day().ann.open_tab("/")
    expect tab.texts(css(".message-text")) == [busy_day_text]
    expect tab.texts(css(".tally span")) == ["32 of 40 characters", "8 spare"]
    expect tab.attribute(css(".gauge"), "viewBox") == "0 0 40 1"
    expect tab.attribute(css(".fill-critical"), "width") == "17"
    expect tab.attribute(css(".fill-urgent"), "x") == "20"
    expect tab.attribute(css(".fill-urgent"), "width") == "12"

    expect tab.texts(css(".group h2"))
      == ["Needs an answer 1", "In the message 2", "Still waiting 1"]
    expect tab.texts(css(".question .label")) == ["FUEL", "RIG", "WX", "CAT"]
    expect tab.texts(css(".standing")) == ["Answer →", "Full", "Terse", "No room"]
    expect tab.count(css(".alert")) == 0
  })
}

test "the desk warns of critical questions that the message doesn't answer" {
  play(() => {
    team = busy_day()
    tab = team.cora.open_tab("/")
    (leak, _) = (team.ask("LEAK", :critical), team.ask("ARM", :critical))
    team.answer(leak, "x".repeat(35), "x".repeat(35))
    expect becomes_true(15s, () => tab.texts(css("#left-out .standing")) == ["Too long", "No room"])
    expect tab.is_visible("Critical, and not in this message: LEAK and ARM.")
    expect tab.texts(css(".message-text")) == [busy_day_text]
  })
}
