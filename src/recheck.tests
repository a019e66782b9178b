// An answer may be wrong for a question whose words have changed since, so it needs a recheck.
import calls { Seen }
import test_tabs { BrowserTab, css }
import server/scenarios { becomes_true }
import ./answers { Versions }
import ./logbook
import ./main { play }
import ./sending
import ./team { Team }
import ./questions

with scenarios, test_tabs

pub const recheck_title: Text = "Question changed since this answer"
pub const with_warfarin: Text = "Can I take ibuprofen with warfarin?"

// MED is question 1.
pub fn ask_about_ibuprofen() -> Team {
  team = Team()
  number = team.cora.send(Server.questions.add("Can I take ibuprofen?", :routine, "MED"))
  team.answer(number, "Yes 400mg", "Yes 400mg")
  team
}

// The question's page and the desk have to agree.
pub fn needs_recheck(tab: BrowserTab) -> Bool {
  tab.visit("/questions/1")
  is_on_its_page = tab.is_visible(recheck_title)
  tab.visit("/")
  expect tab.count(css(".question"), showing: recheck_title) == if is_on_its_page { 1 } else { 0 }
  is_on_its_page
}

test "an answer to a reworded question needs a recheck until it's revised, and goes meanwhile" {
  play(() => {
    team = ask_about_ibuprofen()
    tab = team.ann.open_tab("/")
    team.set_urgency(1, :urgent)
    expect not needs_recheck(tab)

    team.reword(1, with_warfarin)
    expect needs_recheck(tab)
    expect tab.texts(css(".panel .alert")) == ["{recheck_title}: MED."]
    expect tab.texts(css(".message-text")) == ["MED: Yes 400mg"]

    team.answer(1, "Yes 400mg", "Yes 400mg")
    expect needs_recheck(tab)
    team.answer(1, "No", "No")
    expect not needs_recheck(tab) and tab.count(css(".alert")) == 0
    expect tab.texts(css(".message-text")) == ["MED: No"]
  })
}

test "a question that's reworded once its answer has gone is back on the desk, and in the log" {
  play(() => {
    team = ask_about_ibuprofen()
    team.send_message()
    tab = team.ann.open_tab("/log")
    expect tab.texts(css("li .badge")) == ["Full"]

    team.reword(1, with_warfarin)
    expect needs_recheck(tab) and tab.texts(css(".question .label")) == ["MED"]
    expect tab.texts(css(".standing")) == ["Sent"]
    expect tab.count(css(".empty")) == 0 and tab.count(css(".alert")) == 0
    tab.click("Log")
    expect tab.texts(css("li .badge")) == ["Question changed since this was copied", "Full"]
  })
}

test "a recheck outlasts changing the words back, sending again and setting aside" {
  play(() => {
    team = ask_about_ibuprofen()
    team.send_message()
    team.reword(1, with_warfarin)
    team.reword(1, "Can I take ibuprofen?")
    team.cora.send(Server.answers.send_again(1, Seen.of(1)))
    tab = team.ann.open_tab("/")
    expect needs_recheck(tab)
    team.cora.send(Server.questions.set_aside(1, true))
    expect needs_recheck(tab) and tab.texts(css(".standing")) == ["Set aside"]
    expect team.ann.send(Server.logbook.list()).map(it => it.reworded) == [[1]]
  })
}

test "the panel names an answer to recheck in the held copy or the draft, and no other" {
  play(() => {
    team = ask_about_ibuprofen()
    _ = team.copy_draft()
    team.answer(team.ask("WX"), "Gale", "Gale")
    team.answer(team.ask("LONG"), "x".repeat(160), "x".repeat(160))
    for number in 1..=3 { team.reword(number, "And now?") }
    team.cora.send(Server.questions.set_aside(1, true))
    tab = team.cora.open_tab("/")
    expect tab.is_visible("{recheck_title}: MED and WX.")
    expect tab.count(css(".question"), showing: recheck_title) == 3
  })
}

test "the log goes by when a message was copied, and not by when it was marked sent" {
  play(() => {
    team = ask_about_ibuprofen()
    team.answer(team.ask("WX"), "Gale", "Gale")
    team.reword(2, "Any gales?")
    id = team.copy_draft()
    if each(true, false) { team.cora.send(Server.sending.discard(id)) }
    team.reword(1, with_warfarin)
    team.cora.send(Server.sending.mark_sent(id, none))
    expect team.ann.send(Server.logbook.list()).map(it => it.reworded) == [[1]]
  })
}

test "an answer stands only for the words that were shown, and isn't sent again" {
  play(() => {
    team = ask_about_ibuprofen()
    team.send_message()
    team.reword(1, with_warfarin)
    behind = team.ann.open_tab("/questions/1")

    // The new words reach either the server or the page just ahead of the press.
    newest = "Can I take ibuprofen with warfarin and rum?"
    refusal = if each(true, false) {
      behind.set_network(:late_request(2s))
      behind.click("Answer still stands")
      team.reword(1, newest)
      "The question or its answer has just changed."
    } else {
      team.reword(1, newest)
      expect becomes_true(15s, () => behind.is_visible(newest))
      behind.click("Answer still stands")
      "That wasn't saved, because this has changed"
    }

    expect becomes_true(10s, () => behind.has_text(css("body"), refusal))
    behind.close()
    tab = team.ann.open_tab("/")
    expect needs_recheck(tab)

    tab.click(newest)
    tab.click("Answer still stands")
    expect not needs_recheck(tab) and tab.has_text(css("main"), "No open questions.")
    expect team.statuses() == [:sent] and team.ann.send(Server.answers.history(1)).size == 1
    expect team.outlook().draft.text == ""
    tab.click("Log")
    expect tab.is_visible("Question changed since this was copied")
  })
}

test "nor does it stand for an answer that wasn't shown, or for a later rewording" {
  play(() => {
    team = ask_about_ibuprofen()
    team.answer(1, "No", "No")
    team.reword(1, with_warfarin)
    first = Server.answers.confirm(1, Seen.of(Versions { rewordings: 1, revision: 1 }))
    expect team.ann.send(first) fails e and e.code == "changed_elsewhere"
    team.ann.send(Server.answers.confirm(1, Seen.of(Versions { rewordings: 1, revision: 2 })))
    tab = team.cora.open_tab("/")
    expect not needs_recheck(tab)
    team.reword(1, "Can I take ibuprofen?")
    expect needs_recheck(tab)
  })
}

test "retyping the same words leaves the recheck, and one changed letter clears it" {
  play(() => {
    team = Team()
    team.answer(team.ask("RIG"), "Don't reef", "Don't reef - wait")
    team.send_message()
    team.reword(1, "Reef or heave to?")
    tab = team.ann.open_tab("/questions/1")
    tab.type("Full answer", " Don’t  reef – wait ")
    tab.type("Terse answer", "Don’t   reef ")
    tab.click("Save answer")
    expect tab.is_visible("Answer saved") and tab.count(css(".revisions li")) == 1
    expect team.statuses() == [:sent]
      and tab.is_visible(recheck_title)
      and team.outlook().draft.text == ""

    tab.type("Terse answer", "don't reef")
    tab.click("Save answer")
    expect tab.count(css(".revisions li")) == 2 and not needs_recheck(tab)
    expect team.outlook().draft.text == "RIG UPD: Don't reef - wait"
  })
}
