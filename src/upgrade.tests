// This build starts on the data that four earlier releases saved. Each .store file is one release's
// data/state.1, from a scene, less its trailing zeros.
//
// first_release.store counted every character as one. At an allowance of 24, Cora holds a copy of
// RIG (1) and WX (2), and reworded WX after copying it. FUEL (3) is waiting, with the terse "[ab]"
// and the full "abcde".
//
// second_release.store had no last days. At an allowance of 32, RIG (1) went on March 1. On
// March 2, a copy of WX (2) was discarded, WX was revised and copied again, and FUEL (3) came in.
//
// third_release.store put no ending on a message. At an allowance of 50, Cora holds a copy of
// RIG (1) and WX (2), which left out FUEL (3).
//
// hidden_characters.store, from df473ae, kept characters that can't be seen. MED (1) and WX (2)
// went on March 1. MED's full answer ends in U+200B, and WX's both have U+FE0F.
//
// The page also has to open what an earlier one left on a device. unsaved_answer.json is the draft
// that 7cbb69e stored when Ann changed question 1's terse answer from "Yes" to "Yes, 2".
import calls { Edit }
import test_tabs { css }
import server/scenarios { kill, move_clock, start, write_file }
import ./account { signed_in }
import ./answers
import ./logbook
import ./main { play }
import ./passage { Details }
import ./questions
import ./sending
import ./team { Team, march }

with scenarios, test_tabs

const first_store: [u8] = embed "first_release.store"
const second_store: [u8] = embed "second_release.store"
const third_store: [u8] = embed "third_release.store"
const hidden_store: [u8] = embed "hidden_characters.store"
const unsaved_answer: Str = embed "unsaved_answer.json"
const held_text: Text = "RIG: Reef | WX: Gale Tue"

fn upgraded_team(saved_store: [u8] = first_store) -> Team {
  kill()
  write_file("old/state.0", "\n" + "-".repeat(62) + "\n")
  write_file("old/state.1", saved_store)

  // Each scene gives its calls the same keys, which the store remembers for a day.
  move_clock(72h)
  start(["DATA=old", "DATA_THERE=1"])
  Team { cora: signed_in("cora"), ann: signed_in("ann") }
}

test "a copy that was held before the upgrade keeps its text, and can be marked sent" {
  play(() => {
    team = upgraded_team()
    tab = team.cora.open_tab("/")
    expect tab.texts(css(".tally span")) == ["25 of 24 characters", "1 over"]
    tab.click("Sent today")
    tab.click("Yes, it's sent")
    expect team.ann.send(Server.logbook.list()).map(it => it.message.text) == [held_text]
    expect team.statuses() == [:sent, :sent, :waiting]
  })
}

test "only a rewording since the upgrade calls for a recheck, or shows in the log" {
  play(() => {
    team = upgraded_team()
    team.reword(1, "Reef or heave to?")
    expect team.ann.send(Server.questions.list()).map(it => it.needs_recheck)
      == [true, false, false]
    team.cora.send(Server.sending.mark_sent(team.held_id(), team.outlook().today))
    expect team.ann.send(Server.logbook.list()).map(it => it.reworded) == [[1]]
  })
}

test "a copy from before the upgrade can be marked sent once it's discarded" {
  play(() => {
    team = upgraded_team()
    id = team.held_id()
    team.cora.send(Server.sending.discard(id))
    team.cora.send(Server.sending.mark_sent(id, team.outlook().today))
    expect team.outlook().sent_today?.text == held_text
  })
}

test "a held copy that's over the allowance only stops that from being lowered" {
  play(() => {
    team = upgraded_team()
    was = team.cora.send(Server.passage.details())
    _ = team.cora.send(Server.passage.update(Edit.of(was, Details { ..was, boat: "Petrel" })))
    expect team.set_allowance(23) fails e and e.message.starts_with("A message of 25 characters")
    team.set_allowance(30)
    expect team.set_allowance(24) fails e and e.message.starts_with("A message of 25 characters")
  })
}

// In full, FUEL takes the last 15 of 40. Its terse wording would take 16.
test "an old answer whose terse wording is now the longer goes wherever its full one fits" {
  play(() => {
    team = upgraded_team()
    team.set_allowance(40)
    expect team.outlook().draft.text == "{held_text} | FUEL: abcde"
    team.set_allowance(39)
    expect team.outlook().draft.text == "{held_text} | +1 more"
  })
}

test "such an answer can be given a last day as it is, but new words have to mend it" {
  play(() => {
    team = upgraded_team()
    team.set_last_day(3, march(9))
    expect team.ann.send(Server.questions.one(3)).revision == 1
    expect team.answer(3, "[ab]", "abcdz") fails e and e.message.starts_with("The terse answer")
  })
}

test "data from before last days has none, and its draft, copies and log are as they were" {
  play(() => {
    team = upgraded_team(second_store)
    expect team.ann.send(Server.questions.list()).map(it => it.last_day) == [none, none, none]
    expect team.outlook().draft.text == "WX: Gale Wed | FUEL: Motor 2h"
    tab = team.cora.open_tab("/log")
    expect tab.texts(css(".message-text")) == ["WX: Gale Tue", "RIG: Reef at once"]
    expect tab.texts(css("li .badge")) == ["Full"] and tab.count(css(".alert")) == 0

    tab.click("Desk")
    expect tab.count(css(".alert.danger")) == 0
    tab.click("Sent today")
    tab.click("Yes, it's sent")
    expect tab.texts(css(".message-text")) == ["WX: Gale Wed", "FUEL: Motor 2h"]
    tab.click("Log")
    expect tab.texts(css("li .badge")) == ["Full", "Full"]
  })
}

test "a copy from before endings gets none, whether it's held, discarded or logged" {
  play(() => {
    (team, copied) = (upgraded_team(third_store), "RIG: Reef now | WX: Gale Tue")
    expect team.outlook().draft.text == "{copied} | +1 more"
    tab = team.cora.open_tab("/")
    tab.click("Copy again")
    expect tab.copied() == copied and tab.texts(css(".message-text")) == [copied]
    if each(false, true) {
      tab.click("Discard copy")
      tab.click("Discard")
      tab.click("Log")
    }

    tab.click("Sent today")
    tab.click("Yes, it's sent")
    tab.visit("/log")
    expect tab.texts(css(".message-text")) == [copied] and tab.count(css(".fill-ending")) == 0
    expect team.statuses() == [:sent, :sent, :waiting]
  })
}

test "a last day doesn't send an answer again, or clear its recheck, for a character that's hidden" {
  play(() => {
    team = upgraded_team(hidden_store)
    team.reword(1, "Can I take ibuprofen with warfarin?")
    tab = team.ann.open_tab("/")
    for number in 1..=2 {
      tab.visit("/questions/{number}")
      tab.type("Last day", "2027-03-11")
      forecast = tab.texts(css(".forecast"))
      tab.click("Save answer")
      expect tab.is_visible("Answer saved") and tab.count(css(".revisions li")) == 1
      expect forecast == ["This has been sent. A new last day won't send it again."]
    }

    listed = team.ann.send(Server.questions.list())
    expect listed.all(it => it.last_day == march(11) and it.status is :sent)
    expect listed.map(it => it.needs_recheck) == [true, false] and team.outlook().draft.text == ""
    expect [1, 2].map(number => team.ann.send(Server.answers.history(number))[0].wording.full)
      == ["Yes 400mg\u{200b}", "\u{26a0}\u{fe0f} Gale Tue"]

    team.answer(1, "No", "No")
    expect not team.ann.send(Server.questions.one(1)).needs_recheck
    expect team.outlook().draft.text == "MED UPD: No"
  })
}

test "nor is it an update if it's revised, and then put back to the words that went" {
  play(() => {
    team = upgraded_team(hidden_store)
    team.answer(1, "No", "No")
    team.answer(1, "Yes", "Yes 400mg")
    expect team.outlook().draft.text == "MED: Yes 400mg"
  })
}

test "an answer that an earlier page left unsaved comes back, with both of its stops" {
  play(() => {
    team = Team()
    team.answer(team.ask("MED"), "Yes", "Only off warfarin")
    team.reword(1, "With warfarin?")
    tab = team.ann.open_tab("/")
    tab.store(:unsent, "stet-draft/d6513c1f-78b8-4b9c-8e4b-24c687edeeb8", unsaved_answer)
    tab.visit("/questions/1")
    expect tab.value("Terse answer") == "Yes, 2" and tab.value("Full answer") == "Only off warfarin"
    for refusal in ["has changed since you opened it", "reworded while you were typing"] {
      tab.click("Save answer")
      expect tab.has_text(css("form.card"), refusal) and tab.count(css(".revisions li")) == 1
    }

    tab.click("Save answer")
    expect tab.texts(css(".revisions dd"))[..2] == ["Only off warfarin", "Yes, 2"]
  })
}

test "a discarded copy's labels are still sent under the name that an earlier page reads" {
  play(() => {
    team = Team()
    team.answer(team.ask("WX"), "Gale", "Gale", until: march(1))
    team.cora.send(Server.sending.discard(team.copy_draft()))
    move_clock(24h)
    expect team.cora.post_call(Server.logbook.discarded()).contains(`"stale_labels":["WX"]`)
  })
}
