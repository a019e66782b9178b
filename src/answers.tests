import tasks
import test_tabs { BrowserTab, css }
import server/scenarios { TestClient, becomes_true, wait }
import ./main { play }
import ./people { invited }
import ./team { Team, answer_as, busy_day, march, reload_or_come_back, set_last_day_as }
import ./sending
import ./questions

with scenarios

test "each revision is kept with its author, and saving no change adds none" {
  play(() => {
    team = Team()
    rig = team.ask("RIG")
    expect team.statuses() == [:unanswered]
    team.answer(rig, "Reef", "Reef now")
    team.answer(rig, " Reef", "Reef\nnow")
    change =
      Edit.of(Typed { full: "Reef now", terse: "Reef" }, Typed { full: "Tack now", terse: "Tack" })
    _ = team.cora.send(Server.answers.save(rig, Seen.of(0), change))

    kept = team.ann.send(Server.answers.history(rig))
    expect kept.map(it => "{it.revision} {it.author} {it.wording.terse}")
      == ["2 cora Tack", "1 ann Reef"]
    expect team.statuses() == [:waiting]
  })
}

// The parameter is only there so that each of its values is run in another order of the tasks.
test "of two people who answer at once, one is refused, and nothing is overwritten" (_order: u32) {
  set_time_limit(5m)
  play(() => {
    team = Team()
    rig = team.ask("RIG")
    people = [copy team.ann, copy team.cora]
    simulate(only: [], () => {
      replies = tasks.map_index(2, i => {
        people[i].post_call(
          Server.answers.save(
            rig,
            Seen.of(0),
            Edit.of(Typed {}, Typed { full: "Plan {i}", terse: "{i}" }),
          )
        )
      })

      expect replies.count(reply => reply.status() == 200) == 1
    })

    expect team.ann.send(Server.answers.history(rig)).size == 1
  })
}

test "a question that doesn't exist can't be answered" {
  play(() => {
    change = Edit.of(Typed {}, Typed { full: "Yes", terse: "Y" })
    expect Team().ann.send(Server.answers.save(7, Seen.of(0), change)) fails e
      and e.message == "There's no such question."
  })
}

test "an adviser sees each length as they type, and is told of a mistake" with test_tabs {
  play(() => {
    team = Team()
    _ = team.ask("RIG")
    tab = team.ann.open_tab("/")
    tab.click("What about RIG?")
    tab.type("Full answer", " Steer  270° ")
    tab.type("Terse answer", "Steer due west")
    expect tab.texts(css(".count")) == ["10 characters", "14 characters"]
    expect tab.has_text(css("form"), "This has an accent, a symbol or an emoji.")
    tab.click("Save answer")
    expect tab.is_visible("The terse answer can't be longer than the full one.")

    tab.type("Terse answer", "Go W")
    tab.click("Save answer")
    expect tab.texts(css(".revisions dd")) == ["Steer 270°", "Go W"]
    expect tab.is_visible("Waiting to go")
  })
}

test "an adviser is shown a colleague's answer before they can replace it" with test_tabs {
  play(() => {
    team = Team()
    rig = team.ask("RIG")
    tab = team.cora.open_tab("/questions/{rig}")
    tab.type("Full answer", "Tack now")
    tab.type("Terse answer", "Tack")
    team.answer(rig, "Reef", "Reef now")
    tab.click("Save answer")
    expect tab.has_text(css("form"), "This changed to “Reef now” while you were editing")
    expect tab.value("Full answer") == "Tack now"
    expect team.ann.send(Server.answers.history(rig)).size == 1
  })
}

const overtaken: Text =
  "That wasn't saved, because this has changed since you opened it. Please check it and try again."

// Ann has changed MED's terse answer, and hasn't saved it. Returns Bo too.
fn begin_revising() -> (Team, TestClient, BrowserTab) {
  team = Team()
  team.answer(team.ask("MED"), "Yes", "Yes, with food")
  tab = team.ann.open_tab("/questions/1")
  tab.type("Terse answer", "Yes, 2")
  (team, invited("bo").0, tab)
}

fn pointed_out(tab: BrowserTab) -> List<Text> {
  tab.texts(css(".wording", showing: "while you were editing")).map(it => it.cut(' ').0)
}

test "a colleague's other wording stops one save, even after a reload or Back" with test_tabs {
  play(() => {
    (_, bo, tab) = begin_revising()
    answer_as(bo, 1, "Yes", "Only if he is off warfarin")
    reload_or_come_back(tab)
    tab.click("Save answer")
    expect tab.is_visible(overtaken) and pointed_out(tab) == ["Full"]
    expect tab.value("Full answer") == "Only if he is off warfarin"
    expect tab.value("Terse answer") == "Yes, 2" and tab.count(css(".revisions li")) == 2

    tab.click("Save answer")
    expect tab.count(css(".revisions li")) == 3
    expect tab.texts(css(".revisions dd"))[..2] == ["Only if he is off warfarin", "Yes, 2"]
  })
}

test "so does their last day, which the second save keeps" with test_tabs {
  play(() => {
    (team, bo, tab) = begin_revising()
    set_last_day_as(bo, 1, march(4))
    reload_or_come_back(tab)
    tab.click("Save answer")
    expect tab.is_visible(overtaken) and pointed_out(tab) == ["Last"]
    expect tab.count(css(".revisions li")) == 1

    tab.click("Save answer")
    saved = team.ann.send(Server.questions.one(1))
    expect saved.terse_answer == "Yes, 2" and saved.last_day == march(4)
  })
}

test "if they changed both wordings, both are pointed out, and she chooses" with test_tabs {
  play(() => {
    (_, bo, tab) = begin_revising()
    answer_as(bo, 1, "No", "Not with warfarin")
    reload_or_come_back(tab)
    tab.click("Save answer")
    expect pointed_out(tab) == ["Full", "Terse"] and tab.value("Terse answer") == "Yes, 2"

    tab.click("Use theirs")
    expect tab.value("Terse answer") == "No" and tab.count(css(".revisions li")) == 2
  })
}

test "a change that she has typed over is still pointed out after a reload" with test_tabs {
  play(() => {
    (_, bo, tab) = begin_revising()
    answer_as(bo, 1, "Yes", "Not with warfarin")
    expect becomes_true(15s, () => tab.value("Full answer") == "Not with warfarin")
    tab.type("Full answer", "Yes, with food")
    reload_or_come_back(tab)
    tab.click("Save answer")
    expect tab.is_visible(overtaken) and tab.has_text(css("form"), "changed to “Not with warfarin”")

    tab.click("Save answer")
    expect tab.texts(css(".revisions dd"))[..2] == ["Yes, with food", "Yes, 2"]
  })
}

test "she's stopped only once, whether by the page or by the server" with test_tabs {
  play(() => {
    (team, bo, tab) = begin_revising()
    if each(true, false) {
      tab.set_network(:late_request(2s))
      tab.click("Save answer")
      set_last_day_as(bo, 1, march(4))
    } else {
      set_last_day_as(bo, 1, march(4))
      expect becomes_true(15s, () => tab.value("Last day") == "2027-03-04")
      tab.click("Save answer")
    }

    expect becomes_true(15s, () => pointed_out(tab) == ["Last"])
    wait(1s)
    if each(true, false) { tab.reload() }
    tab.click("Save answer")
    expect team.ann.send(Server.questions.one(1)).terse_answer == "Yes, 2"
  })
}

test "a press that's refused for a field doesn't count as telling her" with test_tabs {
  play(() => {
    (_, bo, tab) = begin_revising()
    answer_as(bo, 1, "Yes", "Not with warfarin")
    (label, unfit, fit) = each(("Terse answer", "", "Yes, 2"), ("Last day", "275760-01-01", ""))
    tab.reload()
    tab.type(label, unfit)
    tab.click("Save answer")
    tab.reload()
    tab.type(label, fit)
    tab.click("Save answer")
    expect tab.is_visible(overtaken) and pointed_out(tab) == ["Full"]
  })
}

test "typing that's continued from another tab is stopped too" with test_tabs {
  play(() => {
    team = Team()
    team.answer(team.ask("MED"), "Yes", "Yes, with food")
    (first, second) = (team.cora.open_tab("/questions/1"), team.cora.open_tab("/questions/1"))
    first.type("Terse answer", "Yes, 2")
    if each(true, false) { second.type("Terse answer", "Yes, 3") }
    team.answer(1, "Yes", "Not with warfarin")
    wait(15s)
    second.click("Continue here")
    second.click("Save answer")
    expect pointed_out(second) == ["Full"] and second.value("Terse answer") == "Yes, 2"
  })
}

test "her own save isn't taken for a colleague's, if she reloads before its reply" with test_tabs {
  play(() => {
    (_, _, tab) = begin_revising()
    tab.set_network(:late_reply(20s))
    tab.click("Save answer")
    tab.reload()
    wait(1m)
    expect tab.value("Terse answer") == "Yes, 2"
    tab.type("Terse answer", "Yes, 3")
    tab.click("Save answer")
    expect tab.count(css(".revisions li")) == 3
  })
}

test "if nobody changed anything, the first save after a reload or Back succeeds" with test_tabs {
  play(() => {
    (team, _, tab) = begin_revising()
    reload_or_come_back(tab)
    tab.click("Save answer")
    expect team.ann.send(Server.questions.one(1)).terse_answer == "Yes, 2"
  })
}

fn forecast_for(tab: BrowserTab, terse_length: Int, full_length: Int) -> Text {
  tab.type("Terse answer", "x".repeat(terse_length))
  tab.type("Full answer", "x".repeat(full_length))
  tab.texts(css(".forecast")).join("")
}

// "RIG: Reef | WX: Gale Tue | FUEL: " takes 35 of the 44 characters.
test "an adviser is told, to the character, whether their answer would fit" with test_tabs {
  play(() => {
    tab = busy_day().ann.open_tab("/questions/4")
    expect forecast_for(tab, 0, 5) == ""
    expect forecast_for(tab, 9, 9) == "There's room for the full answer."
    expect forecast_for(tab, 9, 10) == "There's room for the terse answer."
    expect forecast_for(tab, each(10, 38), 50) == "There's no room in the next message."
    expect forecast_for(tab, 41, 50) == "Too long for any message. Trim the terse answer by 3."

    tab.visit("/questions/3")
    expect forecast_for(tab, 25, 25)
      == "There's room for the full answer. It would push out 1 other answer."
  })
}

test "an adviser is told when an answer is already on its way, or has gone" with test_tabs {
  play(() => {
    team = busy_day()
    id = team.copy_draft()
    expect team.ann.open_tab("/questions/3").has_text(css(".forecast"), "in the copied message")
    team.cora.send(Server.sending.mark_sent(id, none))
    tab = team.ann.open_tab("/questions/3")
    expect tab.has_text(css(".forecast"), "This has been sent.") and tab.is_visible("Sent Mar 1")

    // "RIG UPD: " takes 9.
    expect forecast_for(tab, 36, 36) == "Too long for any message. Trim the terse answer by 1."
  })
}

test "while a copy is held, an answer is measured against the message after it" with test_tabs {
  play(() => {
    team = busy_day()
    _ = team.copy_draft()
    tab = team.ann.open_tab("/questions/4")
    expect forecast_for(tab, 18, 18) == "There's room for the full answer."
    tab.visit("/questions/3")
    expect forecast_for(tab, 36, 36) == "Too long for any message. Trim the terse answer by 1."
  })
}

// Tomorrow, "RIG UPD: Tack | FUEL: " takes 23 of the 44 characters.
test "an adviser is allowed no room that another answer's UPD will need" with test_tabs {
  play(() => {
    team = busy_day()
    _ = team.copy_draft()
    team.answer(3, "Tack", "Tack")
    tab = team.ann.open_tab("/questions/4")
    expect forecast_for(tab, 22, 22) == "There's no room in the next message."
    expect forecast_for(tab, 21, 21).starts_with("There's room for the full answer.")
  })
}

test "an adviser isn't told that a sent answer will go, or that it won't have" with test_tabs {
  play(() => {
    team = busy_day()
    id = team.copy_draft()
    team.cora.send(Server.questions.set_aside(2, true))
    team.cora.send(Server.sending.mark_sent(id, none))
    tab = team.ann.open_tab("/questions/{each(2, 3)}")
    tab.type("Terse answer", tab.value("Terse answer") + each(" ", ""))
    expect tab.has_text(css(".forecast"), "This has been sent.")
  })
}
