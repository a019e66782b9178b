import tasks
import test_tabs { BrowserTab, css }
import server/scenarios
import ./main { play }
import ./team { Team, busy_day }
import ./sending
import ./questions

with scenarios

test "each revision is kept with its author, and saving no change adds none" {
  play(() => {
    team = Team()
    rig = team.ask("RIG")
    expect team.statuses() == [:unanswered]
    team.answer(rig, "Reef", "Reef now")
    team.answer(rig, " Reef", "Reef\nnow")
    change =
      Edit.of(Typed { full: "Reef now", terse: "Reef" }, Typed { full: "Tack now", terse: "Tack" })
    _ = team.cora.send(Server.answers.save(rig, Seen.of(0), change))

    kept = team.ann.send(Server.answers.history(rig))
    expect kept.map(it => "{it.revision} {it.author} {it.wording.terse}")
      == ["2 cora Tack", "1 ann Reef"]
    expect team.statuses() == [:waiting]
  })
}

// The parameter is only there so that each of its values is run in another order of the tasks.
test "of two people who answer at once, one is refused, and nothing is overwritten" (_order: u32) {
  set_time_limit(5m)
  play(() => {
    team = Team()
    rig = team.ask("RIG")
    people = [copy team.ann, copy team.cora]
    simulate(only: [], () => {
      replies = tasks.map_index(2, i => {
        people[i].post_call(
          Server.answers.save(
            rig,
            Seen.of(0),
            Edit.of(Typed {}, Typed { full: "Plan {i}", terse: "{i}" }),
          )
        )
      })

      expect replies.count(reply => reply.status() == 200) == 1
    })

    expect team.ann.send(Server.answers.history(rig)).size == 1
  })
}

test "a question that doesn't exist can't be answered" {
  play(() => {
    change = Edit.of(Typed {}, Typed { full: "Yes", terse: "Y" })
    expect Team().ann.send(Server.answers.save(7, Seen.of(0), change)) fails e
      and e.message == "There's no such question."
  })
}

test "an adviser sees each length as they type, and is told of a mistake" with test_tabs {
  play(() => {
    team = Team()
    _ = team.ask("RIG")
    tab = team.ann.open_tab("/")
    tab.click("What about RIG?")
    tab.type("Full answer", " Steer  270° ")
    tab.type("Terse answer", "Steer due west")
    expect tab.texts(css(".count")) == ["10 characters", "14 characters"]
    expect tab.has_text(css("form"), "This has an accent, a symbol or an emoji.")
    tab.click("Save answer")
    expect tab.is_visible("The terse answer can't be longer than the full one.")

    tab.type("Terse answer", "Go W")
    tab.click("Save answer")
    expect tab.texts(css(".revisions dd")) == ["Steer 270°", "Go W"]
    expect tab.is_visible("Waiting to go")
  })
}

fn forecast_for(tab: BrowserTab, terse_length: Int, full_length: Int) -> Text {
  tab.type("Terse answer", "x".repeat(terse_length))
  tab.type("Full answer", "x".repeat(full_length))
  tab.texts(css(".forecast")).join("")
}

// "RIG: Reef | WX: Gale Tue | FUEL: " takes 35 of the 44 characters.
test "an adviser is told, to the character, whether their answer would fit" with test_tabs {
  play(() => {
    tab = busy_day().ann.open_tab("/questions/4")
    expect forecast_for(tab, 0, 5) == ""
    expect forecast_for(tab, 9, 9) == "There's room for the full answer."
    expect forecast_for(tab, 9, 10) == "There's room for the terse answer."
    expect forecast_for(tab, each(10, 38), 50) == "There's no room in the next message."
    expect forecast_for(tab, 41, 50) == "Too long for any message. Trim the terse answer by 3."

    tab.visit("/questions/3")
    expect forecast_for(tab, 25, 25)
      == "There's room for the full answer. It would push out 1 other answer."
  })
}

test "an adviser is told when an answer is already on its way, or has gone" with test_tabs {
  play(() => {
    team = busy_day()
    id = team.copy_draft()
    expect team.ann.open_tab("/questions/3").has_text(css(".forecast"), "in the copied message")
    team.cora.send(Server.sending.mark_sent(id, none))
    tab = team.ann.open_tab("/questions/3")
    expect tab.has_text(css(".forecast"), "This has been sent.") and tab.is_visible("Sent Mar 1")

    // "RIG UPD: " takes 9.
    expect forecast_for(tab, 36, 36) == "Too long for any message. Trim the terse answer by 1."
  })
}

test "while a copy is held, an answer is measured against the message after it" with test_tabs {
  play(() => {
    team = busy_day()
    _ = team.copy_draft()
    tab = team.ann.open_tab("/questions/4")
    expect forecast_for(tab, 18, 18) == "There's room for the full answer."
    tab.visit("/questions/3")
    expect forecast_for(tab, 36, 36) == "Too long for any message. Trim the terse answer by 1."
  })
}

// Tomorrow, "RIG UPD: Tack | FUEL: " takes 23 of the 44 characters.
test "an adviser is allowed no room that another answer's UPD will need" with test_tabs {
  play(() => {
    team = busy_day()
    _ = team.copy_draft()
    team.answer(3, "Tack", "Tack")
    tab = team.ann.open_tab("/questions/4")
    expect forecast_for(tab, 22, 22) == "There's no room in the next message."
    expect forecast_for(tab, 21, 21).starts_with("There's room for the full answer.")
  })
}

test "an adviser isn't told that a sent answer will go, or that it won't have" with test_tabs {
  play(() => {
    team = busy_day()
    id = team.copy_draft()
    team.cora.send(Server.questions.set_aside(2, true))
    team.cora.send(Server.sending.mark_sent(id, none))
    tab = team.ann.open_tab("/questions/{each(2, 3)}")
    tab.type("Terse answer", tab.value("Terse answer") + each(" ", ""))
    expect tab.has_text(css(".forecast"), "This has been sent.")
  })
}
