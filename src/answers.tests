import tasks
import test_tabs { css }
import server/scenarios
import ./main { play }
import ./team { Team }

with scenarios

test "each revision is kept with its author, and saving no change adds none" {
  play(() => {
    team = Team()
    rig = team.ask("RIG")
    expect team.statuses() == [:unanswered]
    team.answer(rig, "Reef", "Reef now")
    team.answer(rig, " Reef", "Reef\nnow")
    change =
      Edit.of(Typed { full: "Reef now", terse: "Reef" }, Typed { full: "Tack now", terse: "Tack" })
    _ = team.cora.send(Server.answers.save(rig, Seen.of(0), change))

    kept = team.ann.send(Server.answers.history(rig))
    expect kept.map(it => "{it.revision} {it.author} {it.wording.terse}")
      == ["2 cora Tack", "1 ann Reef"]
    expect team.statuses() == [:waiting]
  })
}

// The parameter is only there so that each of its values is run in another order of the tasks.
test "of two people who answer at once, one is refused, and nothing is overwritten" (_order: u32) {
  set_time_limit(5m)
  play(() => {
    team = Team()
    rig = team.ask("RIG")
    people = [copy team.ann, copy team.cora]
    simulate(only: [], () => {
      replies = tasks.map_index(2, i => {
        people[i].post_call(
          Server.answers.save(
            rig,
            Seen.of(0),
            Edit.of(Typed {}, Typed { full: "Plan {i}", terse: "{i}" }),
          )
        )
      })

      expect replies.count(reply => reply.status() == 200) == 1
    })

    expect team.ann.send(Server.answers.history(rig)).size == 1
  })
}

test "a question that doesn't exist can't be answered" {
  play(() => {
    change = Edit.of(Typed {}, Typed { full: "Yes", terse: "Y" })
    expect Team().ann.send(Server.answers.save(7, Seen.of(0), change)) fails e
      and e.message == "There's no such question."
  })
}

test "an adviser sees each length as they type, and is told of a mistake" with test_tabs {
  play(() => {
    team = Team()
    _ = team.ask("RIG")
    tab = team.ann.open_tab("/")
    tab.click("What about RIG?")
    tab.type("Full answer", " Steer  270° ")
    tab.type("Terse answer", "Steer due west")
    expect tab.texts(css(".count")) == ["10 characters", "14 characters"]
    expect tab.has_text(css("form"), "This has an accent, a symbol or an emoji.")
    tab.click("Save answer")
    expect tab.is_visible("The terse answer can't be longer than the full one.")

    tab.type("Terse answer", "Go W")
    tab.click("Save answer")
    expect tab.texts(css(".revisions dd")) == ["Steer 270°", "Go W"]
    expect tab.is_visible("Waiting to go")
  })
}
