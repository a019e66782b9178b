import test_tabs { css }
import server/scenarios { anonymous }
import ./main { play }
import ./team { Team }

with scenarios

test "no two questions share a label, whether it's typed or given" {
  play(() => {
    team = Team()
    for label in ["wx", "Q3"] { _ = team.ask(label) }
    expect team.ask("Wx") fails e and e.message == "Another question is already labeled WX."
    expect team.cora.send(Server.questions.add("Any news?", :low, none)) == 3
    expect team.ann.send(Server.questions.list()).map(it => it.label) == ["WX", "Q3", "Q4"]
  })
}

test "an adviser can't enter a question, and a visitor can't read one" with test_tabs {
  play(() => {
    team = Team()
    expect not team.ann.open_tab("/").is_visible("New question")
    expect team.ann.send(Server.questions.add("Why?", :low, none)) fails e
      and e.message == "Only a coordinator can enter a question."
    expect anonymous().send(Server.questions.list()) fails e and e.kind is :signed_out
  })
}

test "a question is entered once, even after a bad label and a lost reply" with test_tabs {
  play(() => {
    tab = Team().cora.open_tab("/")
    tab.click("New question")
    tab.type("Question", "Is the gale still coming?")
    tab.click(css("input[value=urgent]"))
    tab.type("Label", "the gale")
    tab.click("Add question")
    expect tab.is_visible("Use up to 10 letters or digits, with no spaces.")

    tab.type("Label", "gale")
    tab.set_network(:lost_reply(1))
    tab.click("Add question")
    scenarios.wait(45s)
    expect tab.texts(css(".question .label")) == ["GALE"]
    expect tab.texts(css(".question .urgency")) == ["Urgent"]
  })
}
