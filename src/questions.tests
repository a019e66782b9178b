import calls { Seen }
import test_tabs { css }
import server/scenarios { anonymous }
import ./main { play }
import ./team { Team, busy_day, busy_day_text }
import ./answers

with scenarios

test "no two questions share a label, whether it's typed or given" {
  play(() => {
    team = Team()
    for label in ["wx", "Q3"] { _ = team.ask(label) }
    expect team.ask("Wx") fails e and e.message == "Another question is already labeled WX."
    expect team.cora.send(Server.questions.add("Any news?", :low, none)) == 3
    expect team.ann.send(Server.questions.list()).map(it => it.label) == ["WX", "Q3", "Q4"]
  })
}

test "an adviser can't enter a question, and a visitor can't read one" with test_tabs {
  play(() => {
    team = Team()
    expect not team.ann.open_tab("/").is_visible("New question")
    expect team.ann.send(Server.questions.add("Why?", :low, none)) fails e
      and e.message == "Only a coordinator can enter a question."
    expect anonymous().send(Server.questions.list()) fails e and e.kind is :signed_out
  })
}

test "a question is entered once, even after a bad label and a lost reply" with test_tabs {
  play(() => {
    tab = Team().cora.open_tab("/")
    tab.click("New question")
    tab.type("Question", "Is the gale still coming?")
    tab.click(css("input[value=urgent]"))
    tab.type("Label", "the gale")
    tab.click("Add question")
    expect tab.is_visible("Use up to 10 letters or digits, with no spaces.")

    tab.type("Label", "gale")
    tab.set_network(:lost_reply(1))
    tab.click("Add question")
    scenarios.wait(45s)
    expect tab.texts(css(".question .label")) == ["GALE"]
    expect tab.texts(css(".question .urgency")) == ["Urgent"]
  })
}

test "a click beside the form loses nothing that's typed in a question" with test_tabs {
  play(() => {
    team = busy_day()
    (path, opener, saver) = each(
      ("/", "New question", "Add question"),
      ("/questions/4", "Edit question", "Save question"),
    )
    tab = team.cora.open_tab(path)
    tab.click(opener)
    tab.type("Question", "Is 40 litres enough?")
    tab.click(css("input[value=urgent]"))
    tab.point_at(css("dialog"), -50.0, -50.0)
    tab.pointer_down()
    tab.pointer_up()
    tab.click(saver)
    expect team.ann.send(Server.questions.list()).last()?.text == "Is 40 litres enough?"
  })
}

test "raising a question's urgency moves its answer up the message" with test_tabs {
  play(() => {
    team = busy_day()
    team.set_allowance(41)
    tab = team.cora.open_tab("/questions/1")
    tab.click("Edit question")
    tab.click(css("input[value=critical]"))
    tab.type("Label", "pet")
    tab.click("Save question")
    expect tab.texts(css(".urgency")) == ["Critical"]
    expect team.outlook().draft.text == "PET: Cat is well | RIG: Reef | +1 more"
  })
}

test "a label can't change once it has been copied or sent" {
  play(() => {
    team = busy_day()
    if each(true, false) { team.send_message() } else { _ = team.copy_draft() }
    asked = Asked { label: "RIG", text: "What about RIG?", urgency: :critical }
    change = Edit.of(asked, Asked { ..asked, label: "MAST" })
    expect team.cora.send(Server.questions.update(3, change)) fails e
      and e.message.ends_with("its label can't change.")
    expect team.ann.send(Server.questions.update(3, change)) fails e and e.kind is :forbidden
  })
}

test "a question that's set aside gives up its room until it's put back" with test_tabs {
  play(() => {
    team = busy_day()
    expect team.ann.open_tab("/questions/3").count(css(".question-header button")) == 0
    expect team.ann.send(Server.questions.set_aside(3, true)) fails e and e.kind is :forbidden
    tab = team.cora.open_tab("/questions/3")
    tab.click("Set aside")
    expect team.outlook().draft.text == "WX: Gale Tue | CAT: The cat is well"
    tab.click("Put back")
    expect team.outlook().draft.text == busy_day_text
  })
}

test "an answer that was lost at sea can be sent again, and isn't called an update" with test_tabs {
  play(() => {
    team = busy_day()
    again = Server.answers.send_again(3, Seen.of(1))
    expect team.cora.send(again) fails e and e.message == "That answer hasn't been sent yet."
    team.send_message()
    expect team.ann.send(again) fails e and e.kind is :forbidden
    team.set_allowance(41)
    team.cora.open_tab("/questions/3").click("Send again")
    expect team.outlook().draft.text == "RIG: Reef at once | CAT: The cat is well"
    expect team.cora.send(again) fails e and e.code == "changed_elsewhere"
  })
}

test "a question that's set aside too late is still shown as in the copied message" with test_tabs {
  play(() => {
    team = busy_day()
    _ = team.copy_draft()
    team.cora.send(Server.questions.set_aside(3, true))
    expect team.cora.open_tab("/").texts(css("#included .label")) == ["RIG", "WX"]
  })
}

test "every question can be found again, by its words, its answer or its status" with test_tabs {
  play(() => {
    team = busy_day()
    team.send_message()
    team.cora.send(Server.questions.set_aside(4, true))
    tab = team.ann.open_tab("/questions")
    expect tab.texts(css("tbody .label")) == ["FUEL", "RIG", "WX", "CAT"]
    expect tab.texts(css("tbody .status")) == ["Set aside", "Sent", "Sent", "Waiting to go"]
    tab.visit("/questions?search=gale")
    expect tab.texts(css("tbody .label")) == ["WX"]

    tab.click("Desk")
    expect tab.texts(css(".question .label")) == ["CAT"]
    tab.click("1 question set aside")
    expect tab.texts(css("tbody .label")) == ["FUEL"]
  })
}
