import test_tabs { css }
import server/scenarios
import ./main { play }
import ./team { Team }

with scenarios

test "a coordinator names the passage, and sets an allowance that makes sense" with test_tabs {
  play(() => {
    team = Team()
    tab = team.cora.open_tab("/passage")
    expect tab.value("Allowance") == "160"
    tab.type("Boat", "Petrel")
    tab.type("Sailor", "Ines")
    tab.type("Route", "Horta to Brest")
    tab.type("Allowance", "19")
    tab.click("Save")
    expect tab.is_visible("Choose from 20 to 2,000 characters.")

    tab.type("Allowance", "140")
    tab.click("Save")
    expect team.ann.send(Server.passage.details()).allowance == 140
    tab.click("Desk")
    expect tab.texts(css("h1")) == ["Petrel"] and tab.is_visible("Ines · Horta to Brest")
  })
}

test "an adviser can't change the allowance" with test_tabs {
  play(() => {
    ann = Team().ann
    expect not ann.open_tab("/passage").is_visible("Save")
    current = ann.send(Server.passage.details())
    change = Edit.of(current, Details { ..current, allowance: 999 })
    expect ann.send(Server.passage.update(change)) fails e and e.kind is :forbidden
  })
}
