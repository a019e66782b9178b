// A draft that leaves answers out ends with their number.
import calls { Seen }
import test_tabs { css }
import server/scenarios { becomes_true, move_clock }
import ./main { play }
import ./questions
import ./sending
import ./team { Team, march }

with scenarios, test_tabs

const both: Text = "RIG: Reef now | WX: Gale Tue"
const motor: Text = "Motor 2h a day at 1800 rpm"
const swap: Text = "Swap the prefilter, bleed pump"

// RIG and WX take 29 of the allowance, and FUEL, which is question 3, would take 36 more.
pub fn fuel_left_out() -> Team {
  team = Team()
  team.set_allowance(50)
  team.answer(team.ask("RIG", :critical), "Reef now", "Reef now")
  team.answer(team.ask("WX", :urgent), "Gale Tue", "Gale Tue")
  team.answer(team.ask("FUEL"), motor, motor)
  team
}

test "the draft says how many answers it leaves out, and has no ending once they all fit" {
  play(() => {
    team = fuel_left_out()
    tab = team.cora.open_tab("/")
    expect tab.texts(css(".message-text")) == ["{both} | +1 more"]
    expect tab.texts(css(".tally span")) == ["40 of 50 characters", "10 spare"]
    expect tab.attribute(css(".fill-ending"), "x") == "33"
    expect tab.attribute(css(".fill-ending"), "width") == "7"

    team.set_allowance(each(65, 160))
    tab.reload()
    expect tab.texts(css(".message-text")) == ["{both} | FUEL: {motor}"]
    expect tab.count(css(".fill-ending")) == 0
  })
}

test "a question that's set aside isn't counted" {
  play(() => {
    team = fuel_left_out()
    team.answer(team.ask("WATER"), swap, swap)
    expect team.outlook().draft.text == "{both} | +2 more"
    team.cora.send(Server.questions.set_aside(3, true))
    expect team.outlook().draft.text == "{both} | +1 more"
    team.cora.send(Server.questions.set_aside(4, true))
    expect team.outlook().draft.text == both
  })
}

test "nor is one that's unanswered, or an answer that's out of date" {
  play(() => {
    team = fuel_left_out()
    _ = team.ask("MED")
    (net, call) = (team.ask("NET"), "Call Herb on 8104 at 12Z")
    team.answer(net, call, call, until: march(1))
    expect team.outlook().draft.text == "{both} | +2 more"
    tab = team.ann.open_tab("/questions/{net}")
    expect tab.is_visible("Waiting to go") and not tab.is_visible("Out of date")
    tab.close()

    move_clock(24h)
    expect team.outlook().draft.text == "{both} | +1 more"
    later = team.ann.open_tab("/questions/{net}")
    expect later.is_visible("Out of date") and not later.is_visible("Waiting to go")
    _ = team.copy_draft()
    expect team.outlook().copied?.message.text == "{both} | +1 more"
  })
}

test "the ending goes to the clipboard and the log, and what it counted stays waiting" {
  play(() => {
    team = fuel_left_out()
    tab = team.cora.open_tab("/")
    tab.click("Copy message")
    expect tab.copied() == "{both} | +1 more"
    tab.click("Mark sent")
    tab.click("Yes, it's sent")
    expect team.statuses() == [:sent, :sent, :waiting]
    expect tab.texts(css(".draft .message-text")) == ["FUEL: {motor}"]
    tab.click("Log")
    expect tab.texts(css(".message-text")) == ["{both} | +1 more"]
  })
}

test "an answer that's too long for any message is counted, but the ending never goes alone" {
  play(() => {
    team = Team()
    team.set_allowance(30)
    team.answer(team.ask("FUEL"), motor, motor)
    tab = team.cora.open_tab("/")
    expect team.outlook().draft.text == "" and tab.is_disabled("Copy message")
    expect team.copy_draft() fails e and e.message == "There's nothing to send yet."

    team.answer(team.ask("CAT"), "Well", "Well")
    tab.reload()
    expect tab.texts(css(".message-text")) == ["CAT: Well | +1 more"]
  })
}

test "an ending that doesn't fit is left off, and pushes no answer out" {
  play(() => {
    team = fuel_left_out()
    (allowance, text) = each((29, both), (39, both), (40, "{both} | +1 more"))
    team.set_allowance(allowance)
    team.send_message()
    expect team.outlook().sent_today?.text == text
  })
}

test "a copy has the number that the coordinator saw, and keeps it and its room" {
  play(() => {
    team = fuel_left_out()
    seen = team.outlook().draft.outline()
    team.answer(team.ask("WATER"), swap, swap)
    expect team.cora.send(Server.sending.copy_draft(Seen.of(seen))) fails e
      and e.message.starts_with("The draft has just changed.")

    tab = team.cora.open_tab("/")
    tab.click("Copy message")
    expect team.set_allowance(39) fails e and e.message.starts_with("A message of 40 characters")
    team.cora.send(Server.questions.set_aside(3, true))
    expect becomes_true(15s, () => tab.has_text(css(".panel"), "The desk has changed"))
    tab.click("Mark sent")
    tab.click("Yes, it's sent")
    expect tab.texts(css(".sent .message-text")) == ["{both} | +2 more"]
  })
}
