// The desk counts as an SMS does, wherever it counts.
import test_tabs { css }
import server/scenarios
import ./main { play }
import ./team { Team }

with scenarios, test_tabs

test "a separator takes four of the allowance" {
  play(() => {
    team = Team()
    team.answer(team.ask("RIG", :critical), "Reef", "Reef")
    team.answer(team.ask("WX", :urgent), "Gale Tue", "Gale Tue")
    team.set_allowance(24)
    tab = team.cora.open_tab("/")
    expect tab.texts(css(".message-text")) == ["RIG: Reef | +1 more"]
    expect tab.texts(css("#left-out .label")) == ["WX"]

    team.set_allowance(25)
    tab.reload()
    expect tab.texts(css(".message-text")) == ["RIG: Reef | WX: Gale Tue"]
    expect tab.texts(css(".tally span")) == ["25 of 25 characters", "0 spare"]
    tab.click("Copy message")
    expect team.set_allowance(24) fails e and e.message.starts_with("A message of 25 characters")
  })
}

test "a tilde takes two of the allowance, in either wording" {
  play(() => {
    team = Team()
    team.answer(team.ask("WX"), "~35kt Tue", "~35kt SW Tue 06Z")
    (allowance, text, tally) = each(
      (20, "WX: ~35kt Tue", "14 of 20 characters"),
      (21, "WX: ~35kt SW Tue 06Z", "21 of 21 characters"),
    )
    team.set_allowance(allowance)
    tab = team.ann.open_tab("/")
    expect tab.texts(css(".message-text")) == [text] and tab.is_visible(tally)
  })
}

test "the terse wording can't be the longer as an SMS, though it may have more characters" {
  play(() => {
    team = Team()
    wx = team.ask("WX")
    expect team.answer(wx, "[ab]", "abcde") fails e
      and e.message == "The terse answer can't be longer than the full one."
    team.answer(wx, "abcde", "[ab]")
    expect team.outlook().draft.text == "WX: [ab]"
  })
}

test "an adviser's counts, the forecast and the desk agree on what's too long" {
  play(() => {
    team = Team()
    team.set_allowance(20)
    tab = team.ann.open_tab("/questions/{team.ask("WX")}")
    tab.type("Full answer", `[~35kt] ^ \ €5 ok`)
    tab.type("Terse answer", "[~35kt] [SW] ok")
    expect tab.texts(css(".count")) == ["23 characters", "20 characters"]
    expect tab.has_text(css("form"), "This has an accent, a symbol or an emoji.")
    expect tab.is_visible("Too long for any message. Trim the terse answer by 4.")
    tab.click("Save answer")
    tab.click("Desk")
    expect tab.texts(css("#left-out .standing")) == ["Too long"]
  })
}
