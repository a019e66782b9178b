// A coordinator who took the held copy to be on their clipboard could send an older message.
import test_tabs { BrowserTab, css }
import server/scenarios { becomes_true, wait }
import ./main { play }
import ./people { invited }
import ./team { Team }

with scenarios, test_tabs

const older: Text = "WX: Gale Tue"

// Cora is at the desk, with yesterday's message on her clipboard.
fn about_to_copy() -> (Team, BrowserTab) {
  team = Team()
  team.answer(team.ask("RIG"), "Reef now", "Reef now")
  tab = team.cora.open_tab("/")
  tab.set_clipboard(older)
  (team, tab)
}

fn is_told(tab: BrowserTab) -> Bool {
  tab.has_text(css(".copied"), "It isn't on your clipboard. Press Copy again, or select the text.")
}

test "the card says that a copy isn't on the clipboard if its replies were lost, until it is" {
  play(() => {
    (team, tab) = about_to_copy()
    tab.set_network(:lost_reply(100))
    tab.click("Copy message")
    expect becomes_true(2m, () => tab.count(css(".copied")) == 1)
    expect is_told(tab) and tab.copied() == older
    tab.set_network(:ok)
    tab.reload()
    expect is_told(tab)

    tab.click("Copy again")
    expect tab.copied() == "RIG: Reef now" and not is_told(tab)
    tab.reload()
    expect not is_told(tab)

    dees = invited("dee", :coordinator).0.open_tab("/")
    expect is_told(dees) and not is_told(team.ann.open_tab("/"))
    dees.click("Copy again")
    expect dees.copied() == "RIG: Reef now" and not is_told(dees)
  })
}

test "it says so too if the page was reloaded before the reply came" {
  play(() => {
    (_, tab) = about_to_copy()
    tab.set_network(:late_reply(20s))
    tab.click("Copy message")
    tab.reload()
    expect is_told(tab) and tab.copied() == older

    tab.click("Discard copy")
    tab.click("Discard")
    tab.click("Copy message")
    expect tab.copied() == "RIG: Reef now" and not is_told(tab)
  })
}
