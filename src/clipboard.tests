// A coordinator who took the held copy to be on their clipboard could send an older message.
import random
import test_tabs { BrowserTab, css }
import server/scenarios { becomes_true, move_clock, wait }
import ./main { play }
import ./people { invited }
import ./sending
import ./team { Team, copy_draft_as }

with scenarios, test_tabs

const older: Text = "WX: Gale Tue"

// Cora is at the desk, with yesterday's message on her clipboard.
fn about_to_copy() -> (Team, BrowserTab) {
  team = Team()
  team.answer(team.ask("RIG"), "Reef now", "Reef now")
  tab = team.cora.open_tab("/")
  tab.set_clipboard(older)
  (team, tab)
}

fn is_told(tab: BrowserTab) -> Bool {
  tab.has_text(css(".copied"), "It isn't on your clipboard. Press Copy again, or select the text.")
}

test "the card says that a copy isn't on the clipboard if its replies were lost, until it is" {
  play(() => {
    (team, tab) = about_to_copy()
    tab.set_network(:lost_reply(100))
    tab.click("Copy message")
    expect becomes_true(2m, () => tab.count(css(".copied")) == 1)
    expect is_told(tab) and tab.copied() == older
    tab.set_network(:ok)
    tab.reload()
    expect is_told(tab)

    tab.click("Copy again")
    expect tab.copied() == "RIG: Reef now" and not is_told(tab)
    tab.reload()
    expect not is_told(tab)

    dees = invited("dee", :coordinator).0.open_tab("/")
    expect is_told(dees) and not is_told(team.ann.open_tab("/"))
    dees.click("Copy again")
    expect dees.copied() == "RIG: Reef now" and not is_told(dees)
  })
}

test "it says so too if the page was reloaded before the reply came" {
  play(() => {
    (_, tab) = about_to_copy()
    tab.set_network(:late_reply(20s))
    tab.click("Copy message")
    tab.reload()
    expect is_told(tab) and tab.copied() == older

    tab.click("Discard copy")
    tab.click("Discard")
    tab.click("Copy message")
    expect tab.copied() == "RIG: Reef now" and not is_told(tab)
  })
}

test "a late reply in another tab, which puts a discarded text on the clipboard, brings it back" {
  play(() => {
    (team, slow) = about_to_copy()
    tab = team.cora.open_tab("/")
    slow.set_network(:late_reply(20s))
    slow.click("Copy message")
    team.cora.send(Server.sending.discard(team.held_id()))
    team.answer(1, "Tack", "Tack")
    tab.reload()
    tab.click("Copy message")
    expect tab.copied() == "RIG: Tack" and not is_told(tab)
    expect becomes_true(30s, () => tab.copied() == "RIG: Reef now" and is_told(tab))
  })
}

// Cora uses the page, and Dee acts behind her back.
type Turn = presses | loses_the_replies | reloads_at_once | reloads | dee_copies | dee_ends_it

fn press(tab: BrowserTab) {
  tab.click(if tab.count(css(".copied")) == 0 { "Copy message" } else { "Copy again" })
}

test "a coordinator is told exactly when the held text isn't on their clipboard" (seed: u32) {
  set_time_limit(5m)
  play(() => {
    (team, tab) = about_to_copy()
    advisers = team.ann.open_tab("/")
    dee = invited("dee", :coordinator).0
    var rng = random.new(seed)
    for step in 0..12 {
      match (Turn.all[rng.below(Turn.all.size)], team.outlook().copied?.id) {
        (:presses, _) => press(tab)
        (:loses_the_replies, _) => {
          tab.set_network(:lost_reply(100), optional: true)
          press(tab)
          wait(1m)
          tab.set_network(:ok)
        }
        (:reloads_at_once, _) => {
          tab.set_network(:late_reply(20s), optional: true)
          press(tab)
          tab.reload()
          tab.set_network(:ok)
        }
        (:reloads, _) => tab.reload()
        (:dee_copies | :dee_ends_it, none) => _ = copy_draft_as(dee)
        (:dee_copies, some(id)) => {
          dee.send(Server.sending.discard(id))
          _ = copy_draft_as(dee)
        }
        (:dee_ends_it, some(id)) => {
          dee.send(Server.sending.mark_sent(id, none))
          move_clock(24h)
        }
      }

      // So no two copies have the same text.
      team.answer(1, "Reef {step}", "Reef {step}")
      wait(15s)
      held = team.outlook().copied?.message.text else continue
      expect is_told(tab) == (tab.copied() != held) and not is_told(advisers)
    }
  })
}
