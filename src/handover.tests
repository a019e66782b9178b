// Two coordinators share the sending. Dev uses the page, and Cora acts behind his back.
import random
import test_tabs { css }
import server/scenarios { move_clock, wait }
import ./main { play }
import ./people { invited }
import ./sending
import ./team { Team }

with scenarios, test_tabs

// If there's no copy to discard or send, Cora makes one instead.
type Turn = dev_copies | dev_discards | dev_reloads | cora_discards | cora_sends

// Otherwise he might log a text that he didn't send, or learn to ignore the warning.
test "a coordinator is warned exactly when someone else has discarded what he took" (seed: u32) {
  set_time_limit(5m)
  play(() => {
    team = Team()
    wind = team.ask("WIND")
    team.answer(wind, "Calm", "Calm")
    tab = invited("dev", :coordinator).0.open_tab("/")
    var rng = random.new(seed), taken: Text? = none, is_lost = false
    for step in 0..25 {
      held = team.outlook().copied?.id
      match (Turn.all[rng.below(Turn.all.size)], held) {
        (:dev_reloads, _) => tab.reload()
        (:dev_copies, _) => {
          tab.click(if held is none { "Copy message" } else { "Copy again" })
          (taken, is_lost) = (team.outlook().copied?.id, false)
        }
        (_, none) => _ = team.copy_draft()
        (:dev_discards, some(_)) => {
          tab.click("Discard copy")
          tab.click("Discard")
        }
        (:cora_discards, some(id)) => {
          team.cora.send(Server.sending.discard(id))
          if taken == id { is_lost = true }
        }
        (:cora_sends, some(id)) => {
          team.cora.send(Server.sending.mark_sent(id, none))
          move_clock(24h)
        }
      }

      team.answer(wind, "Force {step}", "Force {step}")
      wait(15s)
      expect tab.count(css(".alert.danger")) == if is_lost { 1 } else { 0 }
    }
  })
}
