// A copy may have gone to the boat although someone discarded it.
import test_tabs { css }
import server/scenarios { becomes_true, kill, start, wait }
import ./main { play }
import ./people { invited }
import ./sending
import ./team { Team }

with scenarios, test_tabs

// Cora copies WX, Dev discards that, and Ann revises it. Returns Dev's team and the copy's id.
fn discard_and_revise(team: Team) -> (Team, Text) {
  team.answer(team.ask("WX"), "Gale Tue", "Gale Tue")
  (id, dev) = (team.copy_draft(), invited("dev", :coordinator).0)
  dev.send(Server.sending.discard(id))
  team.answer(1, "Gale Wed", "Gale Wed")
  (Team { cora: dev, ann: team.ann }, id)
}

test "a copy that went can be logged once it's discarded, and uses up the day" {
  play(() => {
    team = Team()
    (_, id) = discard_and_revise(team)
    kill()
    start([])
    expect team.ann.send(Server.sending.mark_sent(id, none)) fails e and e.kind is :forbidden
    team.cora.send(Server.sending.mark_sent(id, none))
    expect team.outlook().sent_today?.text == "WX: Gale Tue"
    expect team.outlook().draft.text == "WX UPD: Gale Wed"
    expect team.copy_draft() fails e and e.message.starts_with("Today's message has been sent.")
  })
}

test "a discarded copy waits for a held one and for its label, and goes once another is logged" {
  play(() => {
    team = Team()
    (devs, first) = discard_and_revise(team)
    (marking, second) = (Server.sending.mark_sent(first, none), devs.copy_draft())
    expect team.cora.send(marking) fails e
      and e.message == "dev has copied another message. Discard that first, unless it has gone."
    devs.cora.send(Server.sending.discard(second))
    log = team.cora.open_tab("/log")
    expect log.texts(css(".discarded .message-text")) == ["WX: Gale Wed", "WX: Gale Tue"]

    team.relabel(1, "MET")
    expect team.cora.send(marking) fails e
      and e.message.starts_with("The question that's now MET has another label in this copy.")
    team.relabel(1, "WX")
    team.cora.send(marking)
    log.reload()
    expect log.texts(css(".message-text")) == ["WX: Gale Tue"] and log.count(css(".discarded")) == 0

    wait(each(0h, 24h))
    expect devs.cora.send(Server.sending.mark_sent(second, team.outlook().today)) fails e
      and e.message.contains("no longer kept")
  })
}
