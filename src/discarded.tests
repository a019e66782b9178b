// A copy may have gone to the boat although someone discarded it.
import test_tabs { css, in_row }
import server/scenarios { TestClient, becomes_true, kill, start, wait }
import ./logbook
import ./main { play }
import ./people { invited }
import ./sending
import ./team { Team, busy_day, busy_day_text, copy_draft_as }

with scenarios, test_tabs

// Cora copies WX, Dev discards that, and Ann revises it. Returns Dev and the copy's id.
fn discard_and_revise(team: Team) -> (TestClient, Text) {
  team.answer(team.ask("WX"), "Gale Tue", "Gale Tue")
  (id, dev) = (team.copy_draft(), invited("dev", :coordinator).0)
  dev.send(Server.sending.discard(id))
  team.answer(1, "Gale Wed", "Gale Wed")
  (dev, id)
}

test "a copy that went can be logged once it's discarded, and uses up the day" {
  play(() => {
    team = Team()
    (_, id) = discard_and_revise(team)
    kill()
    start([])
    expect team.ann.send(Server.sending.mark_sent(id, none)) fails e and e.kind is :forbidden
    team.cora.send(Server.sending.mark_sent(id, none))
    expect team.outlook().sent_today?.text == "WX: Gale Tue"
    expect team.outlook().draft.text == "WX UPD: Gale Wed"
    expect team.copy_draft() fails e and e.message.starts_with("Today's message has been sent.")
  })
}

test "a discarded copy waits for a held one and for its label, and goes once another is logged" {
  play(() => {
    team = Team()
    (dev, first) = discard_and_revise(team)
    (marking, second) = (Server.sending.mark_sent(first, none), copy_draft_as(dev))
    expect team.cora.send(marking) fails e
      and e.message == "dev has copied another message. Discard that first, unless it has gone."
    dev.send(Server.sending.discard(second))
    log = team.cora.open_tab("/log")
    expect log.texts(css(".discarded .message-text")) == ["WX: Gale Wed", "WX: Gale Tue"]

    team.relabel(1, "MET")
    expect team.cora.send(marking) fails e
      and e.message.starts_with("The question that's now MET has another label in this copy.")
    team.relabel(1, "WX")
    team.cora.send(marking)
    log.reload()
    expect log.texts(css(".message-text")) == ["WX: Gale Tue"] and log.count(css(".discarded")) == 0

    wait(each(0h, 24h))
    expect dev.send(Server.sending.mark_sent(second, team.outlook().today)) fails e
      and e.message.contains("no longer kept")
  })
}

test "the warning leads to the log, where the copy is marked sent despite a lower allowance" {
  play(() => {
    team = busy_day()
    tab = invited("dev", :coordinator).0.open_tab("/")
    tab.click("Copy message")
    team.cora.send(Server.sending.discard(team.held_id()))
    team.set_allowance(20)
    team.cora.send(Server.sending.discard(team.copy_draft()))
    expect becomes_true(15s, () => tab.is_visible("mark it sent in the log"))
    tab.click("mark it sent in the log")
    expect tab.texts(css(".discarded .message-text")) == ["RIG: Reef | +2 more", busy_day_text]
    expect tab.texts(css(".discarded .muted")).map(it => Text(it.cut_last(',').0))
      == ["Copied by cora, Mar 1, 2027", "Copied by dev, Mar 1, 2027"]

    tab.click(in_row(busy_day_text, "Mark sent"))
    expect tab.has_text(css("dialog"), "“{busy_day_text}” will be the log's message for Mar 1.")
    tab.click("Yes, it's sent")
    expect tab.texts(css(".message-text")) == [busy_day_text] and tab.count(css(".discarded")) == 0
    expect team.statuses() == [:waiting, :sent, :sent, :unanswered]
    tab.click("Desk")
    expect tab.count(css(".alert")) == 0
  })
}

test "a log that's left open past midnight asks which day a discarded copy went" {
  play(() => {
    team = Team()
    _ = discard_and_revise(team)
    wait(14h + 57m)
    tab = team.cora.open_tab("/log")
    wait(5m)
    expect tab.texts(css(".discarded button")) == ["Sent on Mar 1", "Sent today"]
    tab.click("Sent on Mar 1")
    tab.click("Yes, it's sent")
    expect team.ann.send(Server.logbook.list()).map(it => "{it.day}") == ["2027-03-01"]
    team.send_message()
    expect team.outlook().sent_today?.text == "WX UPD: Gale Wed"
  })
}

test "the log gives the reason for a refusal, and shows an adviser no discarded copies" {
  play(() => {
    team = Team()
    (dev, _) = discard_and_revise(team)
    _ = copy_draft_as(dev)
    tab = team.cora.open_tab("/log")
    tab.click("Mark sent")
    tab.click("Yes, it's sent")
    expect tab.has_text(css("body"), "dev has copied another message.")
    expect tab.is_visible("Discarded copies")
    expect not team.ann.open_tab("/log").is_visible("Discarded copies")
    expect team.ann.send(Server.logbook.discarded()) fails e and e.kind is :forbidden
  })
}
