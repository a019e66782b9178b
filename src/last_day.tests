// An answer may have a last day, after which it isn't worth sending.
import calls { Seen }
import test_tabs { BrowserTab, css, role }
import server/scenarios { becomes_true, kill, move_clock, start, wait }
import ./answers { Versions }
import ./main { play }
import ./questions
import ./sending
import ./team { Team, march }

with scenarios, test_tabs

// WX is question 1.
fn gale_until(day: Int) -> Team {
  team = Team()
  team.answer(team.ask("WX"), "Gale Tue", "Gale Tue", until: march(day))
  team
}

test "a last day is set, changed and cleared in the form, and shown with no new revision" {
  play(() => {
    team = Team()
    tab = team.ann.open_tab("/questions/{team.ask("WX")}")
    tab.type("Full answer", "Gale Tue")
    tab.type("Terse answer", "Gale Tue")
    days: [(Str, List<Text>)] = [
      ("2027-03-01", ["Last day Mar 1, 2027"]),
      ("9999-12-31", ["Last day Dec 31, 9999"]),
      ("", []),
    ]

    for (typed, shown) in days {
      tab.type("Last day", typed)
      tab.click("Save answer")
      expect tab.texts(css(".last-day")) == shown and tab.count(css(".revisions li")) == 1
      tab.click("Desk")
      expect tab.texts(css(".last-day")) == shown
      expect tab.texts(css(".message-text")) == ["WX: Gale Tue"]
      tab.click("What about WX?")
      expect tab.value("Last day") == typed
    }
  })
}

test "a last day that has passed is refused, even if it was there already" {
  play(() => {
    team = gale_until(1)
    move_clock(24h)
    tab = team.ann.open_tab("/questions/1")
    tab.type("Full answer", "Gale Wed")
    tab.type("Terse answer", "Gale Wed")
    tab.click("Save answer")
    expect tab.texts(css(".wording .field-error"))
      == ["That day has passed. Choose today or later, in UTC, or leave it blank."]
    expect tab.count(css(".revisions li")) == 1

    tab.type("Last day", each("2027-03-02", ""))
    tab.click("Save answer")
    expect team.outlook().draft.text == "WX: Gale Wed"
  })
}

test "a sent answer is sent again only if it would be in date, and a new day doesn't send it" {
  play(() => {
    team = gale_until(1)
    team.send_message()
    tab = team.cora.open_tab("/questions/1")
    tab.click("Send again")
    expect tab.has_text(css("body"), "That answer would be out of date, since its last day is")
    tab.close()

    move_clock(24h)
    again = Server.answers.send_again(1, Seen.of(1))
    expect team.cora.send(again) fails e and e.message.contains("would be out of date")
    expect team.statuses() == [:sent] and team.ann.open_tab("/").count(css(".group")) == 0

    team.set_last_day(1, march(each(2, 3)))
    expect team.statuses() == [:sent] and team.outlook().draft.text == ""
    team.cora.send(again)
    expect team.outlook().draft.text == "WX: Gale Tue"
  })
}

test "a new last day doesn't clear a recheck, and clearing that leaves the day" {
  play(() => {
    team = gale_until(2)
    team.reword(1, "Any gales?")
    team.set_last_day(1, march(3))
    expect team.ann.send(Server.questions.one(1)).needs_recheck

    move_clock(each(0h, 72h))
    team.ann.send(Server.answers.confirm(1, Seen.of(Versions { rewordings: 1, revision: 1 })))
    shown = team.ann.send(Server.questions.one(1))
    expect not shown.needs_recheck and shown.last_day == march(3)
  })
}

pub fn three_routine_answers() -> Team {
  team = Team()
  team.set_allowance(32)
  team.answer(team.ask("FUEL"), "Motor 2h", "Motor 2h")
  team.answer(team.ask("WX"), "Gale Tue", "Gale Tue", until: march(2))
  team.answer(team.ask("NET"), "8104 at 12Z", "8104 at 12Z", until: march(1))
  team
}

test "the earlier last day goes first, but never ahead of a more urgent answer" {
  play(() => {
    team = three_routine_answers()
    tab = team.cora.open_tab("/")
    expect tab.texts(css(".message-text")) == ["NET: 8104 at 12Z | WX: Gale Tue"]
    expect tab.texts(css(".question .label")) == ["NET", "WX", "FUEL"]
    expect tab.count(css(".alert")) == 0

    team.set_urgency(1, :urgent)
    tab.reload()
    expect tab.texts(css(".message-text")) == ["FUEL: Motor 2h | WX: Gale Tue"]
    expect tab.texts(css(".panel .alert")) == ["Last day, and not in this message: NET."]
  })
}

test "once today's message has gone, an answer for today is out of date until it has a later day" {
  play(() => {
    team = three_routine_answers()
    team.set_urgency(1, :urgent)
    team.send_message()
    tab = team.ann.open_tab("/")
    expect team.outlook().draft.text == "" and team.statuses() == [:sent, :sent, :waiting]
    expect tab.texts(css(".group h2")) == ["Out of date 1"] and tab.count(css(".alert")) == 0
    expect tab.texts(css("#out-of-date .label")) == ["NET"]

    team.set_last_day(3, march(2))
    tab.reload()
    expect tab.texts(css(".group h2")) == ["In tomorrow's message 1"]
    expect tab.texts(css(".draft .message-text")) == ["NET: 8104 at 12Z"]
    expect team.ann.send(Server.answers.history(3)).size == 1

    team.answer(team.ask("RIG", :urgent), "Reef at once", "Reef at once")
    tab.reload()
    expect tab.texts(css(".panel .alert")) == ["Last day, and not in this message: NET."]
  })
}

test "at midnight even a critical answer gives up its room, and an open desk follows" {
  play(() => {
    team = gale_until(1)
    team.set_allowance(20)
    team.set_urgency(1, :critical)
    team.answer(team.ask("CAT", :low), "Cat is well", "Cat is well")
    wait(14h + 57m)
    (tab, shown) = (team.cora.open_tab("/"), team.outlook().draft.outline())
    expect tab.texts(css(".message-text")) == ["WX: Gale Tue"]

    wait(3m)
    expect team.cora.send(Server.sending.copy_draft(Seen.of(shown))) fails e
      and e.message.starts_with("The draft has just changed.")
    expect becomes_true(61s, () => tab.texts(css(".message-text")) == ["CAT: Cat is well"])
    expect tab.texts(css("#out-of-date .label")) == ["WX"]
    expect tab.texts(css(".standing")) == ["Too late", "Full"]
    expect tab.texts(css(".panel .alert")) == ["Critical, and not in this message: WX."]

    expect team.answer(1, "Gale Wed", "Gale Wed", until: march(1)) fails e
      and e.message.starts_with("That day has passed.")
    team.answer(1, "Gale Wed", "Gale Wed", until: march(2))
    expect team.outlook().draft.text == "WX: Gale Wed"
  })
}

test "no earlier revision goes instead, and clearing the day brings back the update and its recheck" {
  play(() => {
    team = Team()
    team.answer(team.ask("WX"), "Gale Tue", "Gale Tue")
    team.send_message()
    team.answer(1, "Gale Thu", "Gale Thu")
    team.answer(1, "Gale Wed", "Gale Wed", until: march(2))
    move_clock(48h)
    tab = team.ann.open_tab("/")
    expect team.outlook().draft.text == "" and tab.texts(css("#out-of-date .label")) == ["WX"]

    tab.click("What about WX?")
    team.reword(1, "Any gales?")
    expect becomes_true(15s, () => tab.is_visible("Any gales?"))
    tab.type("Last day", "")
    tab.click("Save answer")
    expect team.outlook().draft.text == "WX UPD: Gale Wed"
    expect tab.is_visible("Question changed since this answer")
  })
}

test "a last day is warned of if the held copy lacks that revision, and not if it's set aside" {
  play(() => {
    team = three_routine_answers()
    team.set_last_day(2, march(1))
    _ = team.copy_draft()
    team.set_last_day(1, march(1))
    team.answer(3, "8104 at 13Z", "8104 at 13Z", until: march(1))
    tab = team.ann.open_tab("/")
    expect tab.is_visible("Last day, and not in this message: FUEL and NET.")

    team.cora.send(Server.questions.set_aside(1, true))
    tab.reload()
    expect tab.is_visible("Last day, and not in this message: NET.")
    move_clock(24h)
    tab.reload()
    expect tab.texts(css(".question .label")) == ["WX", "NET"]
    expect tab.texts(css("#out-of-date .standing")) == ["In the copy", "Too late"]
  })
}

fn status(tab: BrowserTab) -> Text { tab.texts(css(".question-header .status")).join("") }

test "a question's page says that its answer is out of date from midnight, until it has a later day" {
  play(() => {
    team = gale_until(1)
    if each(false, true) { _ = team.copy_draft() }
    wait(14h + 57m)
    tab = team.ann.open_tab("/questions/1")
    expect status(tab) == "Waiting to go"
    wait(5m)
    expect status(tab) == "Out of date"

    tab.type("Last day", each("2027-03-02", ""))
    tab.click("Save answer")
    expect status(tab) == "Waiting to go"
  })
}

test "that goes by the draft's day, and isn't said of an answer that's sent or set aside" {
  play(() => {
    team = three_routine_answers()
    team.set_urgency(1, :urgent)
    team.set_last_day(1, march(1))
    team.send_message()
    expect status(team.ann.open_tab("/questions/1")) == "Sent"
    tab = team.cora.open_tab("/questions/3")
    expect status(tab) == "Out of date"
    tab.click("Set aside")
    expect status(tab) == "Set aside"
  })
}

// The newest question is first.
fn table_statuses(tab: BrowserTab) -> List<Text> { tab.texts(css("tbody .status")) }

fn listed_under(tab: BrowserTab, title: Str) -> List<Text> {
  tab.visit("/questions")
  tab.click("Filter by Status")
  tab.click(role(:checkbox, title))
  tab.texts(css("tbody .label"))
}

test "the Questions table says that an answer is out of date from midnight, and filters by that" {
  play(() => {
    team = Team()
    team.answer(team.ask("NET"), "Call Herb", "Call Herb", until: march(1))
    team.answer(team.ask("RIG"), "Reef now", "Reef now")
    wait(14h + 58m)
    tab = team.cora.open_tab("/questions")
    expect table_statuses(tab) == ["Waiting to go", "Waiting to go"]
    wait(3m)
    expect table_statuses(tab) == ["Waiting to go", "Out of date"]
    expect listed_under(tab, "Waiting to go") == ["RIG"]
    expect listed_under(tab, "Out of date") == ["NET"]

    team.cora.send(Server.questions.set_aside(1, true))
    tab.visit("/questions")
    expect table_statuses(tab) == ["Waiting to go", "Set aside"]
  })
}

test "the table says so once today's message has gone, until the answer has a later day" {
  play(() => {
    team = Team()
    team.set_allowance(20)
    team.answer(team.ask("RIG", :critical), "Reef now", "Reef now")
    team.answer(team.ask("NET"), "Call Herb", "Call Herb", until: march(1))
    tab = team.ann.open_tab("/questions")
    team.send_message()
    expect team.outlook().sent_today?.text == "RIG: Reef now"
    expect becomes_true(15s, () => table_statuses(tab) == ["Out of date", "Sent"])
    team.set_last_day(2, march(2))
    expect becomes_true(15s, () => table_statuses(tab) == ["Waiting to go", "Sent"])
  })
}

test "a copy keeps its last days, is warned of after midnight, and is logged as late if it was" {
  play(() => {
    (is_discarded, went_late) = (each(false, true), each(false, true))
    team = gale_until(1)
    wait(14h + 58m)
    id = team.copy_draft()
    if is_discarded { team.cora.send(Server.sending.discard(id)) }
    team.answer(1, "Gale Wed", "Gale Wed", until: march(3))
    kill()
    start([])
    tab = team.cora.open_tab(if is_discarded { "/log" } else { "/" })
    expect tab.count(css(".alert.danger")) == 0

    wait(7m)
    expect tab.texts(css(".message-text")) == ["WX: Gale Tue"]
    expect tab.texts(css(".alert.danger")) == ["Out of date in this copy: WX."]
    tab.click(if went_late { "Sent today" } else { "Sent on Mar 1" })
    tab.click("Yes, it's sent")
    tab.visit("/")
    expect tab.texts(css(".draft .message-text")) == ["WX UPD: Gale Wed"]
    expect tab.texts(css(".draft h2"))
      == [if went_late { "Tomorrow's message" } else { "Today's message" }]

    // Neither a later change of the day nor its passing alters the log.
    team.set_last_day(1, none)
    tab.close()
    move_clock(96h)
    log = team.ann.open_tab("/log")
    expect log.texts(css(".message-text")) == ["WX: Gale Tue"]
    expect log.is_visible("Went after its last day") == went_late
  })
}

test "a copy names just its out-of-date answers, by the labels that it has for them" {
  play(() => {
    team = gale_until(1)
    team.send_message()
    move_clock(24h)
    team.answer(1, "Gale Wed", "Gale Wed", until: march(2))
    team.answer(team.ask("NET"), "8104", "8104", until: march(2))
    team.answer(team.ask("TIDE"), "HW 06Z", "HW 06Z", until: march(3))
    team.answer(team.ask("FUEL"), "Motor", "Motor")
    team.cora.send(Server.sending.discard(team.copy_draft()))
    team.set_last_day(4, march(2))
    team.relabel(2, "RADIO")
    move_clock(24h)
    tab = team.cora.open_tab("/log")
    expect tab.texts(css(".discarded .alert")) == ["Out of date in this copy: WX and NET."]

    team.relabel(2, "NET")
    tab.click("Sent today")
    tab.click("Yes, it's sent")
    expect tab.texts(css("li")).map(it => it.contains("Went after its last day"))
      == [true, true, false, false, false]
  })
}
