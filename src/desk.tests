// The desk's screen, which has the lists of open questions, and the message beside them.
import test_tabs { css }
import server/scenarios { becomes_true, move_clock, wait }
import ./logbook
import ./main { play }
import ./people { invited }
import ./questions
import ./sending
import ./team { Team, busy_day, busy_day_text, march }

with scenarios, test_tabs

test "a new desk has nothing to send" {
  play(() => {
    tab = Team().cora.open_tab("/")
    expect tab.has_text(css("main"), "No open questions.")
      and tab.has_text(css("main"), "Nothing to send yet.")
    expect tab.texts(css(".tally span")) == ["0 of 160 characters", "160 spare"]
  })
}

test "the desk shows the message, its length, and where each question stands" {
  play(() => {
    tab = busy_day().ann.open_tab("/")
    expect tab.texts(css(".message-text")) == [busy_day_text]
    expect tab.texts(css(".tally span")) == ["44 of 44 characters", "0 spare"]
    expect tab.attribute(css(".gauge"), "viewBox") == "0 0 44 1"
    expect tab.attribute(css(".fill-critical"), "width") == "17"
    expect tab.attribute(css(".fill-urgent"), "x") == "21"
    expect tab.attribute(css(".fill-urgent"), "width") == "12"

    expect tab.texts(css(".group h2"))
      == ["Needs an answer 1", "In the message 2", "Still waiting 1"]
    expect tab.texts(css(".question .label")) == ["FUEL", "RIG", "WX", "CAT"]
    expect tab.texts(css(".standing")) == ["Answer →", "Full", "Terse", "No room"]
    expect tab.texts(css(".answer")) == ["Reef at once", "Gale Tue", "Cat is well"]
    expect tab.count(css(".alert")) == 0
  })
}

test "the desk warns of critical questions that the message doesn't answer" {
  play(() => {
    team = busy_day()
    tab = team.cora.open_tab("/")
    (leak, _) = (team.ask("LEAK", :critical), team.ask("ARM", :critical))
    team.answer(leak, "x".repeat(39), "x".repeat(39))
    expect becomes_true(15s, () => tab.texts(css("#left-out .standing")) == ["Too long", "No room"])
    expect tab.is_visible("Critical, and not in this message: LEAK and ARM.")
    expect tab.texts(css(".message-text")) == ["RIG: Reef at once | WX: Gale Tue | +2 more"]
  })
}

test "the warnings above the message come in one order" {
  play(() => {
    team = Team()
    team.set_allowance(30)
    team.answer(team.ask("NAV", :urgent), "Steer 270°", "Steer 270°")
    team.reword(1, "Which way now?")
    _ = team.ask("LEAK", :critical)
    team.answer(team.ask("NET"), "Call Herb at 12Z", "Call Herb at 12Z", until: march(1))
    tab = team.cora.open_tab("/")
    expect tab.texts(css(".panel .alert, .message-text")) == [
      "Critical, and not in this message: LEAK.",
      "This has an accent, a symbol or an emoji. Each counts as one character here, or € as two, but the boat's device may count it as more.",
      "Last day, and not in this message: NET.",
      "Question changed since this answer: NAV.",
      "NAV: Steer 270° | +1 more",
    ]

    expect tab.texts(css(".alert.danger")) == ["Critical, and not in this message: LEAK."]
  })
}

test "each question is in one list, with the reason that it's there" {
  play(() => {
    team = Team()
    team.set_allowance(30)
    team.answer(team.ask("MED"), "Yes", "Yes")
    team.send_message()
    team.reword(1, "With warfarin?")
    team.answer(team.ask("NET"), "Call Herb", "Call Herb", until: march(1))
    team.answer(team.ask("RIG", :critical), "Reef", "Reef at once and heave to")
    team.answer(team.ask("WX"), "Gale Tue, 35kt SW", "Gale Tue, 35kt SW")
    team.answer(team.ask("FUEL"), "Motor 2h a day at 1800 rpm", "Motor 2h a day at 1800 rpm")
    _ = team.ask("CAT")
    team.cora.send(Server.questions.set_aside(team.ask("OLD"), true))
    tab = team.ann.open_tab("/")
    expect tab.texts(css(".draft .message-text")) == ["RIG: Reef | +2 more"]
    expect tab.texts(css(".group h2, .question .label, .standing, .queue > a")).join(" / ")
      == [
        "Needs an answer 1 / CAT / Answer →",
        "Needs another look 1 / MED / Sent",
        "Out of date 1 / NET / Too late",
        "In tomorrow's message 1 / RIG / Terse",
        "Still waiting 2 / WX / No room / FUEL / Too long",
        "1 question set aside",
      ].join(" / ")
  })
}

test "a coordinator copies and sends the text that they saw, while an adviser revises it" {
  play(() => {
    team = busy_day()
    (tab, advisers) = (team.cora.open_tab("/"), team.ann.open_tab("/"))
    expect not advisers.is_visible("Copy message")
    tab.click("Copy message")
    expect tab.copied() == busy_day_text

    team.answer(2, "Gale Wed", "Gale from the west on Wednesday")
    expect becomes_true(15s, () => advisers.has_text(css(".panel"), "The desk has changed"))
    expect advisers.count(css(".panel button")) == 0
    tab.reload()
    expect tab.texts(css(".message-text")) == [busy_day_text]
    expect tab.texts(css("#left-out .label")) == ["WX", "CAT"]
    expect tab.texts(css("#left-out .standing")) == ["Revised since the copy", "No room"]

    tab.click("Mark sent")
    tab.click("Yes, it's sent")
    expect tab.texts(css(".sent .message-text")) == [busy_day_text]
    expect tab.texts(css(".draft .message-text")) == ["WX UPD: Gale Wed | CAT: The cat is well"]
    expect tab.texts(css("#included h2")) == ["In tomorrow's message 2"]
    expect tab.is_visible("Tomorrow's message") and not tab.is_visible("Copy message")
  })
}

test "a draft that changes as it's being copied doesn't reach the clipboard" {
  play(() => {
    team = busy_day()
    tab = team.cora.open_tab("/")
    tab.set_network(:late_request(2s))
    tab.click("Copy message")
    team.answer(3, "Tack", "Tack")
    expect becomes_true(10s, () => tab.has_text(css("body"), "The draft has just changed."))
    expect tab.copied() is none and team.outlook().copied is none
  })
}

test "a message is copied even if the reply is lost, and can be discarded" {
  play(() => {
    team = busy_day()
    tab = team.cora.open_tab("/")
    tab.set_network(:lost_reply(1))
    tab.click("Copy message")
    team.answer(4, "Ok", "Ok")
    wait(45s)
    expect tab.copied() == busy_day_text
    expect tab.texts(css("#left-out .standing")) == ["Missed the copy", "No room"]

    tab.click("Discard copy")
    tab.click("Discard")
    expect tab.texts(css(".draft .message-text")) == ["RIG: Reef | WX: Gale Tue | FUEL: Ok"]
  })
}

test "a desk that's left open past midnight asks which day its copy went" {
  play(() => {
    team = busy_day()
    wait(14h + 57m)
    tab = team.cora.open_tab("/")
    tab.click("Copy message")
    wait(5m)
    tab.click("Sent on Mar 1")
    tab.click("Yes, it's sent")
    expect tab.texts(css(".message-text")) == ["CAT: The cat is well"]
    expect tab.is_enabled("Copy message")
  })
}

test "a copy that went the day after it was taken can be logged a day later still" {
  play(() => {
    team = busy_day()
    _ = team.copy_draft()
    wait(48h)
    tab = team.cora.open_tab("/")
    tab.click("Sent on Mar 2")
    tab.click("Yes, it's sent")
    expect team.ann.send(Server.logbook.list()).map(it => "{it.day}") == ["2027-03-02"]
    expect tab.is_enabled("Copy message")
  })
}

type Nights = Int where 1 <= it <= 25

test "a copy can be logged on whichever day it went" (nights: Nights, choice: u8) {
  set_time_limit(5m)
  went = 1 + Int(choice) % (nights + 1)
  is_today = went == 1 + nights
  play(() => {
    team = busy_day()
    _ = team.copy_draft()
    move_clock(24h * nights)
    tab = team.cora.open_tab("/")
    expect tab.texts(css(".copied button")).count(it => it.starts_with("Sent ")) == nights + 1
    tab.click(if is_today { "Sent today" } else { "Sent on Mar {went}" })
    expect tab.has_text(css("dialog"), "message for Mar {went}.")
    tab.click("Yes, it's sent")
    expect team.ann.send(Server.logbook.list()).map(it => it.day.day) == [went]
    expect tab.is_visible("Copy message") != is_today
  })
}

test "a coordinator is warned if another has replaced the text on their clipboard" {
  play(() => {
    team = busy_day()
    tab = invited("dev", :coordinator).0.open_tab("/")
    tab.click("Copy message")
    expect tab.count(css(".alert")) == 0

    team.cora.send(Server.sending.discard(team.held_id()))
    team.answer(3, "Tack", "Tack at once")
    _ = team.copy_draft()
    expect becomes_true(15s, () => tab.has_text(css(".panel"), "Check with cora"))
    wait(1s)
    tab.click("Copy again")
    expect tab.copied() == "RIG: Tack at once | WX: Gale Tue | +1 more"
      and tab.count(css(".alert")) == 0
  })
}

test "a coordinator who comes back from sending is warned that their copy was discarded" {
  play(() => {
    team = busy_day()
    tab = invited("dev", :coordinator).0.open_tab("/")
    tab.click("Copy message")
    team.cora.send(Server.sending.discard(team.held_id()))
    team.answer(3, "Tack", "Tack at once")
    is_replaced = each(true, false)
    if is_replaced { _ = team.copy_draft() }

    // A phone may drop the page while its owner is in another app.
    tab.reload()
    expect becomes_true(15s, () => tab.has_text(css(".panel"), "has since been discarded"))
    tab.click("Dismiss this warning")
    expect tab.count(css(".alert")) == Int(is_replaced)
    expect tab.count(css(".alert"), showing: "It isn't on your clipboard") == Int(is_replaced)
  })
}

test "yesterday's copy that's sent today uses up today's message, and leaves no warning" {
  play(() => {
    team = busy_day()
    _ = team.copy_draft()
    wait(24h)
    tab = team.cora.open_tab("/")
    tab.click("Sent today")
    tab.click("Yes, it's sent")
    expect tab.texts(css(".sent .message-text")) == [busy_day_text]
    expect not tab.is_visible("Copy message") and tab.count(css(".alert")) == 0
  })
}

test "an answer that would just fit alone isn't called too long, and a symbol gets a warning" {
  play(() => {
    team = busy_day()
    team.answer(1, "x".repeat(39), "x".repeat(39))
    team.answer(2, "270°", "270°")
    tab = team.cora.open_tab("/")
    expect tab.texts(css("#left-out .standing")) == ["No room"]
    expect tab.has_text(css(".panel"), "This has an accent, a symbol or an emoji.")
  })
}
