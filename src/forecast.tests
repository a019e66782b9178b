// The forecast is the line under the answer form. The cases that were worked out by hand come
// first, and then drawn runs, in which it has to say what the plain desk in model.tests would do.
import random
import test_tabs { BrowserTab, css }
import server/scenarios { becomes_true, wait }
import ./ending { fuel_left_out }
import ./last_day { three_routine_answers }
import ./main { play }
import ./model { Answer, Desk, Step, Until }
import ./questions
import ./sending
import ./team { Team, busy_day }
import ./voyage { Event, draw_step, sail_with }

with scenarios, test_tabs

fn forecast(tab: BrowserTab) -> Text { tab.texts(css(".forecast")).join("") }

fn forecast_for(tab: BrowserTab, terse_length: Int, full_length: Int) -> Text {
  tab.type("Terse answer", "x".repeat(terse_length))
  tab.type("Full answer", "x".repeat(full_length))
  forecast(tab)
}

// "RIG: Reef | WX: Gale Tue | FUEL: " takes 35 of the 44 characters.
test "an adviser is told, to the character, whether their answer would fit" {
  play(() => {
    tab = busy_day().ann.open_tab("/questions/4")
    expect forecast_for(tab, 0, 5) == ""
    expect forecast_for(tab, 9, 9) == "There's room for the full answer."
    expect forecast_for(tab, 9, 10) == "There's room for the terse answer."
    expect forecast_for(tab, each(10, 38), 50) == "There's no room in the next message."
    expect forecast_for(tab, 41, 50) == "Too long for any message. Trim the terse answer by 3."

    tab.visit("/questions/3")
    expect forecast_for(tab, 25, 25)
      == "There's room for the full answer. It would push out 1 other answer."
  })
}

test "an adviser is told when an answer is already on its way, or has gone" {
  play(() => {
    team = busy_day()
    id = team.copy_draft()
    expect team.ann.open_tab("/questions/3").has_text(css(".forecast"), "in the copied message")
    team.cora.send(Server.sending.mark_sent(id, none))
    tab = team.ann.open_tab("/questions/3")
    expect tab.has_text(css(".forecast"), "This has been sent.") and tab.is_visible("Sent Mar 1")

    // "RIG UPD: " takes 9.
    expect forecast_for(tab, 36, 36) == "Too long for any message. Trim the terse answer by 1."
  })
}

test "while a copy is held, an answer is measured against the message after it" {
  play(() => {
    team = busy_day()
    _ = team.copy_draft()
    tab = team.ann.open_tab("/questions/4")
    expect forecast_for(tab, 18, 18) == "There's room for the full answer."
    tab.visit("/questions/3")
    expect forecast_for(tab, 36, 36) == "Too long for any message. Trim the terse answer by 1."
  })
}

// Tomorrow, "RIG UPD: Tack | FUEL: " takes 23 of the 44 characters.
test "an adviser is allowed no room that another answer's UPD will need" {
  play(() => {
    team = busy_day()
    _ = team.copy_draft()
    team.answer(3, "Tack", "Tack")
    tab = team.ann.open_tab("/questions/4")
    expect forecast_for(tab, 22, 22) == "There's no room in the next message."
    expect forecast_for(tab, 21, 21).starts_with("There's room for the full answer.")
  })
}

test "an adviser isn't told that a sent answer will go, or that it won't have" {
  play(() => {
    team = busy_day()
    id = team.copy_draft()
    team.cora.send(Server.questions.set_aside(2, true))
    team.cora.send(Server.sending.mark_sent(id, none))
    tab = team.ann.open_tab("/questions/{each(2, 3)}")
    tab.type("Terse answer", tab.value("Terse answer") + each(" ", ""))
    expect tab.has_text(css(".forecast"), "This has been sent.")
  })
}

test "a copied or a sent answer is said to be so, and a change to it can't go while it's set aside" {
  play(() => {
    team = Team()
    team.answer(team.ask("WX"), "Gale Tue", "Gale Tue")
    id = team.copy_draft()
    team.cora.send(Server.questions.set_aside(1, true))
    tab = team.ann.open_tab("/questions/1")
    expect forecast(tab) == "This is in the copied message. A change would wait for the next."
    team.cora.send(Server.sending.mark_sent(id, none))
    expect becomes_true(15s, () => {
      forecast(tab) == "This has been sent. A change would wait as an update."
    })

    tab.type("Full answer", "Gale Wed")
    tab.type("Terse answer", "Gale Wed")
    expect forecast(tab) == "This won't go while the question is set aside."
    team.cora.send(Server.questions.set_aside(1, false))
    expect becomes_true(15s, () => forecast(tab) == "There's room for the full answer.")
    tab.click("Save answer")
    expect team.outlook().draft.text == "WX UPD: Gale Wed"
  })
}

test "the forecast goes by the day in the form, and follows midnight" {
  play(() => {
    team = three_routine_answers()
    wait(14h + 57m)
    tab = team.ann.open_tab("/questions/1")
    expect forecast(tab) == "There's no room in the next message."
    tab.type("Last day", "2027-02-28")
    expect forecast(tab) == "That last day is too early for the next message, on Mar 1."
    tab.type("Last day", "2027-03-01")
    expect forecast(tab) == "There's room for the full answer. It would push out 1 other answer."

    wait(5m)
    expect forecast(tab) == "That last day is too early for the next message, on Mar 2."
    tab.type("Last day", "")
    expect forecast(tab) == "There's room for the full answer."
  })
}

test "today is too early once its message is copied, and a new day doesn't recall what's in that" {
  play(() => {
    team = three_routine_answers()
    id = team.copy_draft()
    has_gone = each(false, true)
    if has_gone { team.cora.send(Server.sending.mark_sent(id, none)) }
    tab = team.ann.open_tab("/questions/1")
    tab.type("Last day", "2027-03-01")
    expect forecast(tab) == "That last day is too early for the next message, on Mar 2."

    tab.visit("/questions/2")
    tab.type("Last day", "2027-03-05")
    expect forecast(tab)
      == if has_gone {
        "This has been sent. A new last day won't send it again."
      } else {
        "This is in the copied message. A new last day won't change that."
      }
  })
}

test "the forecast keeps room for the ending" {
  play(() => {
    tab = fuel_left_out().ann.open_tab("/questions/2")
    tab.type("Full answer", "Gale Tue, 35kt SSW")
    expect tab.texts(css(".forecast")) == ["There's room for the full answer."]
    tab.type("Full answer", "Gale Tue, 35 kt SSW")
    expect tab.texts(css(".forecast")) == ["There's room for the terse answer."]
  })
}

// A held copy is taken to have gone on the day that it was copied.
fn once_copy_has_gone(desk: Desk) -> Desk {
  var later = copy desk
  if desk.held is some(held) {
    expect later.apply(:mark_sent(if held.day == desk.today { :today } else { :yesterday }), desk)
  }

  later
}

fn check_forecast(shown: Str, desk: Desk, number: Int, typed: Answer, until: Until) {
  var saved = copy desk
  expect saved.apply(:answer_until(number, typed, until), desk)
  (before, after) =
    (once_copy_has_gone(desk).draft().lines, once_copy_has_gone(saved).draft().lines)
  words = after.first_where(it => it.number == number)?.words
  expect shown.contains("There's room") == (words is not none)
  expect shown.contains("room for the full") == (words == typed.full)

  pushed_out =
    before.count(it => it.number != number and after.all(kept => kept.number != it.number))
  expect shown.contains(if pushed_out > 0 { "push out {pushed_out} " } else { "push out" })
    == (pushed_out > 0)

  has_gone = saved.questions[number - 1].sent_on.last() is some(some(_))
  expect shown.contains("has been sent") == has_gone

  later = once_copy_has_gone(saved)
  question = later.questions[number - 1]
  is_waiting = not question.is_set_aside and question.sent_on.last() is some(none)
  expect shown.contains("too early") == (is_waiting and question.ends_before(later.draft_day()))
}

// Up to two days pass, and then a copy is made. Anything may follow each copy, and the last may be
// held overnight.
fn draw_events(edit rng: random.Rng) -> List<Event> {
  var events = List<Event>()
  for days_left in reverse 0..=rng.below(3) {
    events.push(:prompt(:copy_draft))
    for _ in 0..rng.below(8) { events.push(:prompt(draw_step(edit rng))) }
    if days_left > 0 { events.extend([Event.prompt(:mark_sent(:today)), :midnight]) }
  }

  if rng.chance(0.3) { events.push(:midnight) }
  events
}

test "the forecast for any answer is what saving it would lead to" (seed: u32) {
  set_time_limit(5m)
  play(() => {
    var rng = random.new(seed)
    team = Team()
    desk = sail_with(team, draw_events(edit rng)).desk
    tab = team.ann.open_tab("/")
    for number in 1..=4 {
      tab.visit("/questions/{number}")
      for typed in Answer.all {
        tab.type("Full answer", typed.full)
        tab.type("Terse answer", typed.terse + if rng.chance(0.5) { " " } else { "" })
        until = [Until.no_day, :today, :tomorrow, :day_after][rng.below(4)]
        tab.type("Last day", typed.typed(until.day(desk.today)).last_day.map(it => "{it}") else "")
        check_forecast(forecast(tab), desk, number, typed, until)
      }
    }
  })
}
