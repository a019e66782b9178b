// The line under the answer form has to say what the plain desk in model.tests would then do.
import random
import test_tabs { css }
import server/scenarios
import ./main { play }
import ./model { Answer, Desk, Step, Until }
import ./team { Team }
import ./voyage { Event, draw_step, sail_with }

with scenarios, test_tabs

// A held copy is taken to have gone on the day that it was copied.
fn once_copy_has_gone(desk: Desk) -> Desk {
  var later = copy desk
  if desk.held is some(held) {
    expect later.apply(:mark_sent(if held.day == desk.today { :today } else { :yesterday }), desk)
  }

  later
}

fn check_forecast(shown: Str, desk: Desk, number: Int, typed: Answer, until: Until) {
  var saved = copy desk
  expect saved.apply(:answer_until(number, typed, until), desk)
  (before, after) =
    (once_copy_has_gone(desk).draft().lines, once_copy_has_gone(saved).draft().lines)
  words = after.first_where(it => it.number == number)?.words
  expect shown.contains("There's room") == (words is not none)
  expect shown.contains("room for the full") == (words == typed.full)

  pushed_out =
    before.count(it => it.number != number and after.all(kept => kept.number != it.number))
  expect shown.contains(if pushed_out > 0 { "push out {pushed_out} " } else { "push out" })
    == (pushed_out > 0)

  has_gone = saved.questions[number - 1].sent_on.last() is some(some(_))
  expect shown.contains("has been sent") == has_gone

  later = once_copy_has_gone(saved)
  question = later.questions[number - 1]
  is_waiting = not question.is_set_aside and question.sent_on.last() is some(none)
  expect shown.contains("too early") == (is_waiting and question.ends_before(later.draft_day()))
}

// Up to two days pass, and then a copy is made. Anything may follow each copy, and the last may be
// held overnight.
fn draw_events(edit rng: random.Rng) -> List<Event> {
  var events = List<Event>()
  for days_left in reverse 0..=rng.below(3) {
    events.push(:prompt(:copy_draft))
    for _ in 0..rng.below(8) { events.push(:prompt(draw_step(edit rng))) }
    if days_left > 0 { events.extend([Event.prompt(:mark_sent(:today)), :midnight]) }
  }

  if rng.chance(0.3) { events.push(:midnight) }
  events
}

test "the forecast for any answer is what saving it would lead to" (seed: u32) {
  set_time_limit(5m)
  play(() => {
    var rng = random.new(seed)
    team = Team()
    desk = sail_with(team, draw_events(edit rng)).desk
    tab = team.ann.open_tab("/")
    for number in 1..=4 {
      tab.visit("/questions/{number}")
      for typed in Answer.all {
        tab.type("Full answer", typed.full)
        tab.type("Terse answer", typed.terse + if rng.chance(0.5) { " " } else { "" })
        until = [Until.no_day, :today, :tomorrow, :day_after][rng.below(4)]
        tab.type("Last day", typed.typed(until.day(desk.today)).last_day.map(it => "{it}") else "")
        check_forecast(tab.texts(css(".forecast")).join(""), desk, number, typed, until)
      }
    }
  })
}
