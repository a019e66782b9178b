// Every screen has to say the same of a question as the plain desk in model.tests.
import random
import test_tabs { css }
import server/scenarios
import ./main { play }
import ./model { Desk, Question, Until }
import ./team { Team }
import ./voyage { Event, draw_step, sail_with }

with scenarios, test_tabs

fn title(question: Question, desk: Desk) -> Text {
  if question.is_set_aside { return "Set aside" }
  newest = question.sent_on.last() else return "Needs an answer"
  if newest is not none { return "Sent" }
  if question.ends_before(desk.draft_day()) { "Out of date" } else { "Waiting to go" }
}

// Most answers get a last day, which midnight or the day's message may then overtake.
fn draw_events(edit rng: random.Rng) -> List<Event> {
  var events = List<Event>()
  for number in 1..=3 {
    events.push(:prompt(:set_last_day(number, [Until.today, :tomorrow, :no_day][rng.below(3)])))
  }

  for planned in [Event.midnight, :prompt(:copy_draft), :prompt(:mark_sent(:today)), :midnight] {
    for _ in 0..rng.below(3) { events.push(:prompt(draw_step(edit rng))) }
    if rng.chance(0.6) { events.push(planned) }
  }

  events
}

test "the desk, the table and a question's page agree on how it stands" (seed: u32) {
  set_time_limit(5m)
  play(() => {
    var rng = random.new(seed)
    team = Team()
    desk = sail_with(team, draw_events(edit rng)).desk
    titles = desk.questions.map(it => title(it, desk))
    out_of_date = desk.questions.filter(it => title(it, desk) == "Out of date").map(it => it.label)
    tab = team.ann.open_tab("/")
    expect tab.texts(css("#out-of-date .label")).sorted() == out_of_date.sorted()

    tab.click("Questions")
    expect tab.texts(css("tbody .status")) == titles.reversed()
    for at, question in desk.questions {
      tab.click(question.label)
      expect tab.texts(css(".question-header .status")) == [titles[at]]
      tab.click("Questions")
    }
  })
}
