// Runs of several days, in which the real server has to agree with model.tests after every step.
import calls { Edit, Seen }
import random
import time
import server/scenarios { kill, move_clock, start }
import ../share/answer_form { Typed }
import ../share/urgency { Urgency }
import ./account { signed_in }
import ./answers { Versions }
import ./dispatch { Outlook }
import ./logbook
import ./main { play }
import ./model { Answer, Desk, Name, Question, Sight, StatedDay, Step, Until, Words, first_day }
import ./notes
import ./passage { Details }
import ./questions { Asked }
import ./sending
import ./team { Team }

with scenarios

// What someone's screen was given, and the model as it was then. `copy_ids` has the newest first.
pub data Screen { outlook: Outlook, desk: Desk, copy_ids: List<Text> = [] }

fn Screen.refreshed(self, team: Team, desk: Desk) -> Screen {
  var screen = Screen { outlook: team.outlook(), desk, copy_ids: @copy_ids }
  if screen.outlook.copied is some(held) and not @copy_ids.has(held.id) {
    screen.copy_ids.insert(0, held.id)
  }

  screen
}

// Enters the model's questions, all but the last with an answer.
fn set_sail(team: Team) -> Desk {
  var desk = Desk { questions: [], allowance: 40 }
  team.set_allowance(40)
  for at, urgency in [Urgency.low, :urgent, :urgent, :critical] {
    label = "Q{at + 1}"
    _ = team.cora.send(Server.questions.add("Why?", urgency, none))
    desk.questions.push(Question { label, urgency })
  }

  for step in [Step.answer(1, :long), :answer(2, :expandable), :answer(3, :expandable)] {
    screen = Screen { outlook: team.outlook(), desk }
    expect attempt(team, step, screen) and desk.apply(step, screen.desk)
  }

  desk
}

// Makes the one call that the page would, and returns false if the server refuses it.
pub fn attempt(team: Team, step: Step, screen: Screen) -> Bool {
  make_call(team, step, screen) catch e {
    expect e.kind is :invalid or e.code == "changed_elsewhere"
    return false
  }

  true
}

fn make_call(team: Team, step: Step, screen: Screen) {
  Screen { outlook, desk, copy_ids } = screen
  copy_id = outlook.copied?.id else "no copy"
  match step {
    :answer(number, answer) => save(team, desk, number, answer, desk.questions[number - 1].last_day)
    :answer_until(number, answer, until) => save(team, desk, number, answer, until.day(desk.today))
    :set_last_day(number, until) =>
      save(team, desk, number, desk.questions[number - 1].answer, until.day(desk.today))
    :note(number) => team.ann.send(Server.notes.add(number, "Between us"))
    :set_urgency(number, urgency) => {
      was = asked(desk.questions[number - 1])
      _ = team.cora.send(Server.questions.update(number, Edit.of(was, Asked { ..was, urgency })))
    }
    :relabel(number, name) => {
      was = asked(desk.questions[number - 1])
      change = Edit.of(was, Asked { ..was, label: name.name.upper_ascii() })
      _ = team.cora.send(Server.questions.update(number, change))
    }
    :reword(number, words) => {
      was = asked(desk.questions[number - 1])
      change = Edit.of(was, Asked { ..was, text: words.text })
      _ = team.cora.send(Server.questions.update(number, change))
    }
    :confirm(number) => {
      was = desk.questions[number - 1]
      versions = Versions { rewordings: was.rewordings, revision: was.sent_on.size }
      team.ann.send(Server.answers.confirm(number, Seen.of(versions)))
    }
    :set_aside(number, is_set_aside) =>
      team.cora.send(Server.questions.set_aside(number, is_set_aside))
    :send_again(number) => {
      revision = desk.questions[number - 1].sent_on.size
      team.cora.send(Server.answers.send_again(number, Seen.of(revision)))
    }
    :set_allowance(allowance) => {
      was = Details { boat: "", sailor: "", route: "", allowance: desk.allowance }
      _ = team.cora.send(Server.passage.update(Edit.of(was, Details { ..was, allowance })))
    }
    :copy_draft => _ = team.cora.send(Server.sending.copy_draft(Seen.of(outlook.draft.outline())))
    :discard => team.cora.send(Server.sending.discard(copy_id))
    :mark_sent(stated) => team.cora.send(Server.sending.mark_sent(copy_id, date(stated, outlook)))
    :mark_earlier(ago, stated) => {
      id = copy_ids.get(ago) else "no copy"
      team.cora.send(Server.sending.mark_sent(id, date(stated, outlook)))
    }
  }
}

fn save(team: Team, desk: Desk, number: Int, answer: Answer?, last_day: Int?) {
  question = desk.questions[number - 1]
  was = question.answer?.typed(question.last_day) else Typed {}
  _ = team.ann.send(
    Server.answers.save(
      number,
      Seen.of(question.rewordings),
      Edit.of(was, answer?.typed(last_day) else Typed {}),
    )
  )
}

fn date(stated: StatedDay, outlook: Outlook) -> time.Date? {
  match stated {
    :unstated => none
    :yesterday => outlook.today.plus_days(-1)
    :today => outlook.today
  }
}

fn asked(question: Question) -> Asked {
  Asked { label: question.label, text: question.words.text, urgency: question.urgency }
}

pub fn sight_of(team: Team) -> Sight {
  (outlook, listed) = (team.outlook(), team.ann.send(Server.questions.list()))
  log = team.ann.send(Server.logbook.list())
  discarded = team.cora.send(Server.logbook.discarded()).copies
  Sight {
    draft: outlook.draft.text,
    held: outlook.copied?.message.text,
    discarded: discarded.map(it => it.text),
    out_of_date_in_held: outlook.copied?.message.out_of_date_labels(outlook.today),
    out_of_date_in_discarded: discarded.map(it => it.out_of_date_labels),
    sent_today: outlook.sent_today?.text,
    log: log.map(it => (it.day.day_number() - first_day, it.message.text)),
    reworded_in_log: log.map(it => it.reworded),
    late_in_log: log.map(it => it.message.out_of_date_labels(it.day)),
    statuses: listed.map(it => it.status),
    rechecks: listed.map(it => it.needs_recheck),
    last_days: listed.map(it => it.last_day.map(day => day.day_number() - first_day)),
    sent_on: listed.map(question => {
      history = team.ann.send(Server.answers.history(question.number)).reversed()
      history.map(it => it.sent_on.map(day => day.day_number() - first_day))
    }),
  }
}

// A step that's `late` is taken from the screen as it was before the step ahead of it.
pub type Event = prompt(Step) | late(Step) | midnight | crash

fn sail(events: [Event]) -> Desk { sail_with(Team(), events).desk }

pub fn sail_with(first_team: Team, events: [Event]) -> Screen {
  var team = copy first_team
  var desk = set_sail(team)
  var earlier = Screen { outlook: team.outlook(), desk }
  for event in events {
    current = earlier.refreshed(team, desk)
    match event {
      :prompt(step) => expect attempt(team, step, current) == desk.apply(step, current.desk)
      :late(step) => expect attempt(team, step, earlier) == desk.apply(step, earlier.desk)
      :midnight => {
        move_clock(24h)
        desk.today += 1

        // A sign-in lasts 30 days.
        if desk.today % 28 == 0 {
          team = Team { cora: signed_in("cora"), ann: signed_in("ann") }
        }
      }
      :crash => {
        kill()
        start([])
      }
    }

    expect sight_of(team) == desk.sight()
    earlier = current
  }

  earlier.refreshed(team, desk)
}

// Generated lists are too short to reach a third message, so these are drawn. Each day has a try at
// copying and at marking it sent, with anything at all before, between and after them. On some
// days the copy is discarded first.
fn draw_days(seed: u32, days: Int) -> List<Event> {
  var rng = random.new(seed), events = List<Event>()
  for _ in 0..days {
    stated: StatedDay = if rng.chance(0.3) { :unstated } else { :today }
    marking: List<Event> = if rng.chance(0.3) {
      [:prompt(:discard), :prompt(:mark_earlier(0, stated))]
    } else {
      [:prompt(:mark_sent(stated))]
    }

    for planned in [Event.prompt(:copy_draft)] + marking + [Event.midnight] {
      for _ in 0..rng.below(5) { events.push(draw_event(edit rng)) }
      if planned is :midnight or rng.below(5) > 0 { events.push(planned) }
    }
  }

  events
}

fn draw_event(edit rng: random.Rng) -> Event {
  match rng.below(40) {
    0 => :crash
    1..=10 => :late(draw_step(edit rng))
    else => :prompt(draw_step(edit rng))
  }
}

pub fn draw_step(edit rng: random.Rng) -> Step {
  number = 1 + rng.below(4)
  match rng.below(26) {
    0..=3 => :answer(number, Answer.all[rng.below(Answer.all.size)])
    4 => :note(number)
    5 => :set_urgency(number, Urgency.all[rng.below(Urgency.all.size)])
    6 => :relabel(number, Name.all[rng.below(Name.all.size)])
    7 | 8 => :set_aside(number, rng.below(3) == 0)
    9 | 10 => :send_again(number)
    11 => :set_allowance(20 + rng.below(51))
    12 => :copy_draft
    13 => :discard
    14 | 15 => :mark_earlier(rng.below(3), StatedDay.all[rng.below(StatedDay.all.size)])
    16 | 17 => :reword(number, Words.all[rng.below(Words.all.size)])
    18 => :confirm(number)
    19..=21 => :answer_until(
      number,
      Answer.all[rng.below(Answer.all.size)],
      Until.all[rng.below(Until.all.size)],
    )
    22 | 23 => :set_last_day(number, Until.all[rng.below(Until.all.size)])
    else => :mark_sent(StatedDay.all[rng.below(StatedDay.all.size)])
  }
}

test "over several days, the log and what's waiting agree with a plain desk" (seed: u32) {
  set_time_limit(5m)
  play(() => { _ = sail(draw_days(seed, 6)) })
}

// This also shows that the drawn days get somewhere, and aren't all refusals.
test "a crossing of three weeks agrees with a plain desk" {
  set_time_limit(2m)
  play(() => {
    sent = sail(draw_days(1, 21)).sight().log.map(it => it.1)
    expect sent.size >= 12
    expect sent.any(text => text.contains(" UPD: ")) and sent.any(text => text.contains(" | "))
    expect sent.any(text => text.ends_with(" more"))
  })
}

test "a few steps of any kind agree with a plain desk" (events: List<Event>) {
  set_time_limit(5m)
  play(() => { _ = sail(events) })
}

test "a copy that's forgotten for a month can still be marked sent" {
  month = List.filled(30, Event.midnight)
  play(() => {
    desk = sail([Event.prompt(:copy_draft)] + month + [Event.prompt(:mark_sent(:yesterday))])
    expect desk.sight().log == [(29, "Q2: Reef at once | Q3: Reef | +1 more")]
  })
}
