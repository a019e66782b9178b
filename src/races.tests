// Several people act at once, from the same screen. Their replies, and the desk that they leave,
// have to be what the model gives for their steps one at a time, in some order.
import random
import tasks
import server/scenarios
import ./main { play }
import ./model { Desk, Sight, Step }
import ./team { Team }
import ./voyage { Event, attempt, draw_step, sail_with, sight_of }

with scenarios

// Takes the `earlier` steps in turn, and then the others at once.
fn race(earlier: [Step], steps: [Step]) -> Sight {
  team = Team()
  screen = sail_with(team, earlier.map(step => Event.prompt(step)))
  replies = simulate(only: [], () => {
    tasks.map_index(steps.size, i => (steps[i], attempt(team, steps[i], screen)))
  })

  sight = sight_of(team)
  expect is_explained(screen.desk, screen.desk, replies, sight)
  sight
}

// Each reply says whether its step was accepted.
fn is_explained(desk: Desk, seen: Desk, replies: [(Step, Bool)], sight: Sight) -> Bool {
  if replies.is_empty() { return desk.sight() == sight }
  for at, (step, was_accepted) in replies {
    var next = copy desk
    if next.apply(step, seen) != was_accepted { continue }
    if is_explained(next, seen, replies[..at] + replies[at + 1..], sight) { return true }
  }

  false
}

const seen_text: Text = "Q2: Reef at once | Q3: Reef | +1 more"

// `_order` is only there so that each of its values is run in another order of the tasks.
test "an answer that's saved during the copy is never in it, and stays waiting" (_order: u32) {
  set_time_limit(5m)
  play(() => {
    sight = race([], [:copy_draft, :answer(2, :short), :answer(4, :short)])
    expect sight.held is none or sight.held == seen_text
    expect sight.draft == "Q4: Ok | Q2: Ok | Q3: Reef | +1 more"
  })
}

test "an answer that's saved as the message is marked sent stays waiting" (_order: u32) {
  set_time_limit(5m)
  play(() => {
    sight = race([:copy_draft], [:mark_sent(:unstated), :answer(2, :short), :mark_sent(:today)])
    expect sight.log == [(0, seen_text)]
    expect sight.sent_on == [[none], [some(0), none], [some(0)], []]
    expect sight.draft == "Q2 UPD: Ok | Q1: Steer 270° by Wed"
  })
}

test "a copy that's discarded as it's marked sent still goes whole" (_order: u32) {
  set_time_limit(5m)
  play(() => {
    sight = race([:copy_draft], [:mark_sent(:unstated), :discard, :set_allowance(20)])
    expect sight.held is none and sight.log == [(0, seen_text)]
    expect sight.statuses[1..3].all(status => status is :sent)
  })
}

test "of two discarded copies that are marked sent at once, just one is logged" (_order: u32) {
  set_time_limit(5m)
  play(() => {
    earlier: [Step] = [:copy_draft, :discard, :answer(4, :short), :copy_draft, :discard]
    sight = race(earlier, [:mark_earlier(0, :today), :mark_earlier(1, :today), :relabel(4, :wx)])
    expect sight.log.size == 1
  })
}

test "a question that's reworded as its answer is confirmed still needs a recheck" (_order: u32) {
  set_time_limit(5m)
  play(() => {
    sight = race([:reword(2, :corrected)], [:confirm(2), :reword(2, :original), :copy_draft])
    expect sight.rechecks == [false, true, false, false] and sight.held == seen_text
  })
}

test "an answer that's saved as its question is reworded is refused, or needs a recheck" (
  _order: u32,
) {
  set_time_limit(5m)
  play(() => {
    sight = race([], [:answer(4, :short), :reword(4, :corrected), :note(4)])
    expect sight.rechecks[3] or sight.statuses[3] is :unanswered
  })
}

test "a last day that's changed as the message is marked sent doesn't change what went" (
  _order: u32,
) {
  set_time_limit(5m)
  play(() => {
    sight = race(
      [:copy_draft],
      [:mark_sent(:unstated), :set_last_day(2, :today), :set_last_day(1, :today)],
    )
    expect sight.log == [(0, seen_text)] and sight.draft == ""
    expect sight.statuses == [:waiting, :sent, :sent, :unanswered]
  })
}

test "any two steps can race with copying or marking the message" (seed: u32) {
  set_time_limit(5m)
  var rng = random.new(seed)
  var earlier = List.filled_by(rng.below(4), _ => draw_step(edit rng))
  var steps = List.filled_by(2, _ => draw_step(edit rng))
  if rng.chance(0.5) {
    steps.push(:copy_draft)
  } else {
    earlier.push(:copy_draft)
    steps.push(:mark_sent(:unstated))
  }

  rng.shuffle(edit steps)
  play(() => { _ = race(earlier, steps) })
}
