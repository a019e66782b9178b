import tasks
import server/scenarios { kill, start, wait }
import ../share/message { Allowance, Entry, Message }
import ../share/packing
import ../share/sms
import ../share/wording { Wording }
import ./main { play }
import ./people { invited }
import ./team { Team, busy_day, busy_day_text }

with scenarios

test "the copy is frozen, and an answer that's left out or since revised stays waiting" {
  play(() => {
    team = busy_day()
    id = team.copy_draft()
    team.answer(2, "Gale Wed", "Gale from the west on Wednesday")
    team.answer(4, "Ok", "Ok")
    kill()
    start([])
    team.cora.send(Server.sending.mark_sent(id, none))
    expect team.outlook().sent_today?.text == busy_day_text
    expect team.statuses() == [:waiting, :waiting, :sent, :waiting]
    expect team.outlook().draft.text == "WX UPD: Gale Wed | FUEL: Ok | +1 more"

    team.answer(3, "Tack", "Tack")
    team.set_allowance(20)
    expect team.outlook().sent_today?.text == busy_day_text
    expect team.outlook().draft.text == "RIG UPD: Tack"
  })
}

test "a draft that has changed, or is forged or empty, can't be copied" {
  play(() => {
    team = Team()
    expect team.copy_draft() fails e and e.message == "There's nothing to send yet."
    team.answer(team.ask("RIG"), "Reef", "Reef")
    earlier = team.outlook().draft
    team.answer(1, "Tack", "Tack")
    forged = Message { ..team.outlook().draft, text: "RIG: Abandon ship" }
    for seen in [earlier, forged] {
      expect team.cora.send(Server.sending.copy_draft(Seen.of(seen.outline()))) fails e
        and e.message.starts_with("The draft has just changed.")
    }

    expect team.outlook().copied is none
  })
}

test "the next message waits for midnight UTC" {
  play(() => {
    team = busy_day()
    team.send_message()
    wait(14h + 55m)
    expect team.copy_draft() fails e and e.message.starts_with("Today's message has been sent.")
    wait(5m)
    team.send_message()
    expect team.outlook().sent_today?.text == "CAT: The cat is well"
  })
}

test "a copy from yesterday needs its day, and then doesn't use up today's message" {
  play(() => {
    team = busy_day()
    (id, monday) = (team.copy_draft(), team.outlook().today)
    wait(24h)
    expect team.cora.send(Server.sending.mark_sent(id, none)) fails e
      and e.message.ends_with("Say which day it went.")
    for days in [-1, 2, 9_999] {
      expect team.cora.send(Server.sending.mark_sent(id, monday.plus_days(days))) fails e
        and e.message.starts_with("It can't have gone")
    }

    team.cora.send(Server.sending.mark_sent(id, monday))
    expect team.outlook().sent_today is none
    team.send_message()
  })
}

test "a coordinator is told if their message is already logged under another day" {
  play(() => {
    team = busy_day()
    (id, monday) = (team.copy_draft(), team.outlook().today)
    wait(24h)
    invited("dev", :coordinator).0.send(Server.sending.mark_sent(id, monday))
    expect team.cora.send(Server.sending.mark_sent(id, monday.plus_days(1))) fails e
      and e.message == "That message has already been marked sent, on 2027-03-01."
    team.cora.send(Server.sending.mark_sent(id, each(none, some(monday))))
  })
}

test "a late press on a discarded copy does nothing to a newer one" {
  play(() => {
    team = busy_day()
    first = team.copy_draft()
    team.cora.send(Server.sending.discard(first))
    second = team.copy_draft()
    expect team.cora.send(Server.sending.mark_sent(first, none)) fails e
      and e.message.starts_with("cora has copied another message.")
    team.cora.send(Server.sending.discard(first))
    expect team.outlook().copied?.id == second and not team.statuses().has(:sent)

    for _ in 0..2 { team.cora.send(Server.sending.mark_sent(second, none)) }
    expect team.cora.send(Server.sending.discard(second)) fails e
      and e.message.contains("already been marked sent")
  })
}

test "the allowance can't be lowered below a message that's on its way" {
  play(() => {
    team = busy_day()
    _ = team.copy_draft()
    team.set_allowance(50)
    expect team.set_allowance(43) fails e and e.message.starts_with("A message of 44 characters")
    team.set_allowance(44)
  })
}

test "an adviser can't copy, discard or send" {
  play(() => {
    team = busy_day()
    copying = Server.sending.copy_draft(Seen.of(team.outlook().draft.outline()))
    expect team.ann.send(copying) fails e and e.kind is :forbidden
    id = team.copy_draft()
    expect team.ann.send(Server.sending.discard(id)) fails e and e.kind is :forbidden
    expect team.ann.send(Server.sending.mark_sent(id, none)) fails e and e.kind is :forbidden
  })
}

// The parameter is only there so that each of its values is run in another order of the tasks.
test "of two coordinators who copy at once, one succeeds" (_order: u32) {
  set_time_limit(5m)
  play(() => {
    team = busy_day()
    coordinators = [copy team.cora, invited("dev", :coordinator).0]
    copying = Server.sending.copy_draft(Seen.of(team.outlook().draft.outline()))
    simulate(only: [], () => {
      replies = tasks.map_index(2, i => coordinators[i].post_call(copying))
      expect replies.count(reply => reply.contains("has already copied a message")) == 1
    })

    expect team.outlook().copied?.message.text == busy_day_text
  })
}

test "a message and its answers are marked sent together, even if the server or its disk fails" {
  play(() => {
    team = busy_day()
    marking = Server.sending.mark_sent(team.copy_draft(), none)
    _ = simulate(() => team.cora.post_call(marking))
    expect team.statuses().has(:sent) == (team.outlook().sent_today is not none)
    team.cora.send(marking)
    expect team.outlook().sent_today?.text == busy_day_text
    expect team.statuses() == [:waiting, :sent, :sent, :unanswered]
  })
}

// Q1 to Q9 take 9 characters each, Q10 to Q99 take 10, and the rest 11, less one separator.
test "the largest allowance can be filled from the longest answers" {
  set_time_limit(2m)
  play(() => {
    team = Team()
    team.set_allowance(2_000)
    for number in 1..=220 { team.answer(team.ask("Q{number}"), "y", "⛵".repeat(2_000)) }
    team.send_message()
    expect team.outlook().sent_today.map(it => sms.length(it.text)) == 2_000
    expect team.statuses().count(it => it is :sent) == 192
  })
}

// With the shortest labels, a message has room for 226 answers.
test "a draft of the most answers, each as large as can be, can be copied" {
  set_time_limit(2m)
  play(() => {
    team = Team()
    team.set_allowance(2_000)
    symbols = "ABCDEFGHIJKLMNOPQRSTUVWXYZ0123456789".chars.list().map(it => "{it}")
    labels = symbols + symbols.flat_map(first => symbols.map(second => first + second))
    for label in labels[..254] { team.answer(team.ask(label), "👍", "👍".repeat(2_000)) }
    team.send_message()
    expect team.outlook().sent_today.map(it => sms.length(it.text)) == 1_994
  })
}

// That's 40 KB at the largest allowance, which is far below the server's limit.
test "the call that copies a draft is no larger than its allowance calls for" (
  lengths: List<u16>,
  allowance: Allowance,
) {
  var waiting = List<Entry>()
  for number, length in lengths {
    wording = Wording { full: "👍".repeat(1 + length % 2_000), terse: "👍" }
    waiting.push(Entry { number, revision: 1, heading: "Q: ", urgency: :low, wording })
  }

  draft = packing.compose(waiting, allowance)
  expect Server.sending.copy_draft(Seen.of(draft.outline())).body.size <= 20 * allowance
}
