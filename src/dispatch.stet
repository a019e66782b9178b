// Where the day's message stands. sending.stet moves it along.
import time
import server/backend { Now, User }
import ../share/message { Entry, Message }
import ../share/packing
import ./access
import ./account
import ./meaning { is_in_date, is_waiting, is_waiting_answer }
import ./state { State }
import ./thread

pub data ShownCopy { id: Text, message: Message, copied_by: Text, copied_at: Moment }

// The next message is the one that will be copied next, so it comes after any held copy.
// `next_in_line` has the answers that will be waiting for it, and `next_day` is the first day that
// it could go.
pub data Outlook {
  today: time.Date,
  next_in_line: List<Entry>,
  next_day: time.Date,
  draft_day: time.Date,
  draft: Message,
  copied: ShownCopy?,
  sent_today: Message?,
}

export query outlook(user: User, now: Now, db: State) -> Outlook {
  // The desk is given the real draft, the held copy under its own id, and today's frozen message.
  claim succeeds and result.draft == draft(db, time.date(now))
  claim succeeds and result.draft_day.day_number() == meaning.draft_day_number(db, time.date(now))
  claim succeeds
    and result.copied.map(it => (it.id, it.message)) == db.copied.map(it => (it.id, it.message))
  claim succeeds and result.sent_today == db.sent.row(time.date(now))?.copied.message

  today = time.date(now)
  Outlook {
    today,
    next_in_line: next_in_line(db, user, today),
    next_day: next_day(db, user, today),
    draft_day: draft_day(db, today),
    draft: draft(db, today),
    copied: access.copied(db, user).map(saved => ShownCopy {
      id: saved.id,
      message: saved.message,
      copied_by: account.name_of(db, saved.copied_by),
      copied_at: saved.copied_at,
    }),
    sent_today: access.sent_on(db, user, today)?.copied.message,
  }
}

// This spares the Questions table the whole outlook, which carries every waiting answer.
export query day_of_draft(_user: User, now: Now, db: State) -> time.Date {
  claim succeeds and result.day_number() == meaning.draft_day_number(db, time.date(now))

  draft_day(db, time.date(now))
}

// Every waiting answer, once, and no other.
fn waiting(db: State) -> List<Entry> {
  claim every entry in result { is_waiting_answer(db, entry) }
  claim result.map(entry => entry.number) == meaning.waiting_numbers(db)
  claim packing.has_one_per_question(result)
  claim every number: Int {
    every revision: Int {
      if is_waiting(db, number, revision) { result.any(entry => entry.key() == (number, revision)) }
    }
  }

  threads = thread.all_threads(db)
  prove every found in threads { found.offers_what_waits(db) } by {
    thread.saved_thread_offers_what_waits(db, found)
  }

  prove every found in threads {
    (found.waiting_entry() is not none) == meaning.has_waiting_answer(db, found.number)
  }

  threads.filter_map(found => found.waiting_entry())
}

// Every waiting answer that isn't out of date, once, and no other.
fn eligible(db: State, today: time.Date) -> List<Entry> {
  claim every entry in result {
    is_waiting_answer(db, entry) and is_in_date(db, entry.number, today)
  }

  claim packing.has_one_per_question(result)
  claim every number: Int {
    every revision: Int {
      if is_waiting(db, number, revision) and is_in_date(db, number, today) {
        result.any(entry => entry.key() == (number, revision))
      }
    }
  }

  claim result.map(entry => entry.number)
    == meaning.waiting_numbers(db).filter(number => is_in_date(db, number, today))

  message.in_date(waiting(db), draft_day(db, today))
}

// An answer that has been revised since it was copied will need room for UPD by then.
fn next_in_line(db: State, user: User, today: time.Date) -> List<Entry> {
  copied = access.copied(db, user) else return waiting(db)
  access.threads(db, user).filter_map(it => it.once_sent(copied.message, today).waiting_entry())
}

// A copy from an earlier day may have gone then, which would leave today free.
fn next_day(db: State, user: User, today: time.Date) -> time.Date {
  is_copied_today = access.copied(db, user) is some(held) and time.date(held.copied_at) == today
  if is_copied_today { day_after(today) } else { draft_day(db, today) }
}

// The draft is the same for everyone, and `State.rules` holds each new copy to it.
pub fn draft(db: State, today: time.Date) -> Message {
  // Notes never go to the boat.
  claim never uses access.notes

  claim result == packing.compose(eligible(db, today), db.passage.allowance)
  claim every part in result.parts {
    is_waiting_answer(db, part.entry) and is_in_date(db, part.entry.number, today)
  }

  claim packing.has_one_per_question(result.parts.map(part => part.entry))

  // The sailor is never told a wrong number, or of more when there are none.
  claim result.text == message.text(result.parts) or {
    count = meaning.count_left_out(db, today, result)
    count > 0 and result.text.bytes == message.text(result.parts).bytes + " | +{count} more".bytes
  }

  entries = eligible(db, today)
  composed = packing.compose(entries, db.passage.allowance)
  spec kept = composed.parts.map(part => part.entry)
  prove packing.count_left_out(entries, kept)
    == entries.count(entry => composed.parts.all(part => part.entry.number != entry.number))
  prove packing.count_left_out(entries, kept) == entries
    .map(entry => entry.number)
    .count(number => composed.parts.all(part => part.entry.number != number))
  prove packing.count_left_out(entries, kept) == meaning.count_left_out(db, today, composed)
  composed
}

// The day that the draft is for.
pub fn draft_day(db: State, today: time.Date) -> time.Date {
  claim result.day_number() == meaning.draft_day_number(db, today)

  if db.sent.has(today) { day_after(today) } else { today }
}

fn day_after(day: time.Date) -> time.Date { day.plus_days(1) else panic("the calendar has ended") }
