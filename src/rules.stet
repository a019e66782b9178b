// The tests behind `State.rules`. Each compares the data before a change with the data after it.
import time
import server/saved_state { Tx }
import ../share/last_day { is_out_of_date_on }
import ../share/message { Entry, Message, Part }
import ../share/packing
import ../share/sms
import ../share/tidying { tidy }
import ../share/wording { Wording }
import ./dispatch
import ./meaning
import ./roles
import ./state { Copied, Revision, State }

pub fn only_coordinators_coordinate(before: State, after: State, tx: Tx) -> Bool {
  roles.coordinates(tx.role)
    or (after.names.all_changes(before.names, (id, _, _) => id == tx.user_id)
      and after.questions.all_changes(before.questions, (_, _, _) => false)
      and after.passage == before.passage
      and after.copied == before.copied
      and after.discarded.all_changes(before.discarded, (_, _, _) => false)
      and after.sent.all_changes(before.sent, (_, _, _) => false))
}

pub fn everyone_signs_their_own_name(before: State, after: State, tx: Tx) -> Bool {
  after.questions.all_new_values(before.questions, it => it.entered_by, id => id == tx.user_id)
    and after.revisions.all_new_values(before.revisions, it => it.author_id, id => id == tx.user_id)
    and after.notes.all_new_values(before.notes, it => it.owner, id => id == tx.user_id)
    and after.sent.all_new_values(before.sent, it => it.marked_by, id => id == tx.user_id)
    and (after.copied == before.copied
      or after.copied is none
      or after.copied?.copied_by == tx.user_id)
}

// All that can happen to a revision is that it's sent.
pub fn record_is_kept(before: State, after: State) -> Bool {
  after.questions.all_changes(before.questions, (_, _, question) => question is not none)
    and after.notes.all_old_rows(before.notes, _ => false)
    and after.sent.all_old_rows(before.sent, _ => false)
    and after.revisions.all_changes(before.revisions, (_, old_row, new_row) => {
      was = old_row else return true
      new_row is some(now) and was == Revision { ..now, sent_on: none }
    })
}

// A revision that was slipped in behind the newest would never be offered to the boat.
pub fn new_revisions_come_last(before: State, after: State) -> Bool {
  after.revisions.all_changes(before.revisions, ((number, revision), old_row, _) => {
    old_row is not none
      or (after.questions.has(number) and has_none_after(before, number, revision))
  })
}

fn has_none_after(db: State, number: Int, revision: Int) -> Bool {
  claim result == meaning.is_newest(db, number, revision)

  revisions_of(db, number).all(((key, _)) => key.1 <= revision)
}

// The rules' own reading of a question's revisions. It mustn't share thread.stet's, which it
// checks.
fn revisions_of(db: State, number: Int) -> List<((Int, Int), Revision)> {
  // It has all of this question's and no others, and ends with the newest.
  claim every (key, saved) in result {
    key.0 == number and db.revisions.row((number, key.1)) == saved
  }

  claim every revision: Int {
    db.revisions.row((number, revision)) is none or result.any(row => row.0 == (number, revision))
  }

  claim if result.last() is some((key, _)) { meaning.is_newest(db, number, key.1) }

  db.revisions.all().under(number).to_list()
}

// The sailor would take the same words for a new answer. They're only repeated to be sent again,
// which leaves them and their last day exactly as they were.
pub fn revisions_have_new_words(before: State, after: State) -> Bool {
  after.revisions.all_changes(before.revisions, ((number, _), old_row, new_row) => {
    (none, some(added)) = (old_row, new_row) else return true
    was = newest_answer(before, number)
    not are_same_words(added.wording, was)
      or (added.wording == was and after.last_days.get(number) == before.last_days.get(number))
  })
}

fn are_same_words(one: Wording?, other: Wording?) -> Bool {
  claim if one is some(a) and other is some(b) { result == meaning.are_same_words(a, b) }

  (some(a), some(b)) = (one, other) else return one == other
  tidy(a.terse) == tidy(b.terse) and tidy(a.full) == tidy(b.full)
}

// An answer that was right for the old words may be dangerous for the new ones.
pub fn rewordings_call_for_a_recheck(before: State, after: State) -> Bool {
  after.questions.all_changes(before.questions, (number, old_row, new_row) => {
    (some(was), some(now)) = (old_row, new_row) else return true
    if now.text == was.text { return now.rewordings == was.rewordings }
    now.rewordings > was.rewordings
      and (newest_answer(before, number) is none or after.rechecks.get(number) is some(:needed))
  })
}

pub fn rechecks_change_for_a_reason(before: State, after: State, tx: Tx) -> Bool {
  after.rechecks.all_changes(before.rechecks, (number, _, new_row) => match new_row {
    some(:needed) => after.questions.get(number)?.text != before.questions.get(number)?.text
      and newest_answer(before, number) is not none
    some(:stands(user_id)) => user_id == tx.user_id
    none => not are_same_words(newest_answer(after, number), newest_answer(before, number))
  })
}

// So a revised forecast can't inherit a day that would keep it from ever going.
pub fn nothing_is_saved_out_of_date(before: State, after: State, tx: Tx) -> Bool {
  after.last_days.all_changes(before.last_days, (number, _, new_row) => {
    new_row is none or (newest_answer(after, number) is not none and lasts(after, number, tx))
  })
    and after.revisions.all_changes(before.revisions, ((number, _), old_row, _) => {
      old_row is not none or lasts(after, number, tx)
    })
}

// The answer's last day, if it has one, is today or later.
fn lasts(db: State, number: Int, tx: Tx) -> Bool {
  last_day = db.last_days.get(number) else return true
  time.date(tx.now).day_number() <= last_day.day_number()
}

fn newest_answer(db: State, number: Int) -> Wording? {
  claim meaning.is_newest_answer(db, number, result)

  (_, newest) = revisions_of(db, number).last() else return none
  newest.wording
}

// A label is all that the sailor has to tell which question an answer or an update is for.
pub fn known_labels_stay(before: State, after: State) -> Bool {
  after.questions.all_changes(before.questions, (number, old_row, new_row) => {
    if old_row is none or old_row?.label == new_row?.label { return true }
    is_copied = before.copied?.message.answers(number) else false
    not is_copied and has_none_sent(before, number)
  })
}

fn has_none_sent(db: State, number: Int) -> Bool {
  claim result == meaning.is_unsent(db, number)

  revisions_of(db, number).all(((_, saved)) => saved.sent_on is none)
}

// A copy that's been held since every character counted as one may be over the allowance already.
pub fn copy_fits(before: State, after: State) -> Bool {
  is_lowered = after.passage.allowance < before.passage.allowance
  if after.copied == before.copied and not is_lowered { return true }
  copied = after.copied else return true
  sms.length(copied.message.text) <= after.passage.allowance
}

// A copy can't be edited or replaced, since it may already be on its way.
pub fn copy_is_held_still(before: State, after: State) -> Bool {
  before.copied is none or after.copied is none or after.copied == before.copied
}

// Whoever discards a copy may not know that it has gone. Once another message is logged, it may
// repeat that one's answers, or lack a UPD.
pub fn discarded_copies_are_kept(before: State, after: State) -> Bool {
  if not after.sent.all_changes(before.sent, (_, _, _) => false) {
    return after.discarded.size() == 0
  }

  dropped = if after.copied is none { copy before.copied } else { none }
  (dropped is not some(held) or after.discarded.get(held.id) == held)
    and after.discarded.all_changes(before.discarded, (id, old_row, new_row) => {
      old_row is none and new_row == dropped and dropped?.id == id
    })
}

// Once it's held, the desk may move on, so this only judges a copy as it's made.
pub fn copy_has_whole_answers(before: State, after: State, tx: Tx) -> Bool {
  if before.copied is not none { return true }
  carried = after.copied?.message else return true
  answers = message.text(carried.parts)
  ending = message.ending(count_left_out(before, time.date(tx.now), carried))
  not carried.parts.is_empty()
    and (carried.text == answers or carried.text == answers + ending)
    and carried.parts.all(part => is_due(after, part.entry))
    and has_no_repeats(carried.parts)
}

// Like `is_due`, this reads the rows for itself.
fn count_left_out(db: State, today: time.Date, carried: Message) -> Int {
  claim result == meaning.count_left_out(db, today, carried)

  day = dispatch.draft_day(db, today)
  numbers = db.questions.all().to_list().map(row => row.0)
  waiting = numbers.filter(number => has_waiting_answer(db, number))
  in_date = waiting.filter(number => not is_out_of_date_on(day, db.last_days.get(number)))
  prove identical(waiting, meaning.waiting_numbers(db))
  prove identical(in_date, waiting.filter(number => meaning.is_in_date(db, number, today)))
  in_date.count(number => not carried.answers(number))
}

fn has_waiting_answer(db: State, number: Int) -> Bool {
  claim result == meaning.has_waiting_answer(db, number)

  question = db.questions.get(number) else return false
  (_, newest) = revisions_of(db, number).last() else return false
  not question.is_set_aside and newest.sent_on is none
}

// This reads the rows for itself, so that a slip in drafting the message can't get past it too.
fn is_due(db: State, entry: Entry) -> Bool {
  claim result == meaning.is_waiting_answer(db, entry)

  question = db.questions.get(entry.number) else return false
  revisions = revisions_of(db, entry.number)
  (key, newest) = revisions.last() else return false
  is_update = revisions.any(
    ((_, it)) => it.sent_on is not none and not are_same_words(it.wording, entry.wording)
  )

  not question.is_set_aside
    and key == entry.key()
    and newest.sent_on is none
    and newest.wording == entry.wording
    and entry.urgency == question.urgency
    and entry.rewordings == question.rewordings
    and entry.last_day == db.last_days.get(entry.number)
    and entry.heading == if is_update { "{question.label} UPD: " } else { "{question.label}: " }
}

fn has_no_repeats(parts: [Part]) -> Bool {
  claim result == packing.has_one_per_question(parts.map(part => part.entry))

  for at, part in parts {
    if parts[..at].any(earlier => earlier.entry.number == part.entry.number) { return false }
  }

  true
}

// Whole answers aren't enough, since a copy could still leave out the most urgent.
pub fn copy_is_the_days_draft(before: State, after: State, tx: Tx) -> Bool {
  if before.copied is not none { return true }
  copied = after.copied else return true
  copied.message == dispatch.draft(before, time.date(tx.now))
    and copied.copied_at == tx.now
    and not before.sent.has(time.date(tx.now))
}

// Old advice misleads the sailor. This goes by the rows and the clock, and not by the draft.
pub fn copy_is_in_date(before: State, after: State, tx: Tx) -> Bool {
  if before.copied is not none { return true }
  copied = after.copied else return true
  copied.message.parts.all(part => lasts(after, part.entry.number, tx))
}

pub fn sent_is_what_was_copied(before: State, after: State, tx: Tx) -> Bool {
  after.sent.all_changes(before.sent, (day, _, new_row) => {
    sent = new_row else return true
    may_be_logged(before, sent.copied)
      and after.copied is none
      and time.date(sent.copied.copied_at).day_number()
        <= day.day_number()
        <= time.date(tx.now).day_number()
  })
}

fn may_be_logged(db: State, copied: Copied) -> Bool {
  claim result == meaning.may_be_logged(db, copied)

  if db.copied is not none { return db.copied == copied }
  db.discarded.get(copied.id) == copied and copied.message.parts.all(part => {
    db.questions.get(part.entry.number) is some(question) and part.entry.is_under(question.label)
  })
}

pub fn only_what_went_is_marked_sent(before: State, after: State) -> Bool {
  after.revisions.all_changes(before.revisions, (key, _, new_row) => {
    day = new_row?.sent_on else return true
    after.sent.get(day) is some(sent)
      and sent.copied.message.parts.any(part => part.entry.key() == key)
  })
}

pub fn all_that_went_is_marked_sent(before: State, after: State) -> Bool {
  claim if result and after.sent.has_same_origin(before.sent) {
    every day: time.Date {
      if before.sent.row(day) is none and after.sent.row(day) is some(sent) {
        meaning.is_on_record(after, sent.copied.message, day)
      }
    }
  }

  after.sent.all_changes(before.sent, (day, _, new_row) => {
    sent = new_row else return true
    is_on_record(after, sent.copied.message, day)
  })
}

pub fn copy_is_unsent(db: State) -> Bool {
  claim if result and db.copied is some(held) { meaning.is_on_record(db, held.message, none) }

  copied = db.copied else return true
  is_on_record(db, copied.message, none)
}

pub fn discarded_copies_are_unsent(before: State, after: State) -> Bool {
  claim if result and after.discarded.has_same_origin(before.discarded) {
    every id: Text {
      if before.discarded.row(id) is none and after.discarded.row(id) is some(kept) {
        meaning.is_on_record(after, kept.message, none)
      }
    }
  }

  after.discarded.all_changes(before.discarded, (_, _, new_row) => {
    copied = new_row else return true
    is_on_record(after, copied.message, none)
  })
}

fn is_on_record(db: State, carried: Message, sent_on: time.Date?) -> Bool {
  claim result == meaning.is_on_record(db, carried, sent_on)

  carried.parts.all(part => {
    db.revisions.get(part.entry.key()) is some(saved)
      and saved.wording == part.entry.wording
      and saved.sent_on == sent_on
  })
}
