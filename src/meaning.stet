// What "waiting" means, in terms of the saved rows alone. The claims about the draft and the copy
// are stated with these, so they mustn't call the code that gathers the answers.
import time
import ../share/message { Entry, Message }
import ../share/tidying { tidy }
import ../share/wording { Wording }
import ./state { Copied, State }

// An answer waits if its newest revision hasn't been sent, and its question isn't set aside.
pub spec fn is_waiting(db: State, number: Int, revision: Int) -> Bool {
  db.questions.row(number) is some(question)
    and not question.is_set_aside
    and db.revisions.row((number, revision)) is some(saved)
    and saved.sent_on is none
    and is_newest(db, number, revision)
}

// The draft is for today, or for tomorrow once today's message has gone.
pub spec fn draft_day_number(db: State, today: time.Date) -> Int {
  if db.sent.row(today) is none { today.day_number() } else { today.day_number() + 1 }
}

// The answer has no last day, or that's no earlier than the draft's.
pub spec fn is_in_date(db: State, number: Int, today: time.Date) -> Bool {
  if db.last_days.row(number) is some(last) {
    draft_day_number(db, today) <= last.day_number()
  } else {
    true
  }
}

// How many questions have an answer that's waiting and in date, and isn't in the message.
pub spec fn count_left_out(db: State, today: time.Date, carried: Message) -> Int {
  waiting_numbers(db)
    .filter(number => is_in_date(db, number, today))
    .count(number => carried.parts.all(part => part.entry.number != number))
}

pub spec fn waiting_numbers(db: State) -> [Int] {
  db.questions.all().to_list().map(row => row.0).filter(number => has_waiting_answer(db, number))
}

pub spec fn has_waiting_answer(db: State, number: Int) -> Bool {
  any revision: Int { is_waiting(db, number, revision) }
}

pub spec fn is_newest(db: State, number: Int, revision: Int) -> Bool {
  every later: Int {
    later <= revision or db.revisions.row((number, later)) is none
  }
}

// `answer` is none if the question has never had one.
pub spec fn is_newest_answer(db: State, number: Int, answer: Wording?) -> Bool {
  if answer is none {
    every revision: Int { db.revisions.row((number, revision)) is none }
  } else {
    any revision: Int {
      is_newest(db, number, revision) and db.revisions.row((number, revision))?.wording == answer
    }
  }
}

// The entry is a waiting answer, whole, with its last day and its own question's urgency, label and
// rewordings.
pub spec fn is_waiting_answer(db: State, entry: Entry) -> Bool {
  is_waiting(db, entry.number, entry.revision)
    and db.revisions.row((entry.number, entry.revision))?.wording == entry.wording
    and db.questions.row(entry.number) is some(question)
    and entry.urgency == question.urgency
    and entry.rewordings == question.rewordings
    and entry.last_day == db.last_days.row(entry.number)
    and if is_update(db, entry.number, entry.wording) {
      entry.heading == "{question.label} UPD: "
    } else {
      entry.heading == "{question.label}: "
    }
}

// Earlier releases saved characters that this one drops, so saved words may not be tidy.
pub spec fn are_same_words(one: Wording, other: Wording) -> Bool {
  tidy(one.full) == tidy(other.full) and tidy(one.terse) == tidy(other.terse)
}

// The sailor has been sent a different answer to this question.
pub spec fn is_update(db: State, number: Int, wording: Wording) -> Bool {
  any revision: Int {
    db.revisions.row((number, revision)) is some(saved)
      and saved.sent_on is not none
      and not are_same_words(saved.wording, wording)
  }
}

// No answer to this question has gone to the boat.
pub spec fn is_unsent(db: State, number: Int) -> Bool {
  every revision: Int { db.revisions.row((number, revision))?.sent_on is none }
}

// Each of the message's answers is saved in just those words, and is marked sent on that day.
pub spec fn is_on_record(db: State, carried: Message, sent_on: time.Date?) -> Bool {
  every part in carried.parts {
    db.revisions.row(part.entry.key()) is some(saved)
      and saved.wording == part.entry.wording
      and saved.sent_on == sent_on
  }
}

// Each of the message's answers is under the label that its question has now.
pub spec fn has_current_labels(db: State, carried: Message) -> Bool {
  every part in carried.parts {
    db.questions.row(part.entry.number) is some(question)
      and (part.entry.heading == "{question.label}: "
        or part.entry.heading == "{question.label} UPD: ")
  }
}

// The copy is held, or else it's been discarded and nothing stands in the way of logging it.
pub spec fn may_be_logged(db: State, copied: Copied) -> Bool {
  db.copied == copied
    or (db.copied is none
      and db.discarded.row(copied.id) == copied
      and has_current_labels(db, copied.message))
}

// What each message carried is marked sent on its day, and what's in a held or a discarded copy is
// still unsent.
pub spec fn log_is_true(db: State) -> Bool {
  (if db.copied is some(copied) { is_on_record(db, copied.message, none) })
    and every id: Text {
      if db.discarded.row(id) is some(copied) { is_on_record(db, copied.message, none) }
    }
    and every day: time.Date {
      if db.sent.row(day) is some(sent) { is_on_record(db, sent.copied.message, day) }
    }
}

pub proof fn new_log_is_true() { claim log_is_true(State {}) }

// The sailor's one text is never spent on a revision that they've been sent already.
pub proof fn nothing_goes_twice(db: State, day: time.Date, other_day: time.Date, key: (Int, Int)) {
  require log_is_true(db), carries(db.sent.row(day)?.copied.message, key)
  claim not is_waiting(db, key.0, key.1)
  claim not carries(db.copied?.message, key)
  claim every id: Text { not carries(db.discarded.row(id)?.message, key) }
  claim other_day == day or not carries(db.sent.row(other_day)?.copied.message, key)
}

spec fn carries(carrier: Message?, key: (Int, Int)) -> Bool {
  carrier is some(found) and found.parts.any(part => part.entry.key() == key)
}
