// A question together with its answer, and where that stands.
import time
import ../share/message { Entry, Message }
import ../share/wording { Wording }
import ./meaning { is_waiting, is_waiting_answer }
import ./state { Question, Revision, State }

pub type Status = unanswered | waiting | sent | set_aside

// `revisions` has the oldest first, each under the key that it's saved by.
pub data Thread {
  number: Int,
  question: Question,
  revisions: List<((Int, Int), Revision)>,
  last_day: time.Date?,
}

// The thread is what's saved for its question, with every revision, in order.
pub spec fn Thread.is_saved_in(self, db: State) -> Bool {
  db.questions.row(@number) == @question
    and db.last_days.row(@number) == @last_day
    and every (key, saved) in @revisions { key.0 == @number and db.revisions.row(key) == saved }
    and every revision: Int {
      db.revisions.row((@number, revision)) is none
        or (revision <= @newest_number() and @revisions.any(row => row.0 == (@number, revision)))
    }
}

// Every question, oldest first.
pub fn all_threads(db: State) -> List<Thread> {
  claim every found in result { found.is_saved_in(db) }
  claim result.map(found => found.number) == db.questions.all().to_list().map(row => row.0)
  claim every number: Int {
    db.questions.row(number) is none or result.any(found => found.number == number)
  }

  claim every j in 0..result.size {
    every i in 0..j { result[i].number < result[j].number }
  }

  db.questions.all().to_list().map(((number, question)) => with_revisions(db, number, question))
}

pub fn with_revisions(db: State, number: Int, question: Question) -> Thread {
  claim result.number == number
  claim if db.questions.row(number) == question { result.is_saved_in(db) }

  Thread {
    number,
    question,
    revisions: db.revisions.all().under(number).to_list(),
    last_day: db.last_days.get(number),
  }
}

pub fn Thread.newest(self) -> Revision? { @revisions.last()?.1 }

// This is 0 until there's an answer.
pub fn Thread.newest_number(self) -> Int { @revisions.last()?.0.1 else 0 }

// This is worked out and never saved, so a new revision can't fail to put an answer back in line.
pub fn Thread.status(self) -> Status {
  claim (result == :waiting)
    == (not @question.is_set_aside and @newest() is some(newest) and newest.sent_on is none)

  if @question.is_set_aside { return :set_aside }
  latest = @newest() else return :unanswered
  if latest.sent_on is none { :waiting } else { :sent }
}

// The wordings that have gone to the boat.
pub fn Thread.already_sent(self) -> List<Wording> {
  @revisions.filter(((_, saved)) => saved.sent_on is not none).map(((_, saved)) => saved.wording)
}

// The thread as it will be once a message has gone.
pub fn Thread.once_sent(self, carrier: Message, day: time.Date) -> Thread {
  revisions = @revisions.map(((key, saved)) => {
    is_carried = carrier.part_for(key.0, key.1) is not none
    (key, if is_carried { Revision { ..saved, sent_on: day } } else { saved })
  })

  Thread { ..self, revisions }
}

// What this question has for the next message, if anything.
pub fn Thread.waiting_entry(self) -> Entry? {
  claim (result is not none) == (@status() == :waiting)
  claim if result is some(entry) { @newest()?.wording == entry.wording }

  if @status() != :waiting { return none }
  wording = (try @newest()).wording
  Entry {
    number: @number,
    revision: @newest_number(),
    heading: message.heading(@question.label, wording, @already_sent()),
    urgency: @question.urgency,
    wording,
    rewordings: @question.rewordings,
    last_day: @last_day,
  }
}

// The thread's entry is its question's waiting answer, and is only missing if there's none.
pub spec fn Thread.offers_what_waits(self, db: State) -> Bool {
  if @waiting_entry() is some(entry) {
    entry.number == @number and is_waiting_answer(db, entry)
  } else {
    every revision: Int { not is_waiting(db, @number, revision) }
  }
}

pub proof fn saved_thread_offers_what_waits(db: State, found: Thread) {
  require found.is_saved_in(db)
  claim found.offers_what_waits(db)
}
