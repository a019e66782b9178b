// Who may see and do what. Queries and mutations get their rows from these functions, and don't
// test the user themselves. The whole team sees the whole desk, so reading takes only a `User`,
// which a visitor doesn't have.
import calls
import time
import server/backend { Tx, User }
import server/private_rows
import ./roles
import ./state { Copied, Note, Passage, Question, Sent, State }
import ./thread { Thread }

pub fn check_coordinator(tx: Tx, action: Str) {
  if not roles.coordinates(tx.role) { fail calls.forbidden("Only a coordinator can {action}.") }
}

pub fn passage(db: State, _user: User) -> Passage { db.passage }

// Every question, oldest first.
pub fn threads(db: State, _user: User) -> List<Thread> {
  claim every found in result { found.is_saved_in(db) }
  claim every number: Int {
    db.questions.row(number) is none or result.any(found => found.number == number)
  }

  claim every j in 0..result.size {
    every i in 0..j { result[i].number < result[j].number }
  }

  db.questions.all().to_list().map(((number, question)) => with_revisions(db, number, question))
}

pub fn thread(db: State, _user: User, number: Int) -> Thread {
  claim if succeeds { result.number == number and result.is_saved_in(db) }

  question = db.questions.get(number) else fail calls.not_found("There's no such question.")
  with_revisions(db, number, question)
}

fn with_revisions(db: State, number: Int, question: Question) -> Thread {
  claim result.number == number
  claim if db.questions.row(number) == question { result.is_saved_in(db) }

  Thread { number, question, revisions: db.revisions.all().under(number).to_list() }
}

// A question's notes, oldest first, each after its author's id.
pub fn notes(db: State, _user: User, number: Int) -> List<(Text, Note)> {
  db.notes.all().under(number).values().map(stored => {
    note = stored.read(private_rows.read_as(stored.owner)) else panic("its owner can read it")
    (stored.owner, note)
  })
}

pub fn note_count(db: State, _user: User, number: Int) -> Int { db.notes.count_under(number) }

pub fn copied(db: State, _user: User) -> Copied? { db.copied }

pub fn sent_on(db: State, _user: User, day: time.Date) -> Sent? { db.sent.get(day) }

// Every message that has gone, newest first.
pub fn all_sent(db: State, _user: User) -> List<(time.Date, Sent)> {
  db.sent.all().reversed().to_list()
}
