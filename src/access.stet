// Who may see and do what. Queries and mutations get their rows from these functions, and don't
// test the user themselves. The whole team sees the whole desk, so reading takes only a `User`,
// which a visitor doesn't have.
import calls
import time
import server/backend { Staff, Tx, User }
import server/private_rows
import ./roles
import ./state { Copied, Note, Passage, Question, Sent, State }
import ./thread { Thread, all_threads, with_revisions }

pub fn check_coordinator(tx: Tx, action: Str) {
  if not roles.coordinates(tx.role) { fail calls.forbidden("Only a coordinator can {action}.") }
}

pub fn passage(db: State, _user: User) -> Passage { db.passage }

// Every question, oldest first.
pub fn threads(db: State, _user: User) -> List<Thread> { all_threads(db) }

pub fn thread(db: State, user: User, number: Int) -> Thread {
  claim if succeeds { result.number == number and result.is_saved_in(db) }

  with_revisions(db, number, question(db, user, number))
}

pub fn question(db: State, _user: User, number: Int) -> Question {
  db.questions.get(number) else fail calls.not_found("There's no such question.")
}

pub fn rewordings(db: State, _user: User, number: Int) -> Int {
  db.questions.get(number)?.rewordings else panic("a question is never removed")
}

pub fn needs_recheck(db: State, _user: User, number: Int) -> Bool {
  db.rechecks.get(number) is some(:needed)
}

// A question's notes, oldest first, each after its author's id.
pub fn notes(db: State, _user: User, number: Int) -> List<(Text, Note)> {
  db.notes.all().under(number).values().map(stored => {
    note = stored.read(private_rows.read_as(stored.owner)) else panic("its owner can read it")
    (stored.owner, note)
  })
}

pub fn note_count(db: State, _user: User, number: Int) -> Int { db.notes.count_under(number) }

pub fn copied(db: State, _user: User) -> Copied? { db.copied }

// The discarded copies that are still kept, newest first.
pub fn all_discarded(db: State, _staff: Staff) -> List<Copied> {
  db.discarded.all().reversed().values()
}

pub fn discarded(db: State, _user: User, id: Str) -> Copied? { db.discarded.get(id) }

pub fn sent_on(db: State, _user: User, day: time.Date) -> Sent? { db.sent.get(day) }

// Every message that has gone, newest first.
pub fn all_sent(db: State, _user: User) -> List<(time.Date, Sent)> {
  db.sent.all().reversed().to_list()
}
