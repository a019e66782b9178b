// What "waiting" means, in terms of the saved rows alone. The claims about the draft and the copy
// are stated with these, so they mustn't call the code that gathers the answers.
import ../share/message { Entry }
import ../share/wording { Wording }
import ./state { State }

// An answer waits if its newest revision hasn't been sent, and its question isn't set aside.
pub spec fn is_waiting(db: State, number: Int, revision: Int) -> Bool {
  db.questions.row(number) is some(question)
    and not question.is_set_aside
    and db.revisions.row((number, revision)) is some(saved)
    and saved.sent_on is none
    and every later: Int {
      later <= revision or db.revisions.row((number, later)) is none
    }
}

// The entry is a waiting answer, whole, with its own question's urgency and label.
pub spec fn is_waiting_answer(db: State, entry: Entry) -> Bool {
  is_waiting(db, entry.number, entry.revision)
    and db.revisions.row((entry.number, entry.revision))?.wording == entry.wording
    and db.questions.row(entry.number) is some(question)
    and entry.urgency == question.urgency
    and if is_update(db, entry.number, entry.wording) {
      entry.heading == "{question.label} UPD: "
    } else {
      entry.heading == "{question.label}: "
    }
}

// The sailor has been sent a different answer to this question.
pub spec fn is_update(db: State, number: Int, wording: Wording) -> Bool {
  any revision: Int {
    db.revisions.row((number, revision)) is some(saved)
      and saved.sent_on is not none
      and saved.wording != wording
  }
}
