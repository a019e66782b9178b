// The sailor's questions, which a coordinator types in.
import calls { Edit }
import time
import server/backend { Tx, User }
import ../share/label { Label }
import ../share/urgency { Urgency }
import ./access
import ./account
import ./meaning
import ./state { Question, QuestionText, State }
import ./thread { Status, Thread }

pub data Summary {
  key number: Int,
  label: Label,
  text: QuestionText,
  rewordings: Int,
  urgency: Urgency,
  entered_by: Text,
  entered_at: Moment,
  status: Status,
  revision: Int,  // This is 0 until there's an answer.
  terse_answer: Text?,
  last_day: time.Date?,
  needs_recheck: Bool,
  note_count: Int,
}

fn Summary.new(db: State, user: User, found: Thread) -> Summary {
  Question { label, text, rewordings, urgency, entered_by, entered_at, .. } = found.question
  Summary {
    number: found.number,
    label,
    text,
    rewordings,
    urgency,
    entered_by: account.name_of(db, entered_by),
    entered_at,
    status: found.status(),
    revision: found.newest_number(),
    terse_answer: found.newest()?.wording.terse,
    last_day: found.last_day,
    needs_recheck: access.needs_recheck(db, user, found.number),
    note_count: access.note_count(db, user, found.number),
  }
}

export query list(user: User, db: State) -> List<Summary> {
  // The desk is told of every recheck, whatever has become of the answer.
  claim succeeds and every shown in result {
    shown.needs_recheck == (db.rechecks.row(shown.number) is some(:needed))
  }

  access.threads(db, user).map(found => Summary(db, user, found))
}

export query one(user: User, db: State, number: Int) -> Summary {
  claim if succeeds {
    result.needs_recheck == (db.rechecks.row(number) is some(:needed))
  }

  Summary(db, user, access.thread(db, user, number))
}

// Returns the new question's number.
export mutation add(
  _user: User,
  edit db: State,
  edit tx: Tx,
  text: QuestionText,
  urgency: Urgency,
  label: Label?,
) -> Int {
  access.check_coordinator(tx, "enter a question")
  number = db.questions.size() + 1
  question = Question {
    label: if label is some(typed) { free_label(db, typed) } else { numbered_label(db, number) },
    text,
    urgency,
    entered_by: tx.user_id,
    entered_at: tx.now,
  }

  db.questions.insert(number, question)
  number
}

pub data Asked { label: Label, text: QuestionText, urgency: Urgency }

export mutation update(
  user: User,
  edit db: State,
  edit tx: Tx,
  number: Int,
  change: Edit<Asked>,
) -> Asked {
  access.check_coordinator(tx, "edit a question")
  found = access.thread(db, user, number)
  saved = found.question
  var asked = change.over(Asked { label: saved.label, text: saved.text, urgency: saved.urgency })
  asked.label = changed_label(db, user, number, asked.label)
  is_reworded = asked.text != saved.text
  if is_reworded and found.newest() is not none { db.rechecks.put(number, :needed) }
  db.questions.put(number, Question {
    ..saved,
    label: asked.label,
    text: asked.text,
    urgency: asked.urgency,
    rewordings: saved.rewordings + Int(is_reworded),
  })

  asked
}

// Keeps a question's answer out of the message, as when it's in doubt or is no longer needed.
export mutation set_aside(
  user: User,
  edit db: State,
  edit tx: Tx,
  number: Int,
  is_set_aside: Bool,
) {
  access.check_coordinator(tx, "set a question aside")
  db.questions.put(number, Question { ..access.thread(db, user, number).question, is_set_aside })
}

fn changed_label(db: State, user: User, number: Int, typed: Label) -> Label {
  claim if succeeds and result != db.questions.row(number)?.label {
    db.copied?.message.answers(number) != true and meaning.is_unsent(db, number)
  }

  found = access.thread(db, user, number)
  if typed.upper_ascii() == found.question.label { return found.question.label }
  is_copied = access.copied(db, user)?.message.answers(number) else false
  if is_copied or not found.already_sent().is_empty() {
    fail calls.invalid(
      "The sailor may know this as {found.question.label}, so its label can't change.",
      field: "label",
    )
  }

  free_label(db, typed)
}

fn is_taken(db: State, label: Str) -> Bool { db.questions.find(it => it.label, label) is not none }

fn free_label(db: State, typed: Label) -> Label {
  label = typed.upper_ascii()
  if is_taken(db, label) {
    fail calls.invalid("Another question is already labeled {label}.", field: "label")
  }

  label
}

// A coordinator may have given "Q7" to an earlier question by hand.
fn numbered_label(db: State, number: Int) -> Label {
  var next = number
  while is_taken(db, "Q{next}") { next += 1 }
  "Q{next}"
}
