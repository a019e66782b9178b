// These tests break each rule in `State.rules` on purpose. The mutations never do, so nothing else
// would notice if a rule were weakened or removed.
import ../share/message { Entry, Part }

fn question_by(user_id: Str, label: Label) -> Question {
  Question { label, text: "Why?", urgency: :low, entered_by: user_id, entered_at: Moment.epoch() }
}

const today = time.date(Moment.epoch())
const calm = Wording { full: "Calm until Thursday night", terse: "Calm" }

fn revision_by(author_id: Str, sent_on: time.Date? = none) -> Revision {
  Revision { wording: calm, author_id, written_at: Moment.epoch(), sent_on }
}

// A copy that says that it has the first revision of the first question.
fn copy_of(text: Str = "WX: Calm until Thursday night", wording: Wording = calm) -> Copied {
  entry = Entry { number: 1, revision: 1, heading: "WX: ", urgency: :low, wording }
  draft = Message { text, parts: [Part { entry, is_full: true }], allowance: 160 }
  Copied { id: "copy", message: draft, copied_by: "cora", copied_at: Moment.epoch() }
}

fn force_sent(edit db: State, copied: Copied, day: time.Date = today) {
  db.sent.put(day, Sent { copied, marked_by: "cora", marked_at: Moment.epoch() })
  db.copied = none
}

type Stage = drafting | copied | sent

fn sample_state(stage: Stage) -> State {
  var sample = State {}
  sample.questions.insert(1, question_by("cora", "WX"))
  for revision in [1, 2] { sample.revisions.insert((1, revision), revision_by("ann")) }
  sample.notes.insert((1, "first"), note_by("ann"))
  if stage is :copied { sample.copied = copy_of() }
  if stage is :sent { force_sent(edit sample, copy_of()) }
  sample
}

// Cora is a coordinator, and anyone else is an adviser.
fn is_allowed(user_id: Str, stage: Stage = :drafting, make_edit: fn(edit State)) -> Bool {
  before = sample_state(stage)
  role = if user_id == "cora" { Role.coordinator } else { Role.adviser }
  var after = copy before, tx = saved_state.fake_tx(user_id, Moment.epoch(), role.rank())
  make_edit(edit after)
  saved_state.run_rules(before, after, edit tx)
  tx.broken_rule is none
}

test "only a coordinator can set someone else's name" {
  expect is_allowed("ann", db => db.names.put("ann", "Ann"))
  expect is_allowed("cora", db => db.names.put("ann", "Ann"))
  expect not is_allowed("bo", db => db.names.put("ann", "Ann"))
}

test "only a coordinator can enter or change a question, and only in their own name" {
  expect is_allowed("cora", db => db.questions.put(2, question_by("cora", "RIG")))
  expect not is_allowed("cora", db => db.questions.put(2, question_by("ann", "RIG")))
  expect not is_allowed("ann", db => db.questions.put(2, question_by("ann", "RIG")))
  expect not is_allowed("ann", db => db.questions.put(1, question_by("cora", "RIG")))
}

test "only a coordinator can change the allowance" {
  expect is_allowed("cora", db => db.passage.allowance = 200)
  expect not is_allowed("ann", db => db.passage.allowance = 200)
}

test "a revision is in its author's name, and the record is never rewritten" {
  expect is_allowed("bo", db => db.revisions.put((1, 3), revision_by("bo")))
  expect not is_allowed("bo", db => db.revisions.put((1, 3), revision_by("ann")))
  expect not is_allowed("bo", db => db.revisions.put((1, 2), revision_by("bo")))
  expect not is_allowed("cora", db => db.revisions.remove((1, 2)))
  expect not is_allowed("cora", db => db.questions.remove(1))
  expect not is_allowed("cora", :sent, db => db.sent.remove(today))
  expect not is_allowed("cora", :sent, db => force_sent(edit db, copy_of("WX: Gale")))
}

test "a copy has only whole answers, and stays within the allowance" {
  expect is_allowed("cora", db => db.copied = copy_of())
  expect not is_allowed("ann", :copied, db => db.copied = none)
  expect not is_allowed("cora", db => db.copied = copy_of("WX: Calm until"))
  cut_short = Wording { full: "Calm until", terse: "Calm" }
  expect not is_allowed("cora", db => db.copied = copy_of("WX: Calm until", cut_short))
  expect is_allowed("cora", :copied, db => db.passage.allowance = 29)
  expect not is_allowed("cora", :copied, db => db.passage.allowance = 28)
}

test "only what was copied can be marked sent, and not ahead of its day" {
  expect is_allowed("cora", :copied, db => force_sent(edit db, copy_of()))
  expect not is_allowed("cora", db => force_sent(edit db, copy_of()))
  expect not is_allowed("cora", :copied, db => force_sent(edit db, copy_of("WX: Calm")))
  tomorrow = time.date(Moment.epoch() + 24h)
  expect not is_allowed("cora", :copied, db => force_sent(edit db, copy_of(), tomorrow))
}

test "only a revision that a message carried can stop waiting" {
  marked = revision_by("ann", sent_on: today)
  expect is_allowed("cora", :sent, db => db.revisions.put((1, 1), marked))
  expect not is_allowed("cora", :sent, db => db.revisions.put((1, 2), marked))
  expect not is_allowed("cora", :copied, db => db.revisions.put((1, 1), marked))
}

fn note_by(author_id: Str) -> Private<Note> {
  Private(author_id, Note { text: "Hm.", written_at: Moment.epoch() })
}

test "a note is in its author's name, and is never removed" {
  expect is_allowed("bo", db => db.notes.put((1, "second"), note_by("bo")))
  expect not is_allowed("bo", db => db.notes.put((1, "second"), note_by("ann")))
  expect not is_allowed(each("ann", "cora"), db => db.notes.remove((1, "first")))
}
