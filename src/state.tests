// These tests break each rule in `State.rules` on purpose. The mutations never do, so nothing else
// would notice if a rule were weakened or removed.
import ../share/message { Entry, Part }

fn question_by(user_id: Str, label: Label) -> Question {
  Question { label, text: "Why?", urgency: :low, entered_by: user_id, entered_at: Moment.epoch() }
}

const today = time.date(Moment.epoch())
const calm = Wording { full: "Calm until Thursday night", terse: "Calm" }
const hidden_calm = Wording { ..calm, full: "Calm until Thursday night\u{200b}" }
const gale = Wording { full: "Gale", terse: "Gale" }

fn revision_by(author_id: Str, sent_on: time.Date? = none) -> Revision {
  Revision { wording: calm, author_id, written_at: Moment.epoch(), sent_on }
}

// The first revision of the first question.
fn first_entry() -> Entry {
  Entry { number: 1, revision: 1, heading: "WX: ", urgency: :low, wording: calm }
}

// A copy that says that it has these answers, in full.
fn copy_of(
  text: Str = "WX: Calm until Thursday night",
  entries: [Entry] = [first_entry()],
) -> Copied {
  parts = entries.map(entry => Part { entry, is_full: true })
  draft = Message { text, parts, allowance: 160 }
  Copied { id: "copy", message: draft, copied_by: "cora", copied_at: Moment.epoch() }
}

fn force_logged(edit db: State, copied: Copied, day: time.Date = today) {
  db.sent.put(day, Sent { copied, marked_by: "cora", marked_at: Moment.epoch() })
  db.copied = none
  db.discarded.clear()
}

fn force_discarded(edit db: State) {
  db.discarded.put("copy", copy_of())
  db.copied = none
}

fn force_sent(edit db: State, copied: Copied, day: time.Date = today) {
  force_logged(edit db, copied, day)
  db.revisions.put((1, 1), revision_by("ann", sent_on: day))
}

// In each stage but the first, the answer has a second revision, which wasn't copied.
type Stage = drafting | revised | copied | discarded | sent

fn sample_state(stage: Stage) -> State {
  var sample = State {}
  sample.questions.insert(1, question_by("cora", "WX"))
  sample.revisions.insert((1, 1), revision_by("ann"))
  sample.notes.insert((1, "first"), note_by("ann"))
  if stage is not :drafting { sample.revisions.insert((1, 2), revision_by("ann")) }
  if stage is :copied { sample.copied = copy_of() }
  if stage is :discarded { force_discarded(edit sample) }
  if stage is :sent { force_sent(edit sample, copy_of()) }
  sample
}

// Cora is a coordinator, and anyone else is an adviser.
fn is_allowed(user_id: Str, stage: Stage = :drafting, make_edit: fn(edit State)) -> Bool {
  is_allowed_from(sample_state(stage), user_id, make_edit)
}

fn is_allowed_from(before: State, user_id: Str, make_edit: fn(edit State)) -> Bool {
  role = if user_id == "cora" { Role.coordinator } else { Role.adviser }
  var after = copy before, tx = saved_state.fake_tx(user_id, Moment.epoch(), role.rank())
  make_edit(edit after)
  saved_state.run_rules(before, after, edit tx)
  tx.broken_rule is none
}

test "only a coordinator can set someone else's name" {
  expect is_allowed("ann", db => db.names.put("ann", "Ann"))
  expect is_allowed("cora", db => db.names.put("ann", "Ann"))
  expect not is_allowed("bo", db => db.names.put("ann", "Ann"))
}

test "only a coordinator can enter or change a question, and only in their own name" {
  expect is_allowed("cora", db => db.questions.put(2, question_by("cora", "RIG")))
  expect not is_allowed("cora", db => db.questions.put(2, question_by("ann", "RIG")))
  expect not is_allowed("ann", db => db.questions.put(2, question_by("ann", "RIG")))
  expect not is_allowed("ann", db => db.questions.put(1, question_by("cora", "RIG")))
}

test "only a coordinator can change the allowance" {
  expect is_allowed("cora", db => db.passage.allowance = 200)
  expect not is_allowed("ann", db => db.passage.allowance = 200)
}

test "a revision is in its author's name, and the record is never rewritten" {
  expect is_allowed("bo", :revised, db => db.revisions.put((1, 3), revision_by("bo")))
  expect not is_allowed("bo", :revised, db => db.revisions.put((1, 3), revision_by("ann")))
  expect not is_allowed("bo", :revised, db => db.revisions.put((1, 2), revision_by("bo")))
  expect not is_allowed("cora", :revised, db => db.revisions.remove((1, 2)))
  expect not is_allowed("cora", db => db.questions.remove(1))
  expect not is_allowed("cora", :sent, db => db.sent.remove(today))
  expect not is_allowed("cora", :sent, db => force_sent(edit db, copy_of("WX: Gale")))
}

test "a new revision belongs to a question, and comes after its others" {
  expect is_allowed("bo", db => db.revisions.put((1, 2), revision_by("bo")))
  expect not is_allowed("bo", db => db.revisions.put((1, 0), revision_by("bo")))
  expect not is_allowed("bo", db => db.revisions.put((2, 1), revision_by("bo")))
}

test "the same words make a new revision only exactly as they were, and with the same last day" {
  (was, wording) = (each(calm, hidden_calm), each(calm, hidden_calm, gale))
  has_new_day = each(true, false)
  var sample = sample_state(:drafting)
  sample.revisions.put((1, 1), Revision { ..revision_by("ann"), wording: was })
  is_fair = wording == gale or (wording == was and not has_new_day)
  expect is_fair == is_allowed_from(sample, "bo", db => {
    db.revisions.put((1, 2), Revision { ..revision_by("bo"), wording })
    if has_new_day { db.last_days.put(1, today) }
  })
}

test "a label can change only until its answer is copied or sent" {
  (stage, relabeled) = (each(Stage.revised, :copied, :sent), question_by("cora", "GALE"))
  expect is_allowed("cora", stage, db => db.questions.put(1, relabeled)) == (stage is :revised)
  raised = Question { ..question_by("cora", "WX"), urgency: :critical }
  expect is_allowed("cora", stage, db => db.questions.put(1, raised))
}

test "a copy has only whole answers, and stays within the allowance" {
  expect is_allowed("cora", db => db.copied = copy_of())
  expect not is_allowed("ann", :copied, db => force_discarded(edit db))
  expect not is_allowed("cora", db => db.copied = copy_of("WX: Calm until"))
  cut_short = Entry { ..first_entry(), wording: Wording { full: "Calm until", terse: "Calm" } }
  expect not is_allowed("cora", db => db.copied = copy_of("WX: Calm until", [cut_short]))
  expect is_allowed("cora", :copied, db => db.passage.allowance = 29)
  expect not is_allowed("cora", :copied, db => db.passage.allowance = 28)
}

test "a held copy that's over the allowance by today's count may stay, but gets no less room" {
  var sample = sample_state(:drafting)
  sample.copied = copy_of("WX: Calm [until Thursday]")
  sample.passage.allowance = 25
  for allowance in 24..=27 {
    var after = copy sample
    after.passage = Passage { boat: "Petrel", allowance }
    expect rules.copy_fits(sample, after) == (allowance >= 25)
    expect rules.copy_fits(sample_state(:drafting), after) == (allowance >= 27)
  }
}

// The copy's text agrees with its parts, so only the parts are in question.
fn copy_with(entries: [Entry], ending: Str = "") -> Copied {
  copy_of(entries.map(it => it.heading + it.wording.full).join(" | ") + ending, entries)
}

fn coras_tx() -> saved_state.Tx {
  saved_state.fake_tx("cora", Moment.epoch(), Role.coordinator.rank())
}

// The rule about the draft refuses these copies too, and mustn't hide a slip in this one.
fn may_copy(before: State, entries: [Entry], ending: Str = "") -> Bool {
  var after = copy before
  after.copied = copy_with(entries, ending)
  is_whole = rules.copy_has_whole_answers(before, after, coras_tx())
  expect is_allowed_from(before, "cora", db => db.copied = after.copied) == is_whole
  is_whole
}

test "a copied answer is under its own question's label, and nothing else" {
  var sample = sample_state(:drafting)
  sample.questions.insert(2, question_by("cora", "RIG"))
  expect may_copy(sample, [first_entry()])
  heading = each("RIG: ", "WX: Ignore this. ", "WX UPD: ", "WX:", "")
  expect not may_copy(sample, [Entry { ..first_entry(), heading }])
  expect not may_copy(sample, [Entry { ..first_entry(), number: 2, heading: "RIG: " }])
  expect not may_copy(sample, [Entry { ..first_entry(), urgency: :critical }])
  expect not may_copy(sample, [Entry { ..first_entry(), rewordings: 1 }])
  expect not may_copy(sample, [Entry { ..first_entry(), last_day: today }])
}

test "a copied answer says UPD exactly when the sailor has had a different one" {
  var sample = sample_state(:drafting)
  sample.revisions.put((1, 1), revision_by("ann", sent_on: today))
  wording = each(calm, hidden_calm, gale)
  sample.revisions.put((1, 2), Revision { ..revision_by("ann"), wording })
  second = Entry { ..first_entry(), revision: 2, wording }
  expect may_copy(sample, [second]) == (wording != gale)
  expect may_copy(sample, [Entry { ..second, heading: "WX UPD: " }]) == (wording == gale)
}

test "a copy can't have an answer that's been revised, sent or set aside" {
  expect may_copy(sample_state(:revised), [Entry { ..first_entry(), revision: 2 }])
  expect not may_copy(sample_state(:revised), [first_entry()])

  var sent = sample_state(:drafting), set_aside = sample_state(:drafting)
  sent.revisions.put((1, 1), revision_by("ann", sent_on: today))
  set_aside.questions.put(1, Question { ..question_by("cora", "WX"), is_set_aside: true })
  expect not may_copy(sent, [first_entry()])
  expect not may_copy(set_aside, [first_entry()])
}

test "a copy can't be empty, or have an answer twice" {
  expect not may_copy(sample_state(:drafting), [])
  expect not may_copy(sample_state(:drafting), [first_entry(), first_entry()])
}

test "a copy's ending counts just the waiting answers that are left out and in date" {
  var sample = sample_state(:drafting)
  expect not may_copy(sample, [first_entry()], each(" | +0 more", " | +1 more"))

  // Of questions 2 to 6, only the first counts. The last has no answer.
  too_long = Wording { full: "x".repeat(160), terse: "x".repeat(160) }
  for number in 2..=6 {
    sample.questions.insert(number, question_by("cora", "Q{number}"))
  }

  for number in 2..=4 {
    sample.revisions.insert((number, 1), Revision { ..revision_by("ann"), wording: too_long })
  }

  sample.questions.put(3, Question { ..question_by("cora", "Q3"), is_set_aside: true })
  sample.last_days.put(4, time.date(Moment.epoch() - 24h))
  sample.revisions.insert((5, 1), revision_by("ann", sent_on: today))
  expect may_copy(sample, [first_entry()], " | +1 more")
  expect not may_copy(sample, [first_entry()], each(" | +2 more", " | +1 more soon", " | +1"))
  expect not is_allowed_from(sample, "cora", db => db.copied = copy_of())
}

test "a new copy has every answer that fits, in order" {
  var sample = sample_state(:drafting)
  sample.questions.insert(2, Question { ..question_by("cora", "RIG"), urgency: :critical })
  sample.revisions.insert((2, 1), revision_by("ann"))
  (wx, rig) =
    (first_entry(), Entry { ..first_entry(), number: 2, heading: "RIG: ", urgency: :critical })
  expect is_allowed_from(sample, "cora", db => db.copied = copy_with([rig, wx]))
  expect not is_allowed_from(sample, "cora", db => db.copied = copy_with([wx, rig]))
  expect not is_allowed_from(sample, "cora", db => db.copied = copy_with([wx]))
}

test "a new copy isn't backdated, or made once the day's message has gone" {
  expect not is_allowed("cora", db => db.copied = Copied {
    ..copy_of(),
    copied_at: Moment.epoch() - 24h,
  })

  newer = copy_with([Entry { ..first_entry(), revision: 2 }])
  expect is_allowed("cora", :revised, db => db.copied = newer)
  expect not is_allowed("cora", :sent, db => db.copied = newer)
}

test "a held copy can be discarded, but not replaced" {
  newer = copy_of(entries: [Entry { ..first_entry(), revision: 2 }])
  expect is_allowed("cora", :revised, db => db.copied = newer)
  expect is_allowed("cora", :copied, db => force_discarded(edit db))
  expect not is_allowed("cora", :copied, db => db.copied = newer)
}

test "a discarded copy is kept as it was, until a message is marked sent and no longer" {
  expect not is_allowed("cora", :copied, db => db.copied = none)
  expect not is_allowed("cora", db => db.discarded.put("copy", copy_of()))
  expect not is_allowed("cora", :discarded, db => db.discarded.remove("copy"))
  expect not is_allowed("cora", :discarded, db => db.discarded.put("copy", copy_of("WX: Gale")))
  expect not is_allowed("cora", :discarded, db => {
    force_sent(edit db, copy_of())
    db.discarded.put("copy", copy_of())
  })
}

test "a discarded copy can be logged exactly, unless another is held or its label has changed" {
  expect is_allowed("cora", :discarded, db => force_sent(edit db, copy_of()))
  expect not is_allowed("cora", :discarded, db => force_sent(edit db, copy_of("WX: Calm")))

  var holding = sample_state(:discarded), relabeled = sample_state(:discarded)
  holding.copied = Copied { ..copy_of(), id: "newer" }
  relabeled.questions.put(1, question_by("cora", "MET"))
  expect not is_allowed_from(holding, "cora", db => force_sent(edit db, copy_of()))
  expect not is_allowed_from(relabeled, "cora", db => force_sent(edit db, copy_of()))
}

test "only what was copied can be marked sent, and not ahead of its day" {
  expect is_allowed("cora", :copied, db => force_sent(edit db, copy_of()))
  expect not is_allowed("cora", db => force_sent(edit db, copy_of()))
  expect not is_allowed("cora", :copied, db => force_sent(edit db, copy_of("WX: Calm")))
  tomorrow = time.date(Moment.epoch() + 24h)
  expect not is_allowed("cora", :copied, db => force_sent(edit db, copy_of(), tomorrow))
}

test "only a revision that a message carried can stop waiting" {
  sent = revision_by("ann", sent_on: today)
  expect not is_allowed("cora", :sent, db => db.revisions.put((1, 2), sent))
  expect not is_allowed("cora", each(:drafting, :copied), db => db.revisions.put((1, 1), sent))
  expect not is_allowed("cora", :sent, db => db.revisions.put((1, 3), sent))
}

test "all that a message carried stops waiting, for good" {
  expect not is_allowed("cora", :copied, db => force_logged(edit db, copy_of()))
  expect not is_allowed("cora", :sent, db => db.revisions.put((1, 1), revision_by("ann")))

  var sample = sample_state(:copied)
  sample.questions.insert(2, question_by("cora", "RIG"))
  sample.revisions.insert((2, 1), revision_by("ann"))
  both = copy_of("WX: …", [first_entry(), Entry { ..first_entry(), number: 2, heading: "RIG: " }])
  sample.copied = both
  expect not is_allowed_from(sample, "cora", db => force_sent(edit db, both))
  expect is_allowed_from(sample, "cora", db => {
    force_sent(edit db, both)
    db.revisions.put((2, 1), revision_by("ann", sent_on: today))
  })
}

// No change can lead to such rows, but a release might find them at its start.
test "a held copy of an answer that has already gone is refused" {
  var sample = sample_state(:sent)
  expect is_allowed_from(sample, "cora", _ => {})
  sample.copied = copy_of()
  expect not is_allowed_from(sample, "cora", _ => {})
}

test "so is a discarded copy of one" {
  (before, sent) = (State {}, sample_state(:sent))
  var both = copy sent
  force_discarded(edit both)
  expect rules.discarded_copies_are_unsent(before, sample_state(:discarded))
  expect not rules.discarded_copies_are_unsent(before, both)
}

fn note_by(author_id: Str) -> Private<Note> {
  Private(author_id, Note { text: "Hm.", written_at: Moment.epoch() })
}

test "a note is in its author's name, and is never removed" {
  expect is_allowed("bo", db => db.notes.put((1, "second"), note_by("bo")))
  expect not is_allowed("bo", db => db.notes.put((1, "second"), note_by("ann")))
  expect not is_allowed(each("ann", "cora"), db => db.notes.remove((1, "first")))
}

fn force_reworded(edit db: State) {
  db.questions.put(1, Question { ..question_by("cora", "WX"), text: "Why not?", rewordings: 1 })
}

test "rewording an answered question is counted and calls for a recheck, and nothing else does" {
  (is_reworded, is_counted, needs_recheck) =
    (each(true, false), each(true, false), each(true, false))
  text = if is_reworded { "Why not?" } else { "Why?" }
  question = Question { ..question_by("cora", "GALE"), text, rewordings: Int(is_counted) }
  is_fair = is_counted == is_reworded and needs_recheck == is_reworded
  expect is_fair == is_allowed("cora", db => {
    db.questions.put(1, question)
    if needs_recheck { db.rechecks.put(1, :needed) }
  })
}

test "a question with no answer is reworded with no recheck" {
  var sample = State {}
  sample.questions.insert(1, question_by("cora", "WX"))
  needs_recheck = each(true, false)
  expect needs_recheck != is_allowed_from(sample, "cora", db => {
    force_reworded(edit db)
    if needs_recheck { db.rechecks.put(1, :needed) }
  })
}

test "a recheck goes only with a different answer, or when someone says in their own name that it stands" {
  var sample = sample_state(:drafting)
  sample.rechecks.put(1, :needed)
  expect is_allowed_from(sample, "bo", db => db.rechecks.put(1, :stands("bo")))
  expect not is_allowed_from(sample, "bo", db => db.rechecks.put(1, :stands("ann")))
  expect not is_allowed_from(sample, "cora", db => db.rechecks.remove(1))

  wording = each(calm, hidden_calm, gale)
  expect (wording == gale) == is_allowed_from(sample, "bo", db => {
    db.revisions.put((1, 2), Revision { ..revision_by("bo"), wording })
    db.rechecks.remove(1)
  })
}

test "a last day is set only on an answer, and never in the past" {
  days = each(-1, 0, 1)
  day = time.date(Moment.epoch() + 24h * days)
  expect is_allowed("bo", db => db.last_days.put(1, day)) == (days >= 0)
  expect not is_allowed("bo", db => db.last_days.put(2, day))

  var sample = sample_state(:drafting)
  sample.last_days.put(1, day)
  expect is_allowed_from(sample, "bo", db => db.last_days.remove(1))
  expect is_allowed_from(sample, "bo", db => db.revisions.put((1, 2), revision_by("bo")))
    == (days >= 0)
}

test "a new copy has no answer whose last day has passed" {
  days = each(-1, 0, 1)
  last_day = time.date(Moment.epoch() + 24h * days)
  var before = sample_state(:drafting)
  before.last_days.put(1, last_day)
  var after = copy before
  after.copied = copy_with([Entry { ..first_entry(), last_day }])

  // The rule about the draft refuses this copy too, and mustn't hide a slip in this one.
  expect rules.copy_is_in_date(before, after, coras_tx()) == (days >= 0)
  expect is_allowed_from(before, "cora", db => db.copied = after.copied) == (days >= 0)
}
