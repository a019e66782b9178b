// What the server saves, and the rules that it follows. Rows are held in memory, and each change is
// synced to a log on disk before the reply is sent.
import time
import server/members
import server/private_rows { Private }
import server/saved_state
import server/store
import ../share/label { Label }
import ../share/message { Allowance, Message }
import ../share/urgency { Urgency }
import ../share/wording { Wording }
import ./meaning
import ./roles { Role }
import ./rules

// A form shows the message that follows each `where`.
pub type UserName = Text
  where not it.is_blank() and it.char_count() <= 100, "Enter a name of up to 100 characters."

pub type QuestionText = Text
  where not it.is_blank() and it.char_count() <= 1_000,
    "Enter a question of up to 1,000 characters."

pub type Caption = Text where it.char_count() <= 80, "Keep it to 80 characters."

// The allowance starts at the length of one SMS.
pub data Passage {
  boat: Caption = "",
  sailor: Caption = "",
  route: Caption = "",
  allowance: Allowance = 160,
}

pub data Question {
  label: Label,
  text: QuestionText,
  urgency: Urgency,
  entered_by: Text,
  entered_at: Moment,
  is_set_aside: Bool = false,
  rewordings: Int = 0,  // Words that were changed and then changed back count twice.
}

pub data QuestionIndexes { label: store.Index<Text> }

pub QuestionIndexes is store.Indexes<Int, Question> {
  fn add_keys(edit self, _number: Int, question: Question) { @label.add_unique(question.label) }
}

// One version of a question's answer. `sent_on` is the day of the message that carried it.
pub data Revision {
  wording: Wording,
  author_id: Text,
  written_at: Moment,
  sent_on: time.Date? = none,
}

// An answer needs a recheck once its question is reworded. `stands` has the id of whoever said
// that it's still right.
pub type Recheck = needed | stands(Text)

pub type NoteText = Text
  where not it.is_blank() and it.char_count() <= 4_000, "Write a note of up to 4,000 characters."

pub data Note { text: NoteText, written_at: Moment }

// A message that a coordinator has taken away to send.
pub data Copied { id: Text, message: Message, copied_by: Text, copied_at: Moment }

pub data Sent { copied: Copied, marked_by: Text, marked_at: Moment }

pub type State {
  pub passage: Passage = Passage {},

  // By user id. Show these to others, and not email addresses.
  pub names: store.Table<Text, UserName> = store.Table(),

  // By number, which counts up from 1.
  pub questions: store.Table<Int, Question, store.InMemory, QuestionIndexes> = store.Table(),

  // By the question's number and then the revision's, which also counts up from 1.
  pub revisions: store.Table<(Int, Int), Revision> = store.Table(),

  // By the question's number. This isn't part of a Question, which an adviser can't change.
  pub rechecks: store.Table<Int, Recheck> = store.Table(),

  // By the question's number. It's the newest revision's, and changing it makes no new one.
  pub last_days: store.Table<Int, time.Date> = store.Table(),

  // By the question's number and then an id. A note's owner is its author.
  pub notes: store.Table<(Int, Text), Private<Note>> = store.Table(),

  pub copied: Copied? = none,

  // By id. These are the copies that have been discarded since a message was last marked sent.
  pub discarded: store.Table<Text, Copied> = store.Table(),

  // By the day in UTC, so a day can't have two.
  pub sent: store.Table<time.Date, Sent> = store.Table(),
}

pub State is store.Tables

pub const database = saved_state.Database<State>.new()

// Users sign in with an email address that they've shown is theirs. Their session is in a cookie.
pub const store_options: saved_state.Options = saved_state.Options {
  members: members.Options {
    token_transport: :cookie,
    names: :confirmed_emails,
    // So that an admin who leaves can be removed by another. Any admin can then demote or disable
    // the rest, so say that in your README.
    top_role: Role.admin.rank(),
  },
}

pub State is saved_state.Stored {
  keeps_members = true
  keeps_jobs = true
  staff_role = Role.coordinator.rank()  // The lowest rank for an export that takes `Staff`.

  // This runs after every change, whichever mutation, job or sign-up made it. If a rule is broken,
  // nothing is saved. Each `proved require` shows that no mutation can break that rule.
  fn rules(before: State, after: State, edit tx: saved_state.Tx) {
    // A new table won't compile until it's listed here, as a reminder to give it a rule.
    State {
      passage: _,
      names: _,
      questions: _,
      revisions: _,
      rechecks: _,
      last_days: _,
      notes: _,
      copied: _,
      discarded: _,
      sent: _,
    } = after

    kept_roles = tx.keeps_rule(
      "only a coordinator can do a coordinator's work",
      rules.only_coordinators_coordinate(before, after, tx),
    )
    proved require kept_roles

    kept_names = tx.keeps_rule(
      "nobody can put anything in someone else's name",
      rules.everyone_signs_their_own_name(before, after, tx),
    )
    proved require kept_names

    kept_record =
      tx.keeps_rule("the record is never rewritten", rules.record_is_kept(before, after))
    proved require kept_record

    kept_order = tx.keeps_rule(
      "a new revision is its question's newest",
      rules.new_revisions_come_last(before, after),
    )
    proved require kept_order

    kept_words = tx.keeps_rule(
      "a new revision has new words, unless it's only being sent again",
      rules.revisions_have_new_words(before, after),
    )
    proved require kept_words

    kept_rewordings = tx.keeps_rule(
      "rewording a question is counted, and its answer then needs a recheck",
      rules.rewordings_call_for_a_recheck(before, after),
    )
    proved require kept_rewordings

    kept_rechecks = tx.keeps_rule(
      "a recheck comes with new words, and goes with a different answer or someone's say-so",
      rules.rechecks_change_for_a_reason(before, after, tx),
    )
    proved require kept_rechecks

    kept_last_days = tx.keeps_rule(
      "a last day belongs to an answer, and neither is saved once that day has passed",
      rules.nothing_is_saved_out_of_date(before, after, tx),
    )
    proved require kept_last_days

    kept_labels = tx.keeps_rule(
      "a label that the sailor may know never changes",
      rules.known_labels_stay(before, after),
    )
    proved require kept_labels

    kept_allowance =
      tx.keeps_rule("a copied message fits the allowance", rules.copy_fits(before, after))
    proved require kept_allowance

    kept_answers = tx.keeps_rule(
      "a message is made of whole, waiting answers, each under its own label, and any true ending",
      rules.copy_has_whole_answers(before, after, tx),
    )
    proved require kept_answers

    kept_draft = tx.keeps_rule(
      "a new copy is the draft, on a day that has no message yet",
      rules.copy_is_the_days_draft(before, after, tx),
    )
    proved require kept_draft

    kept_fresh = tx.keeps_rule(
      "no new copy carries an answer whose last day has passed",
      rules.copy_is_in_date(before, after, tx),
    )
    proved require kept_fresh

    kept_copy = tx.keeps_rule("a held copy never changes", rules.copy_is_held_still(before, after))
    proved require kept_copy

    kept_discards = tx.keeps_rule(
      "a discarded copy is kept until a message is next marked sent",
      rules.discarded_copies_are_kept(before, after),
    )
    proved require kept_discards

    kept_text = tx.keeps_rule(
      "what's marked sent is what was copied",
      rules.sent_is_what_was_copied(before, after, tx),
    )
    proved require kept_text

    kept_waiting = tx.keeps_rule(
      "an answer waits until a message has carried it",
      rules.only_what_went_is_marked_sent(before, after),
    )
    proved require kept_waiting

    // No mutation can break the invariants below.
    if not tx.skips_proof {
      proved require if meaning.log_is_true(before) { meaning.log_is_true(after) }
    }
  }

  // These are true of all the rows, so a new release also tests them on the data that it finds.
  fn invariants(before: State, after: State, edit checks: saved_state.Checks) {
    checks.guard_rule(
      "all that a message carried stops waiting",
      rules.all_that_went_is_marked_sent(before, after),
    )
    checks.guard_rule(
      "a sent revision stays sent",
      after.revisions.all_old_rows(before.revisions, it => it.sent_on is none),
    )
    checks.guard_rule("a held copy's answers are unsent", rules.copy_is_unsent(after))
    checks.guard_rule(
      "a discarded copy's answers are unsent",
      rules.discarded_copies_are_unsent(before, after),
    )
    proved require if meaning.log_is_true(before) and checks.have_passed() {
      meaning.log_is_true(after)
    }
  }
}
