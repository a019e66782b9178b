// Writing an answer. Anyone on the team may revise it, and each revision is kept.
import calls { Edit, Seen }
import time
import server/backend { Tx, User }
import ../share/answer_form { Typed }
import ../share/last_day { is_out_of_date_on }
import ../share/wording { Wording }
import ./access
import ./account
import ./dispatch
import ./meaning { are_same_words, is_in_date, is_newest, is_newest_answer }
import ./state { Revision, State }
import ./thread { Thread }

pub data ShownRevision {
  key revision: Int,
  wording: Wording,
  author: Text,
  written_at: Moment,
  sent_on: time.Date?,
}

// Gives the newest first.
export query history(user: User, db: State, number: Int) -> List<ShownRevision> {
  var shown = List<ShownRevision>()
  for ((_, revision), saved) in reverse access.thread(db, user, number).revisions {
    shown.push(ShownRevision {
      revision,
      wording: saved.wording,
      author: account.name_of(db, saved.author_id),
      written_at: saved.written_at,
      sent_on: saved.sent_on,
    })
  }

  shown
}

// `seen_rewordings` says which words of the question the answer was written for.
export mutation save(
  user: User,
  edit db: State,
  edit tx: Tx,
  number: Int,
  seen_rewordings: Seen<Int>,
  change: Edit<Typed>,
) -> Typed {
  // The form is told that what was typed was saved, whole, and that's the question's newest answer.
  claim if succeeds {
    last Edit<Typed>.over returned typed and result.tidied() == typed.tidied()
  }

  claim if succeeds {
    any revision: Int {
      is_newest(db, number, revision)
        and db.revisions.row((number, revision)) is some(newest)
        and Typed(newest.wording, db.last_days.row(number)) == result
    }
  }

  claim if succeeds {
    (old db).questions.row(number)?.rewordings == seen_rewordings.value
  }

  // New words are saved tidied.
  claim if succeeds {
    result == result.tidied() or identical(db.revisions, (old db).revisions)
  }

  // If the words are the same once they're tidied, all that can change is this answer's last day.
  claim db.last_days.differs_only_at((old db).last_days, number)
  claim if succeeds {
    every was: Wording {
      every now: Wording {
        if is_newest_answer(old db, number, was)
            and is_newest_answer(db, number, now)
            and are_same_words(was, now) {
          identical(db, State { ..old db, last_days: db.last_days })
        }
      }
    }
  }

  found = access.thread(db, user, number)
  if seen_rewordings.value != found.question.rewordings {
    reason = "The question was reworded while you were typing. Read it again before you save."
    fail calls.invalid(reason).with_code("reworded")
  }

  current = found.newest()?.wording
  typed = change.over(Typed(current, found.last_day))
  revised = typed.wording_over(current)
  if is_out_of_date_on(time.date(tx.now), typed.last_day) {
    fail calls.invalid(
      "That day has passed. Choose today or later, in UTC, or leave it blank.",
      field: "last_day",
    )
  }

  // Saving the words as they were mustn't send them to the boat again, or clear their recheck.
  if revised != current {
    add_revision(edit db, tx, found, revised)
    db.rechecks.remove(number)
  }

  if typed.last_day is some(day) {
    db.last_days.put(number, day)
  } else {
    db.last_days.remove(number)
  }

  Typed(revised, typed.last_day)
}

// Which words of a question, and which revision of its answer, someone has in front of them.
pub data Versions { rewordings: Int, revision: Int }

// Says that the answer is still right, although its question has been reworded.
export mutation confirm(
  user: User,
  edit db: State,
  edit tx: Tx,
  number: Int,
  seen: Seen<Versions>,
) {
  // It's only for the words and the answer that were seen.
  claim if succeeds {
    (old db).questions.row(number)?.rewordings == seen.value.rewordings
      and is_newest(old db, number, seen.value.revision)
  }

  // That question's recheck is cleared and nothing else changes, so nothing is sent again.
  claim if succeeds { db.rechecks.row(number) is not some(:needed) }
  claim db.rechecks.differs_only_at((old db).rechecks, number)
  claim identical(db, State { ..old db, rechecks: db.rechecks })

  found = access.thread(db, user, number)
  seen.check_unchanged(
    Versions { rewordings: found.question.rewordings, revision: found.newest_number() },
    message: "The question or its answer has just changed. Read them again.",
  )
  if access.needs_recheck(db, user, number) { db.rechecks.put(number, :stands(tx.user_id)) }
}

// For an answer that never arrived. It waits again as a new revision, so the record stays true.
export mutation send_again(
  user: User,
  edit db: State,
  edit tx: Tx,
  number: Int,
  seen_revision: Seen<Int>,
) {
  claim if succeeds { is_in_date(db, number, time.date(tx.now)) }

  access.check_coordinator(tx, "send an answer again")
  found = access.thread(db, user, number)
  seen_revision.check_unchanged(found.newest_number())
  latest = found.newest() else fail calls.invalid("That question has no answer yet.")
  if latest.sent_on is none { fail calls.invalid("That answer hasn't been sent yet.") }
  if is_out_of_date_on(dispatch.draft_day(db, time.date(tx.now)), found.last_day) {
    fail calls.invalid(
      "That answer would be out of date, since its last day is before the next message. Give it a later day, or none."
    )
  }

  add_revision(edit db, tx, found, latest.wording)
}

fn add_revision(edit db: State, tx: Tx, found: Thread, revised: Wording) {
  proved require found.is_saved_in(db)
  claim db.revisions.row((found.number, found.newest_number() + 1))?.wording == revised
  claim is_newest(db, found.number, found.newest_number() + 1)

  revision = Revision { wording: revised, author_id: tx.user_id, written_at: tx.now }
  db.revisions.insert((found.number, found.newest_number() + 1), revision)
}
