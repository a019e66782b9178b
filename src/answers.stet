// Writing an answer. Anyone on the team may revise it, and each revision is kept.
import calls { Edit, Seen }
import time
import server/backend { Tx, User }
import ../share/wording { Typed, Wording }
import ./access
import ./account
import ./meaning { is_newest }
import ./state { Revision, State }
import ./thread { Thread }

pub data ShownRevision {
  key revision: Int,
  wording: Wording,
  author: Text,
  written_at: Moment,
  sent_on: time.Date?,
}

// Gives the newest first.
export query history(user: User, db: State, number: Int) -> List<ShownRevision> {
  var shown = List<ShownRevision>()
  for ((_, revision), saved) in reverse access.thread(db, user, number).revisions {
    shown.push(ShownRevision {
      revision,
      wording: saved.wording,
      author: account.name_of(db, saved.author_id),
      written_at: saved.written_at,
      sent_on: saved.sent_on,
    })
  }

  shown
}

export mutation save(
  user: User,
  edit db: State,
  edit tx: Tx,
  number: Int,
  change: Edit<Typed>,
) -> Typed {
  // The form is told that what was typed was saved, whole, and that's the question's newest answer.
  claim if succeeds {
    last Edit<Typed>.over returned typed and result == typed.tidied()
  }

  claim if succeeds {
    any revision: Int {
      is_newest(db, number, revision)
        and db.revisions.row((number, revision))?.wording.typed() == result
    }
  }

  found = access.thread(db, user, number)
  current = found.newest()?.wording.typed() else Typed {}
  revised = change.over(current).wording()

  // Saving an answer as it was mustn't send it to the boat again, or clear its mark.
  if revised.typed() != current {
    add_revision(edit db, tx, found, revised)
    db.rechecks.remove(number)
  }

  revised.typed()
}

// Which words of a question, and which revision of its answer, someone has in front of them.
pub data Versions { rewordings: Int, revision: Int }

// Says that the answer is still right, although its question has been reworded.
export mutation confirm(
  user: User,
  edit db: State,
  edit tx: Tx,
  number: Int,
  seen: Seen<Versions>,
) {
  // It's only for the words and the answer that were seen.
  claim if succeeds {
    (old db).questions.row(number)?.rewordings == seen.value.rewordings
      and is_newest(old db, number, seen.value.revision)
  }

  // That question's mark goes and nothing else changes, so nothing is sent again.
  claim if succeeds { db.rechecks.row(number) is not some(:needed) }
  claim db.rechecks.differs_only_at((old db).rechecks, number)
  claim identical(db, State { ..old db, rechecks: db.rechecks })

  found = access.thread(db, user, number)
  seen.check_unchanged(
    Versions { rewordings: found.question.rewordings, revision: found.newest_number() },
    message: "The question or its answer has just changed. Read them again.",
  )
  if access.needs_recheck(db, user, number) { db.rechecks.put(number, :stands(tx.user_id)) }
}

// For an answer that never arrived. It waits again as a new revision, so the record stays true.
export mutation send_again(
  user: User,
  edit db: State,
  edit tx: Tx,
  number: Int,
  seen_revision: Seen<Int>,
) {
  access.check_coordinator(tx, "send an answer again")
  found = access.thread(db, user, number)
  seen_revision.check_unchanged(found.newest_number())
  latest = found.newest() else fail calls.invalid("That question has no answer yet.")
  if latest.sent_on is none { fail calls.invalid("That answer hasn't been sent yet.") }
  add_revision(edit db, tx, found, latest.wording)
}

fn add_revision(edit db: State, tx: Tx, found: Thread, revised: Wording) {
  proved require found.is_saved_in(db)
  claim db.revisions.row((found.number, found.newest_number() + 1))?.wording == revised
  claim is_newest(db, found.number, found.newest_number() + 1)

  revision = Revision { wording: revised, author_id: tx.user_id, written_at: tx.now }
  db.revisions.insert((found.number, found.newest_number() + 1), revision)
}
