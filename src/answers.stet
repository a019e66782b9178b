// Writing an answer. Anyone on the team may revise it, and each revision is kept.
import calls { Edit }
import time
import server/backend { Tx, User }
import ../share/wording { Typed, Wording }
import ./access
import ./account
import ./state { Revision, State }

pub data ShownRevision {
  key revision: Int,
  wording: Wording,
  author: Text,
  written_at: Moment,
  sent_on: time.Date?,
}

// Gives the newest first.
export query history(user: User, db: State, number: Int) -> List<ShownRevision> {
  var shown = List<ShownRevision>()
  for at, saved in reverse access.thread(db, user, number).revisions {
    shown.push(ShownRevision {
      revision: at + 1,
      wording: saved.wording,
      author: account.name_of(db, saved.author_id),
      written_at: saved.written_at,
      sent_on: saved.sent_on,
    })
  }

  shown
}

export mutation save(
  user: User,
  edit db: State,
  edit tx: Tx,
  number: Int,
  change: Edit<Typed>,
) -> Typed {
  revisions = access.thread(db, user, number).revisions
  current = revisions.last()?.wording.typed() else Typed {}
  revised = change.over(current).wording()

  // Saving an answer as it was mustn't send it to the boat again.
  if revised.typed() != current {
    revision = Revision { wording: revised, author_id: tx.user_id, written_at: tx.now }
    db.revisions.insert((number, revisions.size + 1), revision)
  }

  revised.typed()
}
