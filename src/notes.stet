// The team's discussion of a question, which stays ashore.
import server/backend { Tx, User }
import server/private_rows { Private }
import ./access
import ./account
import ./state { Note, NoteText, State }

pub data ShownNote { author: Text, text: Text, written_at: Moment }

export query list(user: User, db: State, number: Int) -> List<ShownNote> {
  access.notes(db, user, number).map(((author_id, note)) => ShownNote {
    author: account.name_of(db, author_id),
    text: note.text,
    written_at: note.written_at,
  })
}

export mutation add(user: User, edit db: State, edit tx: Tx, number: Int, text: NoteText) {
  _ = access.thread(db, user, number)
  db.notes.insert((number, tx.new_id()), Private(tx.user_id, Note { text, written_at: tx.now }))
}
