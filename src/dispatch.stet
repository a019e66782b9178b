// The day's message.
import server/backend { User }
import ../share/message { Entry, Message }
import ../share/packing
import ./access
import ./state { State }

pub data Outlook { waiting: List<Entry>, draft: Message }

export query outlook(user: User, db: State) -> Outlook {
  Outlook { waiting: waiting(db, user), draft: draft(db, user) }
}

fn waiting(db: State, user: User) -> List<Entry> {
  access.threads(db, user).filter_map(found => found.waiting_entry())
}

fn draft(db: State, user: User) -> Message {
  packing.compose(waiting(db, user), access.passage(db, user).allowance)
}
