// Where the day's message stands. sending.stet moves it along.
import time
import server/backend { Now, User }
import ../share/message { Entry, Message }
import ../share/packing
import ./access
import ./account
import ./state { State }

pub data ShownCopy { id: Text, message: Message, copied_by: Text, copied_at: Moment }

pub data Outlook {
  today: time.Date,
  waiting: List<Entry>,
  draft: Message,
  copied: ShownCopy?,
  sent_today: Message?,
}

export query outlook(user: User, now: Now, db: State) -> Outlook {
  today = time.date(now)
  Outlook {
    today,
    waiting: waiting(db, user),
    draft: draft(db, user),
    copied: access.copied(db, user).map(saved => ShownCopy {
      id: saved.id,
      message: saved.message,
      copied_by: account.name_of(db, saved.copied_by),
      copied_at: saved.copied_at,
    }),
    sent_today: access.sent_on(db, user, today)?.copied.message,
  }
}

fn waiting(db: State, user: User) -> List<Entry> {
  access.threads(db, user).filter_map(found => found.waiting_entry())
}

pub fn draft(db: State, user: User) -> Message {
  // Notes never go to the boat.
  claim never uses access.notes

  packing.compose(waiting(db, user), access.passage(db, user).allowance)
}
