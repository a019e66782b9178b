// The record of what has gone to the boat.
import time
import server/backend { User }
import ../share/message { Message }
import ./access
import ./account
import ./state { State }

pub data Logged { key day: time.Date, message: Message, marked_by: Text, marked_at: Moment }

// Gives the newest first. A crossing takes weeks, at one message a day, so there's no paging.
export query list(user: User, db: State) -> List<Logged> {
  access.all_sent(db, user).map(((day, sent)) => Logged {
    day,
    message: sent.copied.message,
    marked_by: account.name_of(db, sent.marked_by),
    marked_at: sent.marked_at,
  })
}
