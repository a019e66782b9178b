// The record of what has gone to the boat.
import time
import server/backend { User }
import ../share/message { Message }
import ./access
import ./account
import ./state { State }

pub data Logged { key day: time.Date, message: Message, marked_by: Text, marked_at: Moment }

// Gives the newest first. A crossing takes weeks, at one message a day, so there's no paging.
export query list(user: User, db: State) -> List<Logged> {
  // The log shows each frozen message under its own day, and nothing else.
  claim succeeds
    and every logged in result { db.sent.row(logged.day)?.copied.message == logged.message }
  claim succeeds and every day: time.Date {
    db.sent.row(day) is none or result.any(logged => logged.day == day)
  }

  access.all_sent(db, user).map(((day, sent)) => Logged {
    day,
    message: sent.copied.message,
    marked_by: account.name_of(db, sent.marked_by),
    marked_at: sent.marked_at,
  })
}
