// The record of what has gone to the boat.
import json { Json }
import time
import server/backend { Now, Staff, User }
import ../share/message { Message }
import ./access
import ./account
import ./state { State }

// `reworded` has the numbers of the questions whose words have changed since it was copied.
pub data Logged {
  key day: time.Date,
  message: Message,
  marked_by: Text,
  marked_at: Moment,
  reworded: List<Int>,
}

// Gives the newest first. A crossing takes weeks, at one message a day, so there's no paging.
export query list(user: User, db: State) -> List<Logged> {
  // The log shows each frozen message under its own day, and nothing else.
  claim succeeds
    and every logged in result { db.sent.row(logged.day)?.copied.message == logged.message }
  claim succeeds and every day: time.Date {
    db.sent.row(day) is none or result.any(logged => logged.day == day)
  }

  access.all_sent(db, user).map(((day, sent)) => Logged {
    day,
    message: sent.copied.message,
    marked_by: account.name_of(db, sent.marked_by),
    marked_at: sent.marked_at,
    reworded: sent.copied.message.parts
      .filter(part => access.rewordings(db, user, part.entry.number) > part.entry.rewordings)
      .map(part => part.entry.number),
  })
}

// A Message has both wordings of each answer, which is too much to send for every copy.
pub data DiscardedCopy {
  key id: Text,
  text: Text,
  out_of_date_labels: List<Text>,
  copied_by: Text,
  copied_at: Moment,
}

// A page that was opened on an earlier release still reads this field by its old name.
DiscardedCopy is Json { out_of_date_labels as "stale_labels" }

pub data Discarded { today: time.Date, copies: List<DiscardedCopy> }

// The copies that may have gone, although they were discarded. Gives the newest first.
export query discarded(staff: Staff, now: Now, db: State) -> Discarded {
  // Each copy that's kept is listed, with its own text.
  claim succeeds and every id: Text {
    if db.discarded.row(id) is some(kept) {
      result.copies.any(it => it.id == kept.id and it.text == kept.message.text)
    }
  }

  copies = access.all_discarded(db, staff).map(kept => DiscardedCopy {
    id: kept.id,
    text: kept.message.text,
    out_of_date_labels: kept.message.out_of_date_labels(time.date(now)),
    copied_by: account.name_of(db, kept.copied_by),
    copied_at: kept.copied_at,
  })

  Discarded { today: time.date(now), copies }
}
