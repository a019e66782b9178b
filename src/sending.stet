// Copying the message, and marking it sent. It's sent outside the app between those two steps, and
// the team goes on working meanwhile. So copying saves the text, and marking it sent freezes that
// copy, whatever the draft has become.
import calls { Seen }
import time
import server/backend { Tx, User }
import server/store
import ../share/message { Outline, Part }
import ./access
import ./account
import ./dispatch
import ./meaning
import ./roles
import ./state { Copied, Revision, Sent, State }

// `seen` comes from the browser, so it's only compared. What's saved is the server's own draft.
// Returns the copy's id.
export mutation copy_draft(user: User, edit db: State, edit tx: Tx, seen: Seen<Outline>) -> Text {
  spec current = dispatch.draft(old db, time.date(old tx.now))

  // The copy is the draft that the coordinator saw, and that draft hasn't changed.
  claim if succeeds {
    db.copied?.id == result and db.copied?.message == current and seen.value == current.outline()
  }

  // A coordinator is never kept from copying the day's draft.
  claim succeeds
    == (roles.coordinates(old tx.role)
      and old db.copied is none
      and (old db).sent.row(time.date(old tx.now)) is none
      and seen.value == current.outline()
      and not current.parts.is_empty())

  access.check_coordinator(tx, "copy the message")
  if access.copied(db, user) is some(earlier) {
    fail calls.invalid("{account.name_of(db, earlier.copied_by)} has already copied a message.")
  }

  if access.sent_on(db, user, time.date(tx.now)) is not none {
    fail calls.invalid("Today's message has been sent. The next can go after 00:00 UTC.")
  }

  draft = dispatch.draft(db, time.date(tx.now))
  seen.check_unchanged(
    draft.outline(),
    message: "The draft has just changed. Read it, and copy it again.",
  )
  if draft.parts.is_empty() { fail calls.invalid("There's nothing to send yet.") }
  id = tx.new_id()
  db.copied = Copied { id, message: draft, copied_by: tx.user_id, copied_at: tx.now }
  id
}

// The copy may be held or discarded. `day` is when it went, which has to be said if it was copied
// before today.
export mutation mark_sent(user: User, edit db: State, edit tx: Tx, id: Text, day: time.Date?) {
  spec today = time.date(old tx.now)
  spec named = if old db.copied is none { (old db).discarded.row(id) } else { old db.copied }

  // Success means that this very copy is in the log, under the day that the coordinator meant.
  claim if succeeds {
    any logged: time.Date {
      db.sent.row(logged) is some(sent)
        and sent.copied.id == id
        and logged == (day else time.date(sent.copied.copied_at))
    }
  }

  // No other copy is ever sent in its place, and no other day is touched.
  claim if named?.id != id { identical(db, old db) }
  claim every logged: time.Date {
    db.sent.row(logged) == (old db).sent.row(logged) or logged == (day else today)
  }

  // Whatever has happened on the desk since, a coordinator can mark the copy sent on any free day
  // from its copying up to today. Only a held copy or a changed label stops a discarded one.
  claim if roles.coordinates(old tx.role)
      and named is some(taken)
      and taken.id == id
      and meaning.may_be_logged(old db, taken)
      and (day is not none or time.date(taken.copied_at) == today)
      and time.date(taken.copied_at).day_number()
        <= (day else today).day_number()
        <= today.day_number()
      and (old db).sent.row(day else today) is none {
    succeeds
  }

  access.check_coordinator(tx, "mark the message sent")
  copied = current_copy(db, user, id) else discarded_copy(db, user, id) else {
    (logged_on, sent) = logged_copy(db, user, id)
      else fail calls.invalid("That copy was discarded, and is no longer kept.")

    if logged_on == (day else time.date(sent.copied.copied_at)) { return }
    fail calls.invalid("That message has already been marked sent, on {logged_on}.")
  }

  sent_on = day_of_sending(day, copied_on: time.date(copied.copied_at), today: time.date(tx.now))
  if access.sent_on(db, user, sent_on) is not none {
    fail calls.invalid("A message has already been sent on that day.")
  }

  mark_revisions_sent(edit db.revisions, copied.message.parts, sent_on)
  db.sent.insert(sent_on, Sent { copied, marked_by: tx.user_id, marked_at: tx.now })
  db.copied = none
  db.discarded.clear()
}

// Fails if the copy is kept, but can't be logged as things stand.
fn discarded_copy(db: State, user: User, id: Str) -> Copied? {
  copied = try access.discarded(db, user, id)
  if copied.id != id { panic("a copy is kept under its own id") }
  if access.copied(db, user) is some(held) {
    holder = account.name_of(db, held.copied_by)
    fail calls.invalid(
      "{holder} has copied another message. Discard that first, unless it has gone."
    )
  }

  for part in copied.message.parts {
    label = access.question(db, user, part.entry.number).label
    if not part.entry.is_under(label) {
      fail calls.invalid(
        "The question that's now {label} has another label in this copy. Change it back first."
      )
    }
  }

  copied
}

// Only the revisions that went are marked sent, so a newer one goes on waiting.
fn mark_revisions_sent(
  edit revisions: store.Table<(Int, Int), Revision>,
  parts: [Part],
  day: time.Date,
) {
  claim every key: (Int, Int) {
    revisions.row(key) == marked_sent((old revisions).row(key), key, parts, day)
  }

  for at, part in parts {
    invariant every key: (Int, Int) {
      revisions.row(key) == marked_sent((old revisions).row(key), key, parts[..at], day)
    }

    _ = revisions.update(part.entry.key(), revision => {
      if revision.sent_on is none { revision.sent_on = day }
    })
  }
}

spec fn marked_sent(row: Revision?, key: (Int, Int), parts: [Part], day: time.Date) -> Revision? {
  revision = try row
  went = parts.any(part => part.entry.key() == key)
  if went and revision.sent_on is none { Revision { ..revision, sent_on: day } } else { revision }
}

// The desk goes back to its draft. The copy is kept, in case it went after all.
export mutation discard(user: User, edit db: State, edit tx: Tx, id: Text) {
  // Only the copy that's named goes, and its answers stay waiting.
  claim identical(db, State { ..old db, copied: db.copied, discarded: db.discarded })
  claim if succeeds and old db.copied?.id == id {
    db.copied is none
  } else {
    db.copied == old db.copied
  }

  access.check_coordinator(tx, "discard a copy")
  if logged_copy(db, user, id) is not none {
    fail calls.invalid("That message has already been marked sent.")
  }

  copied = current_copy(db, user, id) else return
  db.discarded.insert(id, copied)
  db.copied = none
}

// A discarded copy isn't kept for good, so this is true of any that's neither held nor in the log.
export query is_discarded(user: User, db: State, id: Text) -> Bool {
  current_copy(db, user, id) is none and logged_copy(db, user, id) is none
}

fn current_copy(db: State, user: User, id: Str) -> Copied? {
  if access.copied(db, user) is some(copied) and copied.id == id { copied } else { none }
}

fn logged_copy(db: State, user: User, id: Str) -> (time.Date, Sent)? {
  access.all_sent(db, user).first_where(((_, sent)) => sent.copied.id == id)
}

fn day_of_sending(stated: time.Date?, copied_on: time.Date, today: time.Date) -> time.Date {
  if stated is none and copied_on != today {
    fail calls.invalid("A new day has begun since this was copied. Say which day it went.")
  }

  day = stated else today
  if not (copied_on.day_number() <= day.day_number() <= today.day_number()) {
    fail calls.invalid("It can't have gone before it was copied, or after today.")
  }

  day
}
