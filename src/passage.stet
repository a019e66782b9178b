// Who is sailing where, and how long a message they can receive.
import calls { Edit }
import server/backend { Tx, User }
import ../share/message { Allowance }
import ../share/sms
import ./access
import ./state { Caption, Passage, State }

pub data Details { boat: Caption, sailor: Caption, route: Caption, allowance: Allowance }

fn Details.new(saved: Passage) -> Details {
  Details { boat: saved.boat, sailor: saved.sailor, route: saved.route, allowance: saved.allowance }
}

export query details(user: User, db: State) -> Details { Details(access.passage(db, user)) }

export mutation update(user: User, edit db: State, edit tx: Tx, change: Edit<Details>) -> Details {
  access.check_coordinator(tx, "change the passage")
  Details { boat, sailor, route, allowance } = change.over(Details(access.passage(db, user)))
  length = sms.length(access.copied(db, user)?.message.text else "")
  if allowance < access.passage(db, user).allowance and allowance < length {
    fail calls.invalid(
      "A message of {length} characters has been copied. Mark it sent or discard it first.",
      field: "allowance",
    )
  }

  db.passage = Passage { boat, sailor, route, allowance }
  Details(db.passage)
}
