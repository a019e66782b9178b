// Who may see and do what. Queries and mutations get their rows from these functions, and don't
// test the user themselves. The whole team sees the whole desk, so reading takes only a `User`,
// which a visitor doesn't have.
import calls
import server/backend { Tx, User }
import ./roles
import ./state { Question, State }

pub fn check_coordinator(tx: Tx, action: Str) {
  if not roles.coordinates(tx.role) { fail calls.forbidden("Only a coordinator can {action}.") }
}

pub fn questions(db: State, _user: User) -> List<(Int, Question)> { db.questions.all().to_list() }
