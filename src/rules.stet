// The tests behind `State.rules`. Each compares the data before a change with the data after it.
import server/saved_state { Tx }
import ./roles
import ./state { Revision, State }

pub fn only_coordinators_coordinate(before: State, after: State, tx: Tx) -> Bool {
  roles.coordinates(tx.role)
    or (after.names.all_changes(before.names, (id, _, _) => id == tx.user_id)
      and after.questions.all_changes(before.questions, (_, _, _) => false)
      and after.passage == before.passage)
}

pub fn everyone_signs_their_own_name(before: State, after: State, tx: Tx) -> Bool {
  after.questions.all_new_values(before.questions, it => it.entered_by, id => id == tx.user_id)
    and after.revisions.all_new_values(before.revisions, it => it.author_id, id => id == tx.user_id)
}

// All that can happen to a revision is that it's sent.
pub fn record_is_kept(before: State, after: State) -> Bool {
  after.questions.all_changes(before.questions, (_, _, question) => question is not none)
    and after.revisions.all_changes(before.revisions, (_, old_row, new_row) => {
      was = old_row else return true
      new_row is some(now) and was == Revision { ..now, sent_on: none }
    })
}
