// The tests behind `State.rules`. Each compares the data before a change with the data after it.
import server/saved_state { Tx }
import ./roles
import ./state { State }

pub fn only_coordinators_coordinate(before: State, after: State, tx: Tx) -> Bool {
  roles.coordinates(tx.role)
    or (after.names.all_changes(before.names, (id, _, _) => id == tx.user_id)
      and after.questions.all_changes(before.questions, (_, _, _) => false))
}

pub fn everyone_signs_their_own_name(before: State, after: State, tx: Tx) -> Bool {
  after.questions.all_new_values(before.questions, it => it.entered_by, id => id == tx.user_id)
}
