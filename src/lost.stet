// Finds the versions that a reversal can't bring back, since their files are conflicts.
//
// It goes through the token's history, and not down each file's chain, which ends wherever someone
// else's change has expired.
import ./rewind { Scope }
import ./state { Change, ChangeId, State }

// Returns the changes that displaced those versions, oldest first. `pending` has the files whose
// restores aren't saved yet, each with the oldest change that its restore undoes.
pub fn find(state: State, scope: Scope, pending: Map<Text, ChangeId>) -> List<ChangeId> {
  var undone_from = copy pending, ids = List<ChangeId>()
  for row in state.changes.all_with_key(it => it.token, scope.token_id).reversed() {
    (id, change) = (row.key(), row.value())
    oldest_undone = undone_from.get(change.file_id)
    if change.undoes_from is some(first) {
      undone_from[change.file_id] = min(oldest_undone else first, first)
    } else if begins_run(state, scope, change) and not (oldest_undone is some(it) and it <= id) {
      ids.push(id)
    }
  }

  ids.reversed()
}

// Whether this is the first of an unbroken run of changes in scope, and displaced a version.
fn begins_run(state: State, scope: Scope, change: Change) -> Bool {
  if change.displaced is none or not scope.covers(change.token_id, change.at) { return false }
  below = state.changes.get(change.previous else return true) else return true
  not scope.covers(below.token_id, below.at)
}
