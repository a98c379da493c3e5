// Finds the versions that a reversal can't bring back, since their files are conflicts.
//
// It goes through the token's history, and not down each file's chain, which ends wherever someone
// else's change has expired.
import ./damage
import ./rewind { Scope }
import ./state { Change, ChangeId, State }

// Whether this change displaced a version, is in scope and stays in effect, and the one under it
// isn't in scope.
pub spec fn is_lost(
  state: State,
  scope: Scope,
  pending: Map<Text, ChangeId>,
  id: ChangeId,
) -> Bool {
  change = state.changes.row(id) else return false
  change.displaced is not none
    and damage.is_damage(state, scope, change.file_id, id)
    and not damage.is_reversed(state, id)
    and not (pending.get(change.file_id) is some(first) and first <= id)
    and not (change.previous is some(below) and rewind.is_in_scope(state, scope, below))
}

// Returns the changes that displaced those versions, oldest first. `pending` has the files whose
// restores aren't saved yet, each with the oldest change that its restore undoes.
pub fn find(state: State, scope: Scope, pending: Map<Text, ChangeId>) -> List<ChangeId> {
  claim every id: ChangeId { result.has(id) == is_lost(state, scope, pending, id) }
  claim every at in 1..result.size { result[at - 1] < result[at] }

  var undone_from = copy pending, ids = List<ChangeId>()
  for row in state.changes.all_with_key(it => it.token, scope.token_id).reversed() {
    spec left = _rest.rows_left()

    invariant every id: ChangeId {
      if state.changes.row(id)?.token_id == scope.token_id and not left.has(id) {
        every earlier: ChangeId {
          if left.has(earlier) { earlier < id }
        }
      }
    }

    // For each file, it has the oldest change that a pending restore or a later one undoes.
    invariant every file_id: Text {
      if pending.get(file_id) is some(first) {
        undone_from.get(file_id) is some(it) and it <= first
      }
    }

    invariant every later: ChangeId {
      if state.changes.row(later) is some(undoing)
          and undoing.token_id == scope.token_id
          and undoing.undoes_from is some(first)
          and not left.has(later) {
        undone_from.get(undoing.file_id) is some(it) and it <= first
      }
    }

    invariant every file_id: Text {
      if undone_from.get(file_id) is some(first) {
        pending.get(file_id) == first or any later: ChangeId {
          state.changes.row(later) is some(undoing)
            and undoing.token_id == scope.token_id
            and undoing.file_id == file_id
            and undoing.undoes_from == first
            and not left.has(later)
        }
      }
    }

    invariant every id: ChangeId {
      ids.has(id) == (is_lost(state, scope, pending, id) and not left.has(id))
    }

    invariant every at in 1..ids.size { ids[at - 1] > ids[at] }

    (id, change) = (row.key(), row.value())
    oldest_undone = undone_from.get(change.file_id)
    if change.undoes_from is some(first) {
      undone_from[change.file_id] = min(oldest_undone else first, first)
    } else if begins_run(state, scope, change) and not (oldest_undone is some(it) and it <= id) {
      ids.push(id)
    }
  }

  ids.reversed()
}

// Whether the scope's token made this change itself, in the period. A reversal's isn't its own.
pub fn is_own_change(scope: Scope, change: Change) -> Bool {
  not change.is_reversal() and scope.covers(change.token_id, change.at)
}

// Whether this is the first of an unbroken run of changes in scope, and displaced a version.
fn begins_run(state: State, scope: Scope, change: Change) -> Bool {
  if change.displaced is none or not is_own_change(scope, change) { return false }
  below = state.changes.get(change.previous else return true) else return true
  not scope.covers(below.token_id, below.at)
}
