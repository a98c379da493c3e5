// Finds the files that a token damaged in a period, from its history.
import ./rewind { Scope }
import ./state { ChangeId, State }

// A file that the token changed in the period, and the first of those changes that's in effect.
pub data Damage { file_id: Text, first_change: ChangeId }

// Whether the token itself made this change to this file, in the period.
pub spec fn is_damage(state: State, scope: Scope, file_id: Text, id: ChangeId) -> Bool {
  change = state.changes.row(id) else return false
  change.file_id == file_id and not change.is_reversal() and rewind.is_in_scope(state, scope, id)
}

// Whether the history has a reversal that undid this change.
pub spec fn is_reversed(state: State, id: ChangeId) -> Bool {
  any later: ChangeId { undoes(state, later, id) }
}

spec fn undoes(state: State, later: ChangeId, id: ChangeId) -> Bool {
  reversal = state.changes.row(later) else return false
  change = state.changes.row(id) else return false
  reversal.token_id == change.token_id
    and reversal.file_id == change.file_id
    and reversal.undoes_from is some(first)
    and first <= id < later
}

pub fn find(state: State, scope: Scope) -> List<Damage> {
  // No change that the token made in the period is missed, unless it has been reversed.
  claim every id: ChangeId {
    if state.changes.row(id) is some(change)
        and is_damage(state, scope, change.file_id, id)
        and not is_reversed(state, id) {
      any damage in result {
        damage.file_id == change.file_id and damage.first_change <= id
      }
    }
  }

  // No file is listed without such a change.
  claim every damage in result {
    is_damage(state, scope, damage.file_id, damage.first_change)
      and not is_reversed(state, damage.first_change)
  }

  var first_changes = Map<Text, ChangeId>()
  for row in state.changes.all_with_key(it => it.token, scope.token_id) {
    spec left = _rest.rows_left()

    invariant every id: ChangeId {
      if state.changes.row(id)?.token_id == scope.token_id and not left.has(id) {
        every later: ChangeId {
          if left.has(later) { id < later }
        }
      }
    }

    invariant every id: ChangeId {
      if state.changes.row(id) is some(it)
          and not it.is_reversal()
          and not left.has(id)
          and rewind.is_in_scope(state, scope, id)
          and not is_reversed(state, id) {
        first_changes.get(it.file_id) is some(first) and first <= id
      }
    }

    invariant every file_id: Text {
      if first_changes.get(file_id) is some(first) {
        is_damage(state, scope, file_id, first) and not left.has(first)
      }
    }

    invariant every file_id: Text {
      every later: ChangeId {
        if first_changes.get(file_id) is some(first) and undoes(state, later, first) {
          left.has(later)
        }
      }
    }

    change = row.value()
    prove state.changes.row(row.key()) == change and change.token_id == scope.token_id
    if change.undoes_from is some(undone) {
      if first_changes.get(change.file_id) is some(first) and first >= undone {
        prove every id: ChangeId {
          if first <= id < row.key()
              and state.changes.row(id)?.file_id == change.file_id
              and rewind.is_in_scope(state, scope, id) {
            is_reversed(state, id)
          }
        } by {
          prove undoes(state, row.key(), id)
        }

        _ = first_changes.swap_remove(change.file_id)
      }
    } else if not change.is_reversal() and scope.covers(change.token_id, change.at) {
      _ = first_changes.get_or_insert(change.file_id, row.key())
    }
  }

  first_changes.map((file_id, first_change) => Damage { file_id, first_change })
}
