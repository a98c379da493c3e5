// Proves the main promise as a member would put it, with no mention of the rules or the chains that
// keep it. Nothing calls this code.
import error
import server/saved_state { Tx }
import ./damage { Damage }
import ./history
import ./period { Period }
import ./reversal
import ./rewind { Scope }
import ./state { ChangeId, State, Version }

// After any history at all, I save or delete a file, and a runaway then changes it any number of
// times. Reversing the runaway gives me back exactly what I saved, or else leaves the file alone.
// It never goes back to anything older, whatever the period is.
pub fn my_work_is_never_undone(
  edit state: State,
  edit mine: Tx,
  edit runaways: Tx,
  admins: Tx,
  file_id: Text,
  work: Version?,
  later_versions: [Version?],
  period: Period,
  batch: [Damage],
) -> Bool fails error.Error {
  claim if succeeds { result }

  scope = Scope { token_id: runaways.user_id, period }
  if mine.user_id == scope.token_id { return true }
  history.change_file(edit state, edit mine, file_id, work)
  spec saved = state.last_change_id
  spec time = runaways.now
  for version in later_versions {
    invariant is_stacked(state, scope, saved, time, work)
    invariant state.files.row(file_id)?.head == state.last_change_id
    invariant if state.last_change_id == saved { state.files.row(file_id)?.version == work }

    history.change_file(edit state, edit runaways, file_id, version)
  }

  damaged = state.files.get(file_id)?.version
  prove every first: ChangeId {
    if rewind.is_clear(state, scope, state.last_change_id, first) { first > saved }
  }

  _ = reversal.apply_batch(edit state, admins, scope, batch)
  restored = state.files.get(file_id)?.version
  restored == work or restored == damaged
}

// Whether every change since the one that `saved` the work is the runaway's, each on top of the
// last.
spec fn is_stacked(
  state: State,
  scope: Scope,
  saved: ChangeId,
  time: Moment,
  work: Version?,
) -> Bool {
  saved <= state.last_change_id
    and not rewind.is_in_scope(state, scope, saved)
    and state.changes.row(saved) is not none
    and every id: ChangeId {
      if saved < id <= state.last_change_id {
        state.changes.row(id) is some(change)
          and change.token_id == scope.token_id
          and change.at == time
          and change.previous == id - 1
          and (id > saved + 1 or change.displaced == work)
      }
    }
}
