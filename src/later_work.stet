// Proves the main promise as a member would put it, with no mention of the rules or the chains that
// keep it. Nothing calls this code.
import error
import server/saved_state { Tx }
import ./damage { Damage }
import ./history
import ./restores
import ./rewind { Scope }
import ./state { ChangeId, State, Version }

// One change to the file, by whoever `tx` says and at its time.
pub data Edit { tx: Tx, version: Version? }

// After any history at all, I save or delete a file, and anyone then changes it, any number of
// times. Reversing someone else's token never takes the file back to before my work. If all of
// those changes are that token's, in the period, I get back exactly what I saved, or the file is
// left alone.
pub fn my_work_is_never_undone(
  edit state: State,
  edit mine: Tx,
  file_id: Text,
  work: Version?,
  later: [Edit],
  admins: Tx,
  scope: Scope,
  batch: [Damage],
) -> Bool fails error.Error {
  claim if succeeds { result }

  if mine.user_id == scope.token_id { return true }
  history.change_file(edit state, edit mine, file_id, work)
  spec saved = state.last_change_id
  for done, it in later {
    invariant state.last_change_id == saved + done
    invariant is_stacked(state, scope, saved, work, later[..done])
    invariant state.files.row(file_id) is some(file)
      and file.head == saved + done
      and file.version == version_after(work, later, done)

    var tx = copy it.tx

    // allow(lost-edit): nothing is saved here.
    history.change_file(edit state, edit tx, file_id, it.version)
  }

  damaged = state.files.get(file_id)?.version
  prove every first: ChangeId {
    if rewind.is_clear(state, scope, state.last_change_id, first) { first > saved }
  } by {
    stops_above(state, scope, saved, work, later, state.last_change_id, first)
  }

  _ = restores.save_batch(edit state, admins, scope, batch)
  restored = state.files.get(file_id)?.version
  if later.all(it => scope.covers(it.tx.user_id, it.tx.now)) {
    restored == work or restored == damaged
  } else {
    restored == work or later.any(it => it.version == restored)
  }
}

spec fn version_after(work: Version?, later: [Edit], count: Int) -> Version? {
  if later.get(count - 1) is some(it) { it.version } else { work }
}

// Whether these edits follow the change that `saved` the work, each on top of the last.
spec fn is_stacked(
  state: State,
  scope: Scope,
  saved: ChangeId,
  work: Version?,
  later: [Edit],
) -> Bool {
  state.changes.row(saved) is not none
    and not rewind.is_in_scope(state, scope, saved)
    and every id: ChangeId {
      if saved < id <= saved + later.size {
        state.changes.row(id) is some(change)
          and change.token_id == later[id - saved - 1].tx.user_id
          and change.at == later[id - saved - 1].tx.now
          and change.previous == id - 1
          and change.displaced == version_after(work, later, id - saved - 1)
      }
    }
}

proof fn stops_above(
  state: State,
  scope: Scope,
  saved: ChangeId,
  work: Version?,
  later: [Edit],
  top: ChangeId,
  first: ChangeId,
) {
  require is_stacked(state, scope, saved, work, later) and saved <= top <= saved + later.size
  claim if rewind.is_clear(state, scope, top, first) { first > saved }
  decreases top - saved

  if top > saved {
    stops_above(state, scope, saved, work, later, top - 1, first)
  }
}
