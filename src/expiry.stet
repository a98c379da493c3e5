// Forgets old changes, which frees the contents that they displaced. Each token's are swept in
// turn, oldest first, so what's left of its history has no gaps. An open incident stops that.
import server/http
import server/jobs
import server/saved_state { Tx }
import ./state { ChangeId, State, database }

pub const sweep_interval = 1h
const changes_per_sweep = 1000

pub fn add_job(edit router: http.Router<Text>) {
  router.background(() => {
    jobs.when_due(
      database,
      s => s.tokens.times(it => it.sweeps),
      (state, tx, token_id) => { sweep(edit state, edit tx, token_id, changes_per_sweep) },
    )
  })
}

pub fn sweep(edit state: State, edit tx: Tx, token_id: Str, most: Size) {
  // What's left of a token's history has no gaps, so no change outlasts the reversal that undid it.
  claim every id: ChangeId {
    every later: ChangeId {
      if id < later
          and state.changes.row(id)?.token_id == token_id
          and (old state).changes.row(later) is not none {
        state.changes.row(later) is not none
      }
    }
  }

  var token = state.tokens.get(token_id) else panic("a row that's due is there")
  if token.has_open_incident() { return }

  var forgotten = 0
  oldest = state.changes.all_with_key(it => it.token, token_id).limit(most).keys()
  for done, id in oldest {
    invariant every it: ChangeId {
      state.changes.row(it)
        == if oldest[..done].has(it) { none } else { (old state).changes.row(it) }
    }

    invariant every it: Text {
      state.files.row(it) == (old state).files.row(it)
        or (state.files.row(it) is none
          and (old state).files.row(it) is some(removed)
          and state.changes.row(removed.latest) is none)
    }

    change = state.change(id)
    if tx.now < change.at + state.limits.retention() { break }
    state.changes.remove(id)
    forgotten += 1
    token.forgotten_through = max(token.forgotten_through else change.at, change.at)

    // Nothing can bring back a deleted file once its deletion is forgotten.
    if state.files.get(change.file_id) is some(file)
        and file.version is none
        and file.latest == id {
      state.files.remove(change.file_id)
    }
  }

  // A sweep that frees nothing can wait for room, or each hour would eat into a reversal's reserve.
  if forgotten > 0 { tx.allow_when_full() }
  token.next_sweep = tx.now + if forgotten == most { 1ms } else { sweep_interval }
  state.tokens.put(token_id, token)
}
