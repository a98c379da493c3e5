// The rules that every change to the stored data has to pass. rules/ has a file for each subject.
//
// `keeps_rule` checks a rule at every change, and the `proved require` under it has the prover show
// that no route or job can break it. Those two lines can't move to a shared helper, since a
// function only passes such a proof on to its callers if it has a `proved require` of its own.
part of state

pub State is saved_state.Stored {
  keeps_files = true

  fn check_caller(self, user: saved_state.AppUser, _now: Moment) {
    if user.role >= admin_role { return }
    if @tokens.get(user.id)?.is_revoked != false { fail error.new(401, code: "token_revoked") }
  }

  fn rules(before: State, after: State, edit tx: Tx) {
    // A new table won't compile until it's listed here, so give it rules if it needs them.
    State {
      files: _,
      changes: _,
      tokens: _,
      incidents: _,
      staged: _,
      reply_bytes: _,
      limits: _,
      last_change_id: _,
    } = after

    check_administration(before, after, edit tx)
    check_history(before, after, edit tx)
    check_reversals(before, after, edit tx)
    check_limits(before, after, edit tx)
    check_freezing(before, after, edit tx)
    check_expiry(before, after, edit tx)

    if not tx.skips_proof {
      proved require if before.knows_open_incidents() { after.knows_open_incidents() }

      // The unique indexes would refuse such a change. This says that they never have to.
      proved require if before.has_distinct_paths() { after.has_distinct_paths() }
      proved require if before.has_single_copies() { after.has_single_copies() }
    }
  }
}

fn is_by_admin(tx: Tx) -> Bool { tx.role >= admin_role }
