// How a token's changes are counted, and when that freezes it.
part of state

fn check_limits(before: State, after: State, edit tx: Tx) {
  is_counted = tx.keeps_rule(
    "all harm is counted, and only a thaw or a close starts the counts again",
    after.changes.all_changes(before.changes, (_, _, new_change) => {
      change = new_change else return true
      if change.is_reversal() { return change.harm is none }
      replacement = after.files.get(change.file_id)?.version
      change.harm == watch.harm_of(change.displaced, replacement, after.limits)
        and change.round == after.tokens.get(change.token_id)?.round
    })
      and after.tokens.all_changes(before.tokens, (_, old_token, new_token) => {
        was = old_token else return true
        token = new_token else return false
        is_thaw = was.is_frozen() and not token.is_frozen()
        is_close = was.has_open_incident() and not token.has_open_incident()
        if is_thaw or is_close { token.round > was.round } else { token.round == was.round }
      }),
  )
  proved require is_counted

  within_limits = tx.keeps_rule(
    "a token that crosses a limit is frozen",
    after.changes.all_changes(before.changes, (_, _, new_change) => {
      change = new_change else return true
      not Limit.all.any(limit => after.crosses(change, limit))
        or after.tokens.get(change.token_id)?.is_frozen() == true
    }),
  )
  proved require within_limits

  frozen_for_cause = tx.keeps_rule(
    "only the administrator freezes a token that hasn't just crossed a limit",
    is_by_admin(tx) or after.tokens.all_changes(before.tokens, (id, old_token, new_token) => {
      if old_token?.is_frozen() == new_token?.is_frozen() { return true }
      change = after.changes.get(after.last_change_id) else return false
      change.token_id == id
        and not before.changes.has(after.last_change_id)
        and Limit.all.any(limit => after.crosses(change, limit))
    }),
  )
  proved require frozen_for_cause
}
