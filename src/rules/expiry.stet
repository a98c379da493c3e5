// When the history may forget a change.
part of state

fn check_expiry(before: State, after: State, edit tx: Tx) {
  only_expires = tx.keeps_rule(
    "a change is kept for its time, and while its incident is open",
    after.changes.all_changes(before.changes, (_, old_change, new_change) => {
      change = old_change else return true
      new_change is none
        and before.tokens.get(change.token_id)?.has_open_incident() == false
        and tx.now >= change.at + 24h * before.limits.retention_days
    }),
  )
  proved require only_expires

  expiry_is_noted = tx.keeps_rule(
    "a token remembers how much of its history has expired",
    after.changes.all_changes(before.changes, (_, old_change, _) => {
      change = old_change else return true
      after.tokens.get(change.token_id)?.forgotten_through is some(time) and time >= change.at
    })
      and after.tokens.all_changes(before.tokens, (_, old_token, new_token) => {
        earlier = old_token?.forgotten_through else return true
        new_token?.forgotten_through is some(time) and time >= earlier
      }),
  )
  proved require expiry_is_noted

  stays_restorable = tx.keeps_rule(
    "a deleted file isn't forgotten before its deletion is",
    after.files.all_changes(before.files, (_, old_file, new_file) => {
      file = old_file else return true
      new_file is not none or not after.changes.has(file.latest)
    }),
  )
  proved require stays_restorable
}
