// What only the administrator may do to tokens and limits.
part of state

fn check_administration(before: State, after: State, edit tx: Tx) {
  is_allowed = tx.keeps_rule(
    "only the administrator issues and revokes tokens, and sets limits",
    is_by_admin(tx) or (has_same_credentials(before, after) and after.limits == before.limits),
  )
  proved require is_allowed
}

fn has_same_credentials(before: State, after: State) -> Bool {
  after.tokens.all_changes(before.tokens, (_, old_token, new_token) => {
    was = old_token else return false
    token = new_token else return false
    token == Token {
      ..was,
      standing: token.standing,
      next_sweep: token.next_sweep,
      forgotten_through: token.forgotten_through,
    }
  })
}
