// The stored data, and the rules that every change to it has to pass.
import error
import server/saved_state { Tx }
import server/store

pub type MemberName = Text where not it.is_blank() and it.size <= 200

// One client's credential. Only the hash of its secret is kept.
pub data Token { member: MemberName, secret_hash: Text, is_revoked: Bool = false }

pub data TokenIndexes { secret_hash: store.Index<Text> }

pub TokenIndexes is store.Indexes<Text, Token> {
  fn add_keys(edit self, _id: Text, token: Token) { @secret_hash.add_unique(token.secret_hash) }
}

pub type State {
  pub tokens: store.Table<Text, Token, store.InMemory, TokenIndexes> = store.Table(),
}

pub State is store.Tables

pub const database = saved_state.Database<State>.new()

pub const member_role = 0
pub const admin_role = 1

pub State is saved_state.Stored {
  fn check_caller(self, user: saved_state.AppUser, _now: Moment) {
    if user.role == admin_role { return }
    if @tokens.get(user.id)?.is_revoked != false { fail error.new(401, code: "token_revoked") }
  }

  fn rules(before: State, after: State, edit tx: Tx) {
    State { tokens } = after  // A new table won't compile until it's listed here.

    is_admin = tx.role == admin_role
    tx.guard_rule(
      "only the administrator issues and revokes tokens",
      tokens.all_changes(before.tokens, (_, _, _) => is_admin),
    )
  }
}
