// The stored data, and the rules that every change to it has to pass.
import error
import server/attachments
import server/saved_state { Tx }
import server/store
import ./paths { FilePath }

pub type MemberName = Text where not it.is_blank() and it.size <= 200

// One client's credential. Only the hash of its secret is kept.
pub data Token { member: MemberName, secret_hash: Text, is_revoked: Bool = false }

pub data TokenIndexes { secret_hash: store.Index<Text> }

pub TokenIndexes is store.Indexes<Text, Token> {
  fn add_keys(edit self, _id: Text, token: Token) { @secret_hash.add_unique(token.secret_hash) }
}

// Where a file is and what it holds, at one time.
pub data Version { path: FilePath, contents: attachments.File }

pub data FileIndexes { path: store.Index<Text> }

pub FileIndexes is store.Indexes<Text, Version> {
  fn add_keys(edit self, _id: Text, version: Version) { @path.add_unique(version.path) }
}

pub type State {
  pub files: store.Table<Text, Version, store.InMemory, FileIndexes> = store.Table(),
  pub tokens: store.Table<Text, Token, store.InMemory, TokenIndexes> = store.Table(),
}

pub State is store.Tables

pub const database = saved_state.Database<State>.new()

// Returns the id and the version of the file that has this path now.
pub fn State.file_at(self, path: Str) -> (Text, Version)? { @files.find(it => it.path, path) }

// A token's uploads count against it for as long as they're kept.
pub const store_options = saved_state.Options {
  files: attachments.Options { max_bytes_per_owner: 1 << 40, max_files_per_owner: 1_000_000 },
}

pub const member_role = 0
pub const admin_role = 1

pub State is saved_state.Stored {
  keeps_files = true

  fn check_caller(self, user: saved_state.AppUser, _now: Moment) {
    if user.role == admin_role { return }
    if @tokens.get(user.id)?.is_revoked != false { fail error.new(401, code: "token_revoked") }
  }

  fn rules(before: State, after: State, edit tx: Tx) {
    State { files: _, tokens } = after  // A new table won't compile until it's listed here.

    is_admin = tx.role == admin_role
    tx.guard_rule(
      "only the administrator issues and revokes tokens",
      tokens.all_changes(before.tokens, (_, _, _) => is_admin),
    )
  }
}
