// The stored data, and the rules that every change to it has to pass.
import error
import json { Json }
import server/attachments
import server/saved_state { Tx }
import server/store
import ./paths { FilePath }

pub type MemberName = Text where not it.is_blank() and it.size <= 200

// One client's credential. Only the hash of its secret is kept.
pub data Token {
  member: MemberName,
  secret_hash: Text,
  is_revoked: Bool = false,
  open_incident: Text? = none,
}

pub fn Token.is_frozen(self) -> Bool { @open_incident is not none }

pub data TokenIndexes { secret_hash: store.Index<Text> }

pub TokenIndexes is store.Indexes<Text, Token> {
  fn add_keys(edit self, _id: Text, token: Token) { @secret_hash.add_unique(token.secret_hash) }
}

// Where a file is and what it holds, at one time.
pub data Version { path: FilePath, contents: attachments.File }

// What can be shown of a version. It doesn't keep the contents from being freed.
pub data Listing is Json { path: Text, size: Int, sha256: Text }

pub fn Version.listing(self) -> Listing {
  Listing { path: @path, size: @contents.blob.size, sha256: @contents.sha256 }
}

// A file keeps its id through renames and overwrites. A deleted one has no version, and a later
// upload to its path is another file. `latest` is the change that made it so.
pub data File { version: Version?, latest: Text }

pub data FileIndexes { path: store.Index<Text> }

pub FileIndexes is store.Indexes<Text, File> {
  fn add_keys(edit self, _id: Text, file: File) {
    if file.version is some(version) { @path.add_unique(version.path) }
  }
}

// One change to one file. `displaced` is none if it created the file, and `result` is none if it
// deleted it. Contents stay on the disk for as long as a file or a change holds them.
pub data Change { token_id: Text, file_id: Text, at: Moment, displaced: Version?, result: Listing? }

pub data ChangeIndexes { token: store.Index<Text> }

pub ChangeIndexes is store.Indexes<Text, Change> {
  fn add_keys(edit self, _id: Text, change: Change) { @token.add(change.token_id) }
}

pub type Cause = by_hand

pub data Incident { token_id: Text, cause: Cause, opened_at: Moment, closed_at: Moment? = none }

pub fn Incident.is_open(self) -> Bool { @closed_at is none }

pub type State {
  pub files: store.Table<Text, File, store.InMemory, FileIndexes> = store.Table(),
  // Ids sort in the order that the changes were made, whatever the clock said.
  pub changes: store.Table<Text, Change, store.InMemory, ChangeIndexes> = store.Table(),
  pub tokens: store.Table<Text, Token, store.InMemory, TokenIndexes> = store.Table(),
  pub incidents: store.Table<Text, Incident> = store.Table(),
}

pub State is store.Tables

pub const database = saved_state.Database<State>.new()

// Returns the id and the version of the file that has this path now.
pub fn State.file_at(self, path: Str) -> (Text, Version)? {
  (id, file) = try @files.find(it => it.path, path)
  (id, file.version else panic("only a file that has a version is in the index"))
}

pub fn State.token_of(self, incident: Incident) -> Token {
  @tokens.get(incident.token_id) else panic("tokens are never removed")
}

// A token's uploads count against it for as long as they're kept.
pub const store_options = saved_state.Options {
  files: attachments.Options { max_bytes_per_owner: 1 << 40, max_files_per_owner: 1_000_000 },
}

pub const member_role = 0
pub const admin_role = 1

pub State is saved_state.Stored {
  keeps_files = true

  fn check_caller(self, user: saved_state.AppUser, _now: Moment) {
    if user.role == admin_role { return }
    if @tokens.get(user.id)?.is_revoked != false { fail error.new(401, code: "token_revoked") }
  }

  fn rules(before: State, after: State, edit tx: Tx) {
    // A new table won't compile until it's listed here.
    State { files, changes, tokens, incidents } = after

    is_admin = tx.role == admin_role
    tx.guard_rule(
      "only the administrator issues and revokes tokens",
      tokens.all_changes(before.tokens, (_, _, _) => is_admin),
    )

    is_recorded = files.all_changes(before.files, (id, old_file, new_file) => {
      file = new_file else return old_file?.version is none
      change = changes.get(file.latest) else return false
      not before.changes.has(file.latest)
        and change.file_id == id
        and change.displaced == old_file?.version
    })

    tx.guard_rule("whatever a change displaces is kept", is_recorded)

    not_frozen = changes.all_new_values(
      before.changes,
      change => change.token_id,
      id => {
        id == tx.user_id and before.tokens.get(id)?.is_frozen() == false
      },
    )

    tx.guard_rule("a frozen token changes no file", not_frozen)

    opening_freezes = incidents.all_changes(before.incidents, (id, _, new_incident) => {
      incident = new_incident else return false
      not incident.is_open() or tokens.get(incident.token_id)?.open_incident == id
    })

    closing_unfreezes = tokens.all_changes(before.tokens, (_, old_token, new_token) => {
      id = old_token?.open_incident else return true
      new_token?.open_incident == id or (is_admin and incidents.get(id)?.is_open() == false)
    })

    tx.guard_rule(
      "a token is frozen until the administrator closes its incident",
      opening_freezes and closing_unfreezes,
    )
    tx.guard_rule("the history is never altered", changes.all_old_rows(before.changes, _ => false))
  }
}
