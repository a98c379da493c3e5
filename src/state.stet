// The stored data. rules.stet has the rules that every change to it has to pass.
part standing
part rules
part rules/administration
part rules/history
part rules/reversals
part rules/limits
part rules/freezing
part rules/expiry

import error
import json { Json }
import system
import server/attachments
import server/saved_state { Tx }
import server/store
import ./distribution { Distribution, Percent }
import ./memory
import ./paths { FilePath }
import ./period { Period }
import ./rewind { Scope }
import ./watch

pub type MemberName = Text where not it.is_blank() and it.size <= 200

// One client's credential. Only the hash of its secret is kept.
pub data Token {
  member: MemberName,
  secret_hash: Text,
  is_revoked: Bool = false,
  standing: Standing = :no_incident,  // See standing.stet.
  round: Size = 0,  // A thaw or a close begins a new round, in which the counts start again.
  next_sweep: Moment = Moment.epoch(),  // when to look for changes that have expired
  forgotten_through: Moment? = none,  // the latest time of any that has
}

pub data TokenIndexes { secret_hash: store.Index<Text>, sweeps: store.Due }

pub TokenIndexes is store.Indexes<Text, Token> {
  fn add_keys(edit self, _id: Text, token: Token) {
    @secret_hash.add_unique(token.secret_hash)
    if not token.has_open_incident() { @sweeps.add(token.next_sweep) }
  }
}

// Where a file is and what it holds, at one time.
pub data Version { path: FilePath, contents: attachments.File, distribution: Distribution }

pub fn Version.size(self) -> Int { @contents.blob.size }
pub fn Version.etag(self) -> Text { "\"{@contents.sha256}\"" }

// What can be shown of a version. It doesn't keep the contents from being freed.
pub data Listing is Json { path: Text, size: Int, sha256: Text }

pub fn Version.listing(self) -> Listing {
  Listing { path: @path, size: @size(), sha256: @contents.sha256 }
}

// Changes are numbered in the order that they're saved, whatever the clock says.
pub type ChangeId = Int

// A file keeps its id through renames and overwrites. A deleted one has no version, and a later
// upload to its path is another file. `latest` is the change that made it so, and `head` is
// the newest change by a member that hasn't been undone. A copy starts with no head, so no reversal
// can take it back to before it was made.
pub data File { version: Version?, latest: ChangeId, head: ChangeId? }

pub data FileIndexes { path: store.Index<Text>, memory: store.Index<Int> }

pub FileIndexes is store.Indexes<Text, File> {
  fn add_keys(edit self, _id: Text, file: File) {
    if file.version is some(version) { @path.add_unique(version.path) }
    @memory.add_amount(memory.all_rows, memory.bytes_of_file(file))
  }
}

pub type Harm = deleted | emptied | scrambled

// One change to one file. `displaced` is none if it created the file, and `result` is none if it
// deleted it. Contents stay on the disk for as long as a file or a change holds them.
//
// A reversal's changes go in the history of the token that it reverses, so its incident holds them
// too. Each undoes that token's changes to the file from `undoes_from` on, or makes a new file of
// what the change `copy_of` displaced. It keeps the `period` that was asked for, so that the rules
// can hold it to that.
pub data Change {
  token_id: Text,
  file_id: Text,
  at: Moment,
  displaced: Version?,
  result: Listing?,
  previous: ChangeId?,  // the file's head before this change
  undoes_from: ChangeId?,
  harm: Harm?,
  round: Size,
  period: Period? = none,
  copy_of: ChangeId? = none,
}

pub fn Change.is_reversal(self) -> Bool { @undoes_from is not none or @copy_of is not none }

// If one change crosses several limits, the first of them here is its incident's cause.
pub type Limit = deleted | emptied | scrambled | overwritten | changed

pub fn Change.counts_toward(self, limit: Limit) -> Bool {
  if @is_reversal() { return false }
  match limit {
    :deleted => @harm == :deleted
    :emptied => @harm == :emptied
    :scrambled => @harm == :scrambled
    :overwritten => @displaced is some(was) and @result?.path == was.path
    :changed => true
  }
}

pub type CountKey = (Text, Int, Text, Moment)  // a token, a round, a limit and a time

pub data ChangeIndexes {
  token: store.Index<Text>,
  counts: store.Index<CountKey>,
  copy_of: store.Index<ChangeId>,
  memory: store.Index<Int>,
}

pub ChangeIndexes is store.Indexes<ChangeId, Change> {
  fn add_keys(edit self, _id: ChangeId, change: Change) {
    @token.add(change.token_id)
    @memory.add_amount(memory.all_rows, memory.bytes_of_change(change))
    if change.copy_of is some(source_id) { @copy_of.add_unique(source_id) }
    for limit in Limit.all {
      if change.counts_toward(limit) {
        @counts.add((change.token_id, change.round, limit.name, change.at))
      }
    }
  }
}

// The longest window is the shortest retention, so a change can't expire while it still counts.
pub type WindowSeconds = Int where 1 <= it <= 86_400
pub type RetentionDays = Int where 1 <= it <= 36_500

// How many changes of each kind a token may make within the window, and how long they're kept.
pub data Limits is Json {
  window_seconds: WindowSeconds = 300,
  max_deleted: Size = 100,
  max_emptied: Size = 20,
  max_scrambled: Size = 20,
  max_overwritten: Size = 500,
  max_changed: Size = 10_000,
  scramble_percent: Percent = 50,  // how far an overwrite has to move the byte distribution
  retention_days: RetentionDays = 30,
}

pub fn Limits.retention(self) -> Duration { 24h * @retention_days }

pub fn Limits.most(self, limit: Limit) -> Size {
  // The rules and the code both call this, so only these claims would notice a mix-up.
  claim if limit is :deleted { result == @max_deleted }
  claim if limit is :emptied { result == @max_emptied }
  claim if limit is :scrambled { result == @max_scrambled }
  claim if limit is :overwritten { result == @max_overwritten }
  claim if limit is :changed { result == @max_changed }

  match limit {
    :deleted => @max_deleted
    :emptied => @max_emptied
    :scrambled => @max_scrambled
    :overwritten => @max_overwritten
    :changed => @max_changed
  }
}

pub type Cause = by_hand | over_limit(limit: Limit, burst_began_at: Moment)

pub data Incident { token_id: Text, cause: Cause, opened_at: Moment, closed_at: Moment? = none }

pub fn Incident.is_open(self) -> Bool { @closed_at is none }

// The contents of an upload that are on the disk, but not yet in a file. See uploads.stet.
pub data Staged { contents: attachments.File, expires_at: Moment }

pub data StagedIndexes { expiries: store.Due }

pub StagedIndexes is store.Indexes<Text, Staged> {
  fn add_keys(edit self, _id: Text, staged: Staged) { @expiries.add(staged.expires_at) }
}

pub type State {
  pub files: store.Table<Text, File, store.InMemory, FileIndexes> = store.Table(),
  pub changes: store.Table<ChangeId, Change, store.InMemory, ChangeIndexes> = store.Table(),
  pub tokens: store.Table<Text, Token, store.InMemory, TokenIndexes> = store.Table(),
  pub incidents: store.Table<Text, Incident> = store.Table(),
  pub staged: store.Table<Text, Staged, store.InMemory, StagedIndexes> = store.Table(),
  pub reply_bytes: store.Table<Moment, Size> = store.Table(),  // See memory.stet.
  pub limits: Limits = Limits {},
  pub last_change_id: ChangeId = 0,
}

pub State is store.Tables

pub const database = saved_state.Database<State>.new()

// Adds a change to the history, and returns its id.
pub fn State.record(edit self, take change: Change) -> ChangeId {
  @last_change_id += 1
  @changes.insert(@last_change_id, change)
  @last_change_id
}

// Returns a change that's known to be in the history.
pub fn State.change(self, id: ChangeId) -> Change {
  @changes.get(id) else panic("the change is kept")
}

// Returns the id and the version of the file that has this path now.
pub fn State.file_at(self, path: Str) -> (Text, Version)? {
  claim if result is some((id, version)) {
    @files.row(id)?.version == version and version.path == path
  }

  claim if result is none {
    every id: Text { @path_of(id) != path }
  }

  (id, file) = try @files.find(it => it.path, path)
  (id, file.version else panic("only a file that has a version is in the index"))
}

// Returns the change that made a copy of what this one displaced. It's later in the same token's
// history, so it's kept for at least as long.
pub fn State.copying_of(self, source_id: ChangeId) -> Change? {
  claim if result is some(copying) {
    copying.copy_of == source_id and any id: ChangeId { @changes.row(id) == copying }
  }

  claim if result is none {
    every id: ChangeId { @changes.row(id)?.copy_of != source_id }
  }

  (_, copying) = try @changes.find(it => it.copy_of, source_id)
  copying
}

// A burst is the token's changes in this round that count toward the limit, within the window that
// ends with this one. Any with a later time are in it too, since the clock may have been set back.
pub fn State.burst(
  self,
  change: Change,
  limit: Limit,
) -> store.Iter<ChangeId, Change, store.InMemory, store.ByIndex<CountKey>> {
  since = change.at - Duration.from_seconds(@limits.window_seconds)
  alike = @changes.all_by(it => it.counts).under((change.token_id, change.round, limit.name))
  alike.after((change.token_id, change.round, limit.name, since))
}

// Whether this change, which is in the history, takes its token over the limit.
pub fn State.crosses(self, change: Change, limit: Limit) -> Bool {
  change.counts_toward(limit) and @burst(change, limit).count() > @limits.most(limit)
}

pub fn State.token_of(self, incident: Incident) -> Token {
  @tokens.get(incident.token_id) else panic("tokens are never removed")
}

pub const store_options = saved_state.Options {
  // A token's uploads count against it for as long as they're kept.
  files: attachments.Options { max_bytes_per_owner: 1 << 40, max_files_per_owner: 1_000_000 },
  // Files that have traded paths go back in one change, however many there are.
  max_change_bytes: system.no_limit,
}

pub const member_role = 0
pub const admin_role = 1
