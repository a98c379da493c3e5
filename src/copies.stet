// Copies the versions that a reversal's conflicts lost into a folder, where members can fetch them.
import json { Json }
import server/http
import server/saved_state { Tx }
import ./history
import ./lost
import ./memory { Room }
import ./paths { FilePath, max_path_bytes }
import ./plan { Plan }
import ./rewind { Scope }
import ./state { ChangeId, Listing, State, Version }

pub data CopyQuery { recover_into: FilePath? }
pub CopyQuery is http.Query { null_is_none = false }

pub type Skip = already_copied | same_contents | path_too_long

// What becomes of the version that a change displaced. It's copied now unless it's `skipped`.
pub data Entry { change_id: ChangeId, earlier: Listing, path: Text?, skipped: Skip? }
pub Entry is Json { writes_null = true }

// The restores that a preview has to take as done: the oldest change that each file's undoes, and
// the paths that they go back to.
type Pending { undone_from: Map<Text, ChangeId> = Map(), paths: Set<Text> = Set() }

fn pending_in(planned: Plan) -> Pending {
  var pending = Pending {}
  for group in planned.groups {
    for restore in group {
      pending.undone_from[restore.damage.file_id] = restore.undoes_from
      if restore.earlier is some(earlier) { pending.paths.add(earlier.path) }
    }
  }

  pending
}

fn Pending.version_of(self, state: State, file_id: Str) -> Version? {
  first_id = @undone_from.get(file_id) else return state.files.get(file_id)?.version
  state.change(first_id).displaced
}

fn Pending.is_taken(self, state: State, path: Str) -> Bool {
  @paths.has(path) or (state.file_at(path) is some((id, _)) and not @undone_from.has(id))
}

// For each earlier path, how many of FOLDER, FOLDER-2 and so on are known to have a file there.
// Copies of different paths can't meet, and one path may have thousands.
pub type Taken = Map<Text, Size>

fn path_in(folder: Str, number: Int, path: Str) -> Text {
  if number == 1 { "{folder}/{path}" } else { "{folder}-{number}/{path}" }
}

fn judge(state: State, pending: Pending, folder: Str, id: ChangeId, edit taken: Taken) -> Entry {
  change = state.change(id)
  earlier = change.displaced?.listing() else panic("a change that lost a version displaced one")
  if state.copying_of(id) is some(copying) {
    return Entry { change_id: id, earlier, path: copying.result?.path, skipped: :already_copied }
  }

  if pending.version_of(state, change.file_id)?.contents.sha256 == earlier.sha256 {
    return Entry { change_id: id, earlier, path: none, skipped: :same_contents }
  }

  var number = (taken.get(earlier.path) else 0) + 1
  while pending.is_taken(state, path_in(folder, number, earlier.path)) { number += 1 }
  path = path_in(folder, number, earlier.path)
  if path.size > max_path_bytes {
    taken[earlier.path] = number - 1
    return Entry { change_id: id, earlier, path: none, skipped: :path_too_long }
  }

  taken[earlier.path] = number
  Entry { change_id: id, earlier, path, skipped: none }
}

// Returns what would be copied once this plan's restores are saved.
pub fn preview(state: State, scope: Scope, planned: Plan, folder: FilePath) -> List<Entry> {
  pending = pending_in(planned)
  var taken: Taken = Map(), entries = List<Entry>()
  for id in lost.find(state, scope, pending.undone_from) {
    entries.push(judge(state, pending, folder, id, edit taken))
  }

  entries
}

// Whether what this entry says of its version is so, in the state that its batch leaves.
spec fn Entry.is_true_of(self, state: State) -> Bool {
  change = state.changes.row(@change_id) else return false
  earlier = change.displaced else return false
  @earlier == earlier.listing() and match @skipped {
    none => any id: Text {
      state.files.row(id)?.version is some(it)
        and it.path == @path
        and it.contents == earlier.contents
    }
    some(:already_copied) => any id: ChangeId {
      state.changes.row(id) is some(it) and it.copy_of == @change_id and it.result?.path == @path
    }
    some(:same_contents) =>
      state.files.row(change.file_id)?.version?.contents.sha256 == earlier.contents.sha256
    some(:path_too_long) => @path is none
  }
}

// Whether this new change and its file are a copy of what a change in scope displaced.
spec fn is_copying(before: State, after: State, scope: Scope, now: Moment, id: ChangeId) -> Bool {
  added = after.changes.row(id) else return false
  source_id = added.copy_of else return false
  source = before.changes.row(source_id) else return false
  earlier = source.displaced else return false
  file = after.files.row(added.file_id) else return false
  version = file.version else return false
  lost.is_own_change(scope, source)
    and added.token_id == scope.token_id
    and added.period == scope.period
    and added.at == now
    and added.displaced is none
    and added.result == version.listing()
    and added.previous is none
    and added.undoes_from is none
    and added.harm is none
    and before.files.row(added.file_id) is none
    and file.latest == id
    and file.head is none
    and version.contents == earlier.contents
    and version.distribution == earlier.distribution
}

// Whether nothing has happened to the files and the history, except that copies were added.
spec fn only_adds_copies(before: State, after: State, scope: Scope, now: Moment) -> Bool {
  every id: ChangeId {
    after.changes.row(id) == before.changes.row(id)
      or (before.changes.row(id) is none and is_copying(before, after, scope, now, id))
  }
    and every id: Text {
      after.files.row(id) == before.files.row(id)
        or (before.files.row(id) is none
          and after.files.row(id) is some(file)
          and before.changes.row(file.latest) is none
          and after.changes.row(file.latest)?.file_id == id)
    }
}

// `taken` has just this batch's paths.
pub data Saved { entries: List<Entry>, taken: Taken }

// Copies the versions that these changes displaced. Each is judged here, since a member or another
// reversal may have got in first. `known` is what the earlier batches found taken.
pub fn save_batch(
  edit state: State,
  edit tx: Tx,
  scope: Scope,
  folder: FilePath,
  batch: [ChangeId],
  known: Taken,
  room: Room,
) -> Saved {
  spec before = old state

  // Every version is copied, or listed with the reason why not.
  claim if succeeds { result.entries.map(it => it.change_id) == batch }
  claim if succeeds {
    every entry in result.entries { entry.is_true_of(state) }
  }

  // Nobody's file is changed, moved or replaced.
  claim every id: Text {
    if before.files.row(id) is some(file) { state.files.row(id) == file }
  }

  // It freezes no token.
  claim every id: Text { state.tokens.row(id) == before.tokens.row(id) }
  claim only_adds_copies(before, state, scope, tx.now)
  claim if before.has_distinct_paths() { state.has_distinct_paths() }
  claim if before.has_single_copies() { state.has_single_copies() }

  var taken: Taken = Map(), entries = List<Entry>()
  for path in batch.filter_map(id => state.change(id).displaced?.path) {
    if known.get(path) is some(count) { taken[path] = count }
  }

  for done, id in batch {
    invariant entries.map(it => it.change_id) == batch[..done]
    invariant every entry in entries { entry.is_true_of(state) }
    invariant only_adds_copies(before, state, scope, tx.now)

    if not lost.is_own_change(scope, state.change(id)) { panic("only damage loses a version") }
    entry = judge(state, Pending {}, folder, id, edit taken)
    if entry.skipped is none and entry.path is some(path) {
      // A copy stays for good, so it mustn't take the memory that's kept for restores.
      memory.check_room(state, tx.now, room)
      history.add_copy(edit state, edit tx, scope.period, id, path)
    }

    entries.push(entry)
  }

  Saved { entries, taken }
}
