// Compares reversals with a slow model, in which each file is just the list of its edits.
import codec
import random
import sha256
import server/saved_state
import ./copies
import ./expiry
import ./history
import ./incidents
import ./lost
import ./memory
import ./paths { FilePath }
import ./period { Period }
import ./plan
import ./reports { Report }
import ./restores
import ./rewind { Scope }
import ./samples { state_with_tokens, version }
import ./state { Listing, State, admin_role }

// An edit with no path deletes its file. `step` is its place in the run, and `hour` is what the
// clock said.
data Edit {
  by: Text,
  step: Int,
  hour: Int,
  path: Text?,
  contents: Text,
  has_expired: Bool = false,
  change_id: Int = 0,
  copied_to: Text? = none,  // where what it displaced was put
}

// `held` has the clients whose incidents are open.
type Model { files: List<List<Edit>> = [], held: Set<Text> = Set() }

fn path_of(edits: [Edit]) -> Text? { edits.last()?.path }
fn Model.find(self, path: Str) -> Size? { @files.find_where(edits => path_of(edits) == path) }

// The path, size and hash of a file after these edits.
fn describe(edits: [Edit]) -> Text {
  last = edits.last() else return "nothing"
  path = last.path else return "nothing"
  "{path} {last.contents.size} {codec.hex(sha256.sha256(last.contents))}"
}

fn Model.listing(self) -> List<Text> {
  @files.filter(edits => path_of(edits) is not none).map(edits => describe(edits)).sorted()
}

fn Model.expire(edit self, client: Str, hour: Int) {
  if @held.has(client) { return }
  for edit edits in @files {
    for edit it in edits {
      if it.by == client and hour - it.hour >= 24 { it.has_expired = true }
    }
  }
}

fn Edit.is_damage(self, client: Str, from: Int, to: Int) -> Bool {
  @by == client and from <= @hour <= to and not @has_expired
}

// Whether going from each file to the one that's at its hoped-for path leads back to this one.
fn Model.is_in_circle(self, hoped: [List<Edit>], file: Size) -> Bool {
  var at = file
  for _ in @files {
    path = path_of(hoped[at]) else return false
    at = @find(path) else return false
    if at == file { return true }
  }

  false
}

// For a file whose damage begins at `first`, and is under an edit that has to stay.
fn conflict_line(edits: [Edit], first: Size, client: Str) -> Text {
  reason = if edits.last()?.by == client { "changed_after_period" } else { "changed_by_others" }
  "{reason}: {describe(edits)} > {describe(edits[..first])}"
}

// Returns a line for each entry that the report should have.
fn Model.reverse(edit self, client: Str, from: Int, to: Int) -> List<Text> {
  var wanted = copy @files, report = List<Text>()
  for edit edits in wanted {
    first = edits.find_where(it => it.is_damage(client, from, to)) else continue
    if edits.last()?.is_damage(client, from, to) == false {
      report.push(conflict_line(edits, first, client))
    }

    while edits.last()?.is_damage(client, from, to) == true { _ = edits.pop() }
  }

  // A file that isn't in a circle gives up if another is staying at its path, or if another wants
  // that and goes back less far or is in a circle. That can make a third give up.
  hoped = copy wanted
  positions = List.filled_by(@files.size, file => file)
  loop {
    loser = positions.first_where(file => {
      path = path_of(wanted[file]) else return false
      if path == path_of(@files[file]) or @is_in_circle(hoped, file) { return false }
      positions.any(other => {
        if other == file { return false }
        is_staying = path_of(@files[other]) == path and path_of(wanted[other]) == path
        comes_first = path_of(hoped[other]) == path
          and hoped[other].size < @files[other].size
          and (@files[other][hoped[other].size].step > @files[file][hoped[file].size].step
            or @is_in_circle(hoped, other))
        is_staying or comes_first
      })
    }) else break

    report.push("path_taken: {describe(@files[loser])} > {describe(wanted[loser])}")
    wanted[loser] = @files[loser]
  }

  for file, edits in wanted {
    if edits == @files[file] or (path_of(edits) is none and path_of(@files[file]) is none) {
      continue
    }

    left = edits.find_where(it => it.is_damage(client, from, to))
    if left is some(first) { report.push(conflict_line(edits, first, client)) }
    kind = if left is none { "whole" } else { "partial" }
    report.push("{kind}: {describe(@files[file])} > {describe(edits)}")
  }

  @files = wanted
  report.sorted()
}

// Call this after `reverse`. Returns a line for each entry that the report's copies should have.
fn Model.recover(edit self, client: Str, from: Int, to: Int, folder: Str) -> List<Text> {
  var runs = List<(Int, Size, Size)>(), report = List<Text>()
  for file, edits in @files {
    for at in 1..edits.size {
      if edits[at].is_damage(client, from, to) and not edits[at - 1].is_damage(client, from, to) {
        runs.push((edits[at].change_id, file, at))
      }
    }
  }

  for (change_id, file, at) in runs.sorted() {
    edits = copy @files[file]
    earlier = edits[at - 1]
    wanted = earlier.path else panic("a deleted file has no more edits")
    var path = "{folder}/{wanted}", number = 1
    while @find(path) is not none {
      number += 1
      path = "{folder}-{number}/{wanted}"
    }

    outcome = if edits[at].copied_to is some(put) {
      "{put} already_copied"
    } else if path_of(edits) is not none and edits.last()?.contents == earlier.contents {
      "- same_contents"
    } else if path.size > 1024 {
      "- path_too_long"
    } else {
      @files[file][at].copied_to = path
      @files.push([Edit { by: "nobody", step: 0, hour: 0, path, contents: earlier.contents }])
      "{path} -"
    }

    report.push("{change_id}: {describe(edits[..at])} > {outcome}")
  }

  report
}

fn show(listing: Listing?) -> Text {
  it = listing else return "nothing"
  "{it.path} {it.size} {it.sha256}"
}

fn listing(state: State) -> List<Text> {
  versions = state.files.all().values().filter_map(file => file.version)
  versions.map(it => show(it.listing())).sorted()
}

fn lines_of(report: Report) -> List<Text> {
  restored = report.restores.map(it => {
    "{if it.is_partial { "partial" } else { "whole" }}: {show(it.current)} > {show(it.earlier)}"
  })

  conflicts = report.conflicts.map(it => "{it.reason}: {show(it.current)} > {show(it.earlier)}")
  (restored + conflicts).sorted()
}

fn line_of(entry: copies.Entry) -> Text {
  "{entry.change_id}: {show(entry.earlier)} > {entry.path else "-"} {entry.skipped?.name else "-"}"
}

// It starts a day in, since every fake from before 1970 makes the same id.
fn time_at(hour: Int) -> Moment { Moment.epoch() + 1h * (24 + hour) }

// Makes a change as the server would, and expects it to pass the stored data's rules.
fn change(edit state: State, by: Str, time: Moment, f: fn(edit State, edit saved_state.Tx)) {
  before = copy state
  role = if by == "admin" { admin_role } else { 0 }
  var tx = saved_state.fake_tx(by, time, role)
  f(edit state, edit tx)
  saved_state.run_rules(before, state, edit tx)
  expect tx.broken_rule is none
  paths = state.files.all().values().filter_map(file => file.version?.path)
  expect Set.of(paths).size == paths.size
}

// Copies two versions at a time, so that a search for a free path goes on in another batch.
fn copy_in_state(
  edit state: State,
  scope: Scope,
  time: Moment,
  folder: FilePath,
) -> List<copies.Entry> {
  var entries = List<copies.Entry>(), taken: copies.Taken = Map()
  lost_ids = lost.find(state, scope, Map())
  for batch in lost_ids.chunks(2) {
    change(edit state, "admin", time + 1s * entries.size, (it, tx) => {
      room = memory.measure_room()
      saved = copies.save_batch(edit it, edit tx, scope, folder, batch, taken, room)
      entries.append(saved.entries)
      for path, count in saved.taken { taken[path] = count }
    })
  }

  entries
}

// Reverses one group at a time, which tests their order too. Returns the lines of the preview. If
// the token is thawed first, its incident stays open.
fn reverse_in_state(
  edit state: State,
  scope: Scope,
  time: Moment,
  folder: FilePath?,
  is_thawed: Bool,
) -> List<Text> {
  var incident = ""
  change(edit state, "admin", time, (it, tx) => {
    incident = incidents.freeze(edit it, edit tx, scope.token_id, :by_hand)
  })

  if is_thawed {
    change(edit state, "admin", time, (it, tx) => incidents.save_thaw(edit it, edit tx, incident))
  }

  whole = plan.whole(state, scope)
  preview = reports.of_plan(state, scope, whole)
  entries = folder.map(it => copies.preview(state, scope, whole, it)) else []
  var applied = reports.of_conflicts(state, scope, whole.conflicts)
  for batch in whole.batches(1) {
    change(edit state, "admin", time, (it, tx) => {
      applied.add(restores.save_batch(edit it, tx, scope, batch))
    })
  }

  expect lines_of(applied) == lines_of(preview)

  // A repeat finds nothing more to restore, and no damage that the preview didn't list.
  repeat = plan.whole(state, scope)
  expect repeat.groups.is_empty()
  expect lines_of(reports.of_plan(state, scope, repeat))
    == lines_of(Report { ..preview, restores: [] })
  if folder is some(it) { expect copy_in_state(edit state, scope, time, it) == entries }
  if not is_thawed {
    change(edit state, "admin", time, (it, tx) => incidents.save_close(edit it, tx, incident))
  }

  lines_of(preview) + entries.map(line_of)
}

// Gives the file at `path` this edit in both, or creates one if there's none.
fn edit_both(edit model: Model, edit state: State, path: Str, made: Edit) {
  numbered = Edit { ..made, change_id: state.last_change_id + 1 }
  if model.find(path) is some(file) {
    model.files[file].push(numbered)
  } else {
    model.files.push([numbered])
  }

  id = if state.file_at(path) is some((found, _)) { found } else { "file {made.step}" }
  replacement = made.path.map(it => version(it, made.contents))
  change(
    edit state,
    made.by,
    time_at(made.hour),
    (it, tx) => history.change_file(edit it, edit tx, id, replacement),
  )
}

// Besides the members' work, changes may expire, or the clock may be set back again and again.
type Trouble = nothing | expiry | bad_clock

// With this folder, only the first copy of a one-letter path is short enough.
const long_folder: FilePath = "s".repeat(1022)

fn compare_with_model(seed: u64, trouble: Trouble, recovers: Bool = false, thaws: Bool = false) {
  var rng = random.new(seed), model = Model {}, state = state_with_tokens(["ann", "bo", "cy"])
  state.limits.retention_days = 1
  paths: List<Text> = if recovers { ["a", "b", "s/a", "s-2/a"] } else { ["a", "b", "c", "d"] }
  folders: List<FilePath?> = ["s", "s", "s-2", long_folder, none]
  for step in 0..60 {
    hour = if trouble is :bad_clock { step - rng.below(8) } else { step }
    by: Text = match rng.below(8) {
      0 => "cy"
      1 | 2 => "bo"
      else => "ann"
    }

    (path, other) = (paths[rng.below(4)], paths[rng.below(4)])
    file = model.find(path)
    made = Edit { by, step, hour, path, contents: "{if recovers { step % 7 } else { step }}" }
    match rng.below(12) {
      0 => {
        from = rng.below(step + 1)
        to = if rng.below(3) == 0 { from + rng.below(10) } else { step }
        scope = Scope { token_id: by, period: Period { from: time_at(from), to: time_at(to) } }
        folder = if recovers { folders[rng.below(5)] } else { none }
        is_thawed = thaws and rng.below(2) == 0
        if is_thawed { _ = model.held.add(by) } else { _ = model.held.swap_remove(by) }

        // Two fakes with the same time would give their incidents the same id.
        report = reverse_in_state(edit state, scope, time_at(hour) + 1ms * step, folder, is_thawed)
        var expected = model.reverse(by, from, to)
        if folder is some(it) { expected.append(model.recover(by, from, to, it)) }
        expect report == expected
      }
      1..=3 => edit_both(edit model, edit state, path, made)
      4 => if file is not none {
        edit_both(edit model, edit state, path, Edit { ..made, path: none })
      }
      else => if file is some(at) and model.find(other) is none {
        last = model.files[at].last() else panic("a file that has a path has an edit")
        edit_both(edit model, edit state, path, Edit {
          ..made,
          path: other,
          contents: last.contents,
        })
      }
    }

    if trouble is :expiry and rng.below(3) == 0 {
      change(edit state, "", time_at(hour), (it, tx) => expiry.sweep(edit it, edit tx, by, 1000))
      model.expire(by, hour)
    }

    expect listing(state) == model.listing()
  }
}

test "a reversal agrees with the model, after any history" (seed: u64) {
  set_time_limit(120s)
  compare_with_model(seed, :nothing)
}

test "a reversal agrees with the model while changes expire" (seed: u64) {
  set_time_limit(120s)
  compare_with_model(seed, :expiry)
}

test "a reversal agrees with the model when the clock is set back" (seed: u64) {
  set_time_limit(120s)
  compare_with_model(seed, :bad_clock)
}

test "copies agree with the model, after any history" (seed: u64, trouble: Trouble) {
  set_time_limit(120s)
  compare_with_model(seed, trouble, recovers: true)
}

test "reversals and copies agree with the model while tokens are thawed" (
  seed: u64,
  trouble: Trouble,
) {
  set_time_limit(120s)
  compare_with_model(seed, trouble, recovers: true, thaws: true)
}
