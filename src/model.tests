// Compares reversals with a slow model, in which each file is just the list of its edits.
import codec
import random
import sha256
import server/saved_state
import ./history
import ./incidents
import ./period { Period }
import ./plan
import ./reversal
import ./rewind { Scope }
import ./samples { state_with_tokens, version }
import ./state { State, admin_role }

// An edit with no path deletes its file.
data Edit { by: Text, time: Int, path: Text?, contents: Text }
type Model { files: List<List<Edit>> = [] }

fn path_of(edits: [Edit]) -> Text? { edits.last()?.path }
fn Model.find(self, path: Str) -> Size? { @files.find_where(edits => path_of(edits) == path) }

fn Model.listing(self) -> List<Text> {
  lines = @files.filter_map(edits => {
    last = try edits.last()
    "{try last.path} {codec.hex(sha256.sha256(last.contents))}"
  })

  lines.sorted()
}

// Returns the number of conflicts.
fn Model.reverse(edit self, client: Str, from: Int, to: Int) -> Int {
  var wanted = copy @files, conflicts = 0
  for edit edits in wanted {
    size = edits.size
    while edits.last() is some(last) and last.by == client and from <= last.time <= to {
      _ = edits.pop()
    }

    if edits.size == size and edits.any(it => it.by == client and from <= it.time <= to) {
      conflicts += 1
    }
  }

  // A file gives up if another wants its path and had it more recently, or if another is staying
  // there. That can make a third give up.
  hoped = copy wanted
  positions = List.filled_by(@files.size, file => file)
  loop {
    loser = positions.first_where(file => {
      path = path_of(wanted[file]) else return false
      if path == path_of(@files[file]) { return false }
      positions.any(other => {
        if other == file { return false }
        is_staying = path_of(@files[other]) == path and path_of(wanted[other]) == path
        had_it_later = path_of(hoped[other]) == path
          and hoped[other].size < @files[other].size
          and @files[other][hoped[other].size].time > @files[file][hoped[file].size].time
        is_staying or had_it_later
      })
    }) else break

    wanted[loser] = @files[loser]
    conflicts += 1
  }

  @files = wanted
  conflicts
}

fn listing(state: State) -> List<Text> {
  versions = state.files.all().values().filter_map(file => file.version)
  versions.map(it => "{it.path} {it.contents.sha256}").sorted()
}

// Makes a change as the server would, and expects it to pass the stored data's rules.
fn change(edit state: State, by: Str, time: Int, f: fn(edit State, edit saved_state.Tx)) {
  before = copy state
  role = if by == "admin" { admin_role } else { 0 }
  var tx = saved_state.fake_tx(by, Moment.from_seconds(time), role)
  f(edit state, edit tx)
  saved_state.run_rules(before, state, edit tx)
  expect tx.broken_rule is none
  paths = state.files.all().values().filter_map(file => file.version?.path)
  expect Set.of(paths).size == paths.size
}

// Reverses one group at a time, which tests their order too. Returns the number of conflicts.
fn reverse_in_state(edit state: State, client: Str, from: Int, to: Int, time: Int) -> Int {
  change(edit state, "admin", time, (it, tx) => {
    _ = incidents.freeze(edit it, edit tx, client, :by_hand)
  })

  period = Period { from: Moment.from_seconds(from), to: Moment.from_seconds(to) }
  scope = Scope { token_id: client, period }
  whole = plan.whole(state, scope)
  for batch in whole.batches(1) {
    change(edit state, "admin", time, (it, tx) => {
      expect reversal.apply_batch(edit it, tx, scope, batch).conflicts.is_empty()
    })
  }

  // A repeat finds nothing more to restore.
  expect plan.whole(state, scope).groups.is_empty()
  _ = state.tokens.update(client, token => { token.open_incident = none })
  whole.conflicts.size
}

// Gives the file at `path` this edit in both, or creates one if there's none.
fn edit_both(edit model: Model, edit state: State, path: Str, made: Edit) {
  if model.find(path) is some(file) {
    model.files[file].push(made)
  } else {
    model.files.push([made])
  }

  id = if state.file_at(path) is some((found, _)) { found } else { "file {made.time}" }
  replacement = made.path.map(it => version(it, made.contents))
  change(
    edit state,
    made.by,
    made.time,
    (it, tx) => history.change_file(edit it, edit tx, id, replacement),
  )
}

test "a reversal agrees with the model, after any history" (seed: u64) {
  set_time_limit(120s)
  var rng = random.new(seed), model = Model {}, state = state_with_tokens(["ann", "bo"])
  paths: List<Text> = ["a", "b", "c", "d"]
  for time in 0..60 {
    by = if rng.below(4) == 0 { "bo" } else { "ann" }
    (path, other) = (paths[rng.below(4)], paths[rng.below(4)])
    file = model.find(path)
    match rng.below(12) {
      0 => {
        from = rng.below(time + 1)
        to = if rng.below(3) == 0 { from + rng.below(10) } else { time }
        expect reverse_in_state(edit state, by, from, to, time) == model.reverse(by, from, to)
      }
      1..=3 => edit_both(edit model, edit state, path, Edit { by, time, path, contents: "{time}" })
      4 => if file is not none {
        edit_both(edit model, edit state, path, Edit { by, time, path: none, contents: "" })
      }
      else => if file is some(at) and model.find(other) is none {
        last = model.files[at].last() else panic("a file that has a path has an edit")
        edit_both(edit model, edit state, path, Edit {
          by,
          time,
          path: other,
          contents: last.contents,
        })
      }
    }

    expect listing(state) == model.listing()
  }
}
