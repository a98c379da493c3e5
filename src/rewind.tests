import server/saved_state
import ./history
import ./samples { state_with_tokens, version }

fn at(seconds: Int) -> Moment { Moment.from_seconds(seconds) }

// Has each token change one file at its time, and returns the times of the changes that a reversal
// of Ann's can undo.
fn undoable_times(edits: [(Str, Int)], from: Int, to: Int?) -> List<Int> {
  var state = state_with_tokens(["ann", "bo"])
  for (token_id, seconds) in edits {
    var tx = saved_state.fake_tx(token_id, at(seconds))
    history.change_file(edit state, edit tx, "file", version("a", "{seconds}"))
  }

  scope = Scope { token_id: "ann", period: Period { from: at(from), to: to.map(it => at(it)) } }
  ids = undoable_changes(state, scope, state.files.get("file")?.head)
  ids.filter_map(id => state.changes.get(id)?.at.seconds())
}

test "the period includes both of its ends" {
  expect undoable_times([("ann", 1), ("ann", 2), ("ann", 3)], 2, 3) == [3, 2]
  expect undoable_times([("ann", 1), ("ann", 2), ("ann", 2)], 2, 2) == [2, 2]
  expect undoable_times([("ann", 1), ("ann", 2)], 3, none).is_empty()
}

test "nothing is undone from under a later change" {
  expect undoable_times([("ann", 1), ("bo", 2)], 0, none).is_empty()
  expect undoable_times([("ann", 1), ("bo", 2), ("ann", 3)], 0, none) == [3]
  expect undoable_times([("ann", 1), ("ann", 5)], 0, 4).is_empty()
}

test "later means saved later, whatever the clock said" {
  expect undoable_times([("ann", 9), ("bo", 2)], 0, none).is_empty()
  expect undoable_times([("bo", 9), ("ann", 2)], 0, none) == [2]
}
