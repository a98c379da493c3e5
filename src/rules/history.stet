// The history has every change to a file, and says truly what it did.
part of state

fn check_history(before: State, after: State, edit tx: Tx) {
  is_recorded = tx.keeps_rule(
    "whatever a change displaces is kept",
    after.files.all_changes(before.files, (id, old_file, new_file) => {
      file = new_file else return old_file?.version is none
      change = after.changes.get(file.latest) else return false
      not before.changes.has(file.latest)
        and change.file_id == id
        and change.displaced == old_file?.version
    }),
  )
  proved require is_recorded

  is_truthful = tx.keeps_rule(
    "the history says what happened, and when",
    after.changes.all_changes(before.changes, (id, _, new_change) => {
      change = new_change else return true
      file = after.files.get(change.file_id) else return false
      file.latest == id
        and change.at == tx.now
        and change.displaced == before.files.get(change.file_id)?.version
        and change.result == file.version.map(it => it.listing())
    }),
  )
  proved require is_truthful

  is_chained = tx.keeps_rule(
    "a member's change goes on top of its file's chain",
    after.files.all_changes(before.files, (_, old_file, new_file) => {
      file = new_file else return true
      change = after.changes.get(file.latest) else return false
      change.previous == old_file?.head and (change.is_reversal() or file.head == file.latest)
    }),
  )
  proved require is_chained
}

pub spec fn State.path_of(self, file_id: Text) -> Text? { @files.row(file_id)?.version?.path }

pub spec fn State.has_distinct_paths(self) -> Bool {
  every id: Text {
    every other: Text {
      id == other or @path_of(id) is none or @path_of(id) != @path_of(other)
    }
  }
}

pub proof fn new_state_has_distinct_paths() { claim State {}.has_distinct_paths() }
