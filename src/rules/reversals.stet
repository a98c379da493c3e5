// What a reversal may restore and copy.
part of state

fn check_reversals(before: State, after: State, edit tx: Tx) {
  restores_exactly = tx.keeps_rule(
    "a reversal restores the exact path and contents",
    after.files.all_changes(before.files, (id, _, new_file) => {
      file = new_file else return true
      change = after.changes.get(file.latest) else return false
      first_id = change.undoes_from else return true
      first = before.changes.get(first_id) else return false
      first.file_id == id and file.version == first.displaced and file.head == first.previous
    }),
  )
  proved require restores_exactly

  spares_others = tx.keeps_rule(
    "a reversal undoes only its incident's token's changes in its period",
    after.changes.all_changes(before.changes, (_, _, new_change) => {
      change = new_change else return true
      first_id = change.undoes_from else return true
      period = change.period else return false
      head = before.files.get(change.file_id)?.head else return false
      before.tokens.get(change.token_id)?.has_open_incident() == true
        and before.has_only(Scope { token_id: change.token_id, period }, head, first_id)
    }),
  )
  proved require spares_others

  copies_exactly = tx.keeps_rule(
    "a copy is a new file, with the bytes that were displaced",
    after.changes.all_changes(before.changes, (_, _, new_change) => {
      change = new_change else return true
      source_id = change.copy_of else return true
      lost = before.changes.get(source_id)?.displaced else return false
      file = after.files.get(change.file_id) else return false
      version = file.version else return false
      not before.files.has(change.file_id)
        and file.head is none
        and version.contents == lost.contents
        and version.distribution == lost.distribution
    }),
  )
  proved require copies_exactly

  copies_damage = tx.keeps_rule(
    "a reversal copies only what its incident's token displaced in its period",
    after.changes.all_changes(before.changes, (_, _, new_change) => {
      change = new_change else return true
      source_id = change.copy_of else return true
      source = before.changes.get(source_id) else return false
      before.tokens.get(change.token_id)?.has_open_incident() == true
        and source.token_id == change.token_id
        and not source.is_reversal()
        and change.period?.includes(source.at) == true
    }),
  )
  proved require copies_damage
}

// Whether every change in the chain from `top` down to `first` is in scope.
fn State.has_only(self, scope: Scope, top: ChangeId, first: ChangeId) -> Bool {
  claim result == rewind.is_clear(self, scope, top, first)

  var id = top
  loop {
    change = @changes.get(id) else return false
    if not scope.covers(change.token_id, change.at) { return false }
    if id == first { return true }
    below = change.previous else return false
    if not (first <= below < id) { return false }
    id = below
  }
}

// Whether no change's version has been copied twice.
pub spec fn State.has_single_copies(self) -> Bool {
  every id: ChangeId {
    every other: ChangeId {
      id == other
        or @changes.row(id)?.copy_of is none
        or @changes.row(id)?.copy_of != @changes.row(other)?.copy_of
    }
  }
}

pub proof fn new_state_has_single_copies() { claim State {}.has_single_copies() }
