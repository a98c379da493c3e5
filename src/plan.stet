// Works out what a reversal would do. It reads the state, and changes nothing.
import ./damage { Damage }
import ./ordering { Move }
import ./rewind { Scope }
import ./state { ChangeId, Listing, State }

// Takes a file back to what `undoes_from` displaced. If that's later than the damage's first
// change, someone else changed the file in between.
pub data Restore { damage: Damage, undoes_from: ChangeId, current: Listing?, earlier: Listing? }

// It isn't if the token made the file and deleted it again. Those changes still have to be undone,
// or a later reversal of just the deletion would bring the file back.
pub fn Restore.is_visible(self) -> Bool { @current is not none or @earlier is not none }

pub type Reason = changed_by_others | changed_after_period | path_taken

// `change_id` is the change that displaced the earlier contents.
pub data Conflict { file_id: Text, reason: Reason, change_id: ChangeId }

// The groups have to be saved in order, and each one whole.
pub data Plan { groups: List<List<Restore>>, conflicts: List<Conflict> }

// Whether this takes only changes in scope off the top of the file's chain.
pub spec fn Restore.is_safe(self, state: State, scope: Scope) -> Bool {
  opaque
  state.files.row(@damage.file_id)?.head is some(head)
    and rewind.is_clear(state, scope, head, @undoes_from)
    and state.changes.row(@undoes_from)?.file_id == @damage.file_id
}

pub fn make(state: State, scope: Scope, damaged: [Damage]) -> Plan {
  claim every group in result.groups {
    every restore in group { restore.is_safe(state, scope) }
  }

  var restores = List<Restore>(), conflicts = List<Conflict>()
  for damage in damaged {
    invariant every restore in restores { restore.is_safe(state, scope) }

    match judge(state, scope, damage) {
      :restore(restore) => restores.push(restore)
      :conflict(reason) =>
        conflicts.push(Conflict { file_id: damage.file_id, reason, change_id: damage.first_change })
      :nothing_to_do => {}
    }
  }

  // Of several files that want one path, this favors the one that had it last.
  restores.sort_by_int(restore => restore.undoes_from)
  prove every restore in restores { restore.is_safe(state, scope) }
  moves = restores.map(restore => Move { from: restore.current?.path, to: restore.earlier?.path })
  groups = ordering.in_groups(moves, path => state.file_at(path) is not none)

  possible = Set.of(groups.flat_map(group => group))
  for at, restore in restores {
    if possible.has(at) { continue }
    conflicts.push(Conflict {
      file_id: restore.damage.file_id,
      reason: :path_taken,
      change_id: restore.undoes_from,
    })
  }

  Plan { groups: groups.map(group => group.map(at => restores[at])), conflicts }
}

// Cuts the plan into parts of about `size` files, between its groups.
pub fn Plan.batches(self, size: Size) -> List<List<Damage>> {
  var batches = List<List<Damage>>(), batch = List<Damage>()
  for group in @groups {
    batch.append(group.map(restore => restore.damage))
    if batch.size >= size { batches.push(replace(edit batch, [])) }
  }

  if not batch.is_empty() { batches.push(batch) }
  batches
}

type Verdict = restore(Restore) | conflict(Reason) | nothing_to_do

fn judge(state: State, scope: Scope, damage: Damage) -> Verdict {
  spec newest = state.files.row(damage.file_id)?.head
  spec is_runaways = newest is some(id) and rewind.is_in_scope(state, scope, id)

  // A file whose newest change is someone else's, or is outside the period, is never restored.
  claim if result is :restore(restore) {
    is_runaways and restore.damage == damage and restore.is_safe(state, scope)
  }

  // If it is the runaway's, nobody else is blamed for it.
  claim if is_runaways { result is not :conflict(_) }

  // Damage that's under another change is always reported.
  claim if newest is some(id) and id >= damage.first_change and not is_runaways {
    result is :conflict(_)
  }

  // The row is gone if someone else deleted the file, and that change has expired.
  file = state.files.get(damage.file_id) else return :conflict(:changed_by_others)

  // Another reversal may have undone the damage since it was found.
  head = file.head else return :nothing_to_do
  if head < damage.first_change { return :nothing_to_do }

  undoes_from = rewind.undoable_changes(state, scope, head).last() else {
    is_own = state.changes.get(head)?.token_id == scope.token_id
    return :conflict(if is_own { :changed_after_period } else { :changed_by_others })
  }

  first = state.change(undoes_from)
  if first.file_id != damage.file_id { panic("a file's chain has only its own changes") }
  current = file.version.map(it => it.listing())
  earlier = first.displaced.map(it => it.listing())
  :restore(Restore { damage, undoes_from, current, earlier })
}
