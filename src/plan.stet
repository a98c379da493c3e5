// Works out what a reversal would do. It reads the state, and changes nothing.
import ./damage { Damage }
import ./ordering { Move }
import ./rewind { Scope }
import ./state { ChangeId, Listing, State }

// Takes a file back to what `undoes_from` displaced. If that's later than the damage's first
// change, `stopped_by` says why it goes no further, and the rest of the damage stays.
pub data Restore {
  damage: Damage,
  undoes_from: ChangeId,
  current: Listing?,
  earlier: Listing?,
  stopped_by: Reason?,
}

// It isn't if the token made the file and deleted it again. Those changes still have to be undone,
// or a later reversal of just the deletion would bring the file back.
pub fn Restore.is_visible(self) -> Bool { @current is not none or @earlier is not none }

pub type Reason = changed_by_others | changed_after_period | path_taken

// `change_id` is the change that displaced the earlier contents.
pub data Conflict { file_id: Text, reason: Reason, change_id: ChangeId }

// The groups have to be saved in order, and each one whole.
pub data Plan { groups: List<List<Restore>>, conflicts: List<Conflict> }

pub spec fn Plan.restores(self) -> [Restore] { @groups.flat_map(group => group) }

// Whether this takes all the changes in scope off the top of the file's chain, and no others, and
// shows the file as it is and as it would be, and whether any damage would stay.
pub spec fn Restore.is_right(self, state: State, scope: Scope) -> Bool {
  opaque
  file = state.files.row(@damage.file_id) else return false
  first = state.changes.row(@undoes_from) else return false
  file.head is some(head)
    and rewind.is_clear(state, scope, head, @undoes_from)
    and not (first.previous is some(below) and rewind.is_in_scope(state, scope, below))
    and first.file_id == @damage.file_id
    and @current == file.version.map(it => it.listing())
    and @earlier == first.displaced.map(it => it.listing())
    and (@stopped_by is not none) == (first.previous is some(top) and top >= @damage.first_change)
}

// Whether the file has already been taken back to before this damage.
pub spec fn is_mended(state: State, damage: Damage) -> Bool {
  file = state.files.row(damage.file_id) else return false
  not (file.head is some(head) and head >= damage.first_change)
}

pub spec fn is_runaways(state: State, scope: Scope, file_id: Text) -> Bool {
  state.files.row(file_id)?.head is some(head) and rewind.is_in_scope(state, scope, head)
}

// Whether each of these has a path to itself, which is free or which another of them leaves.
pub spec fn has_free_paths(state: State, restores: [Restore]) -> Bool {
  opaque
  every restore in restores {
    if restore.earlier?.path is some(path) {
      every other in restores { other == restore or other.earlier?.path != path }
        and (every id: Text { state.path_of(id) != path }
          or any other in restores { other.current?.path == path })
    }
  }
}

// Whether a file that's at `from` can't go to `to`, because one of these restores takes that path,
// or another file has it and isn't leaving.
pub spec fn is_blocked(state: State, made: [Restore], from: Text?, to: Text?) -> Bool {
  opaque
  to is not none
    and (any restore in made { restore.earlier?.path == to }
      or (from != to
        and any id: Text { state.path_of(id) == to }
        and every restore in made { restore.current?.path != to }))
}

// Whether the plan restores this file, or lists it as a conflict.
pub spec fn Plan.covers(self, file_id: Text) -> Bool {
  any restore in @restores() { restore.damage.file_id == file_id }
    or any conflict in @conflicts { conflict.file_id == file_id }
}

pub fn whole(state: State, scope: Scope) -> Plan {
  // Every change that the token made in the period is dealt with, unless it has been undone.
  claim every id: ChangeId {
    if state.changes.row(id) is some(change)
        and damage.is_damage(state, scope, change.file_id, id) {
      result.covers(change.file_id)
        or damage.is_reversed(state, id)
        or is_mended(state, Damage { file_id: change.file_id, first_change: id })
    }
  }

  make(state, scope, damage.find(state, scope))
}

// Plans the reversal of just these files.
pub fn make(state: State, scope: Scope, damaged: [Damage]) -> Plan {
  claim every restore in result.restores() { restore.is_right(state, scope) }

  claim has_free_paths(state, result.restores())

  // No damaged file is passed over.
  claim every damage in damaged {
    is_mended(state, damage)
      or any restore in result.restores() { restore.damage == damage }
      or any conflict in result.conflicts { conflict.file_id == damage.file_id }
  }

  // Only its path can keep back a file that nobody has changed since.
  claim every conflict in result.conflicts {
    (conflict.reason is :path_taken) == is_runaways(state, scope, conflict.file_id)
  }

  // And then another file really does end up with that path.
  claim every conflict in result.conflicts {
    if conflict.reason is :path_taken {
      is_blocked(
        state,
        result.restores(),
        state.path_of(conflict.file_id),
        state.changes.row(conflict.change_id)?.displaced?.path,
      )
    }
  }

  // Each conflict names a change to its own file, from which that can be mended by hand.
  claim if every damage in damaged {
    state.changes.row(damage.first_change)?.file_id == damage.file_id
  } {
    every conflict in result.conflicts {
      state.changes.row(conflict.change_id)?.file_id == conflict.file_id
    }
  }

  var restores = List<Restore>(), conflicts = List<Conflict>()
  for done, damage in damaged {
    invariant every conflict in conflicts {
      conflict.reason is not :path_taken
        and not is_runaways(state, scope, conflict.file_id)
        and damaged.has(Damage { file_id: conflict.file_id, first_change: conflict.change_id })
    }

    invariant every it in damaged[..done] {
      is_mended(state, it)
        or any restore in restores { restore.damage == it }
        or any conflict in conflicts { conflict.file_id == it.file_id }
    }

    match judge(state, scope, damage) {
      :restore(restore) => restores.push(restore)
      :conflict(reason) =>
        conflicts.push(Conflict { file_id: damage.file_id, reason, change_id: damage.first_change })
      :nothing_to_do => {}
    }
  }

  // Of several files that want one path, this favors the one whose undone changes began last.
  restores.sort_by_int(restore => restore.undoes_from)
  prove every restore in restores { restore.is_right(state, scope) }
  placed = place(state, restores)
  Plan { groups: placed.groups, conflicts: conflicts + placed.conflicts }
}

// Puts these in an order in which they can be saved. Those whose paths are taken are conflicts.
fn place(state: State, restores: [Restore]) -> Plan {
  claim has_free_paths(state, result.restores())
  claim every restore in result.restores() { restores.has(restore) }
  claim every restore in restores {
    result.restores().has(restore)
      or any conflict in result.conflicts { conflict.file_id == restore.damage.file_id }
  }

  claim every conflict in result.conflicts {
    conflict.reason is :path_taken and any restore in restores {
      conflict.file_id == restore.damage.file_id
        and conflict.change_id == restore.undoes_from
        and is_blocked(state, result.restores(), restore.current?.path, restore.earlier?.path)
    }
  }

  moves = restores.map(restore => move_of(state, restore))
  groups = ordering.in_groups(moves)

  possible = Set.of(groups.flat_map(group => group))
  spec made = ordering.made_by(groups).map(at => restores[at])
  var conflicts = List<Conflict>()
  for at, restore in restores {
    invariant every conflict in conflicts {
      conflict.reason is :path_taken and any it in restores {
        conflict.file_id == it.damage.file_id
          and conflict.change_id == it.undoes_from
          and is_blocked(state, made, it.current?.path, it.earlier?.path)
      }
    }

    if possible.has(at) { continue }
    prove not ordering.made_by(groups).has(at)
    prove moves[at].from == restore.current?.path and moves[at].to == restore.earlier?.path
    prove is_blocked(state, made, restore.current?.path, restore.earlier?.path)
    conflicts.push(Conflict {
      file_id: restore.damage.file_id,
      reason: :path_taken,
      change_id: restore.undoes_from,
    })
  }

  Plan { groups: pick(restores, groups), conflicts }
}

fn move_of(state: State, restore: Restore) -> Move {
  claim result.from == restore.current?.path and result.to == restore.earlier?.path
  claim result.is_taken
    == (result.to is not none and any id: Text { state.path_of(id) == result.to })

  to = restore.earlier?.path
  Move {
    from: restore.current?.path,
    to,
    is_taken: to is some(path) and state.file_at(path) is not none,
  }
}

// Replaces each position by the restore that's there.
fn pick(restores: [Restore], groups: [List<Size>]) -> List<List<Restore>> {
  spec made = ordering.made_by(groups)
  proved require every at in made { at < restores.size }
  claim result.flat_map(group => group) == made.map(at => restores[at])

  var picked = List<List<Restore>>()
  for done, group in groups {
    invariant picked.flat_map(it => it) == ordering.made_by(groups[..done]).map(at => restores[at])

    picked.push(group.map(at => restores[at]))
  }

  picked
}

// Returns the change that each restore goes back to.
pub fn Plan.first_changes(self) -> List<ChangeId> {
  claim result == @restores().map(restore => restore.undoes_from)

  @groups.flat_map(group => group.map(restore => restore.undoes_from))
}

// Cuts the plan into parts of about `size` files, between its groups.
pub fn Plan.batches(self, size: Size) -> List<List<Damage>> {
  claim result.flat_map(batch => batch) == @restores().map(restore => restore.damage)

  var batches = List<List<Damage>>(), batch = List<Damage>()
  for done, group in @groups {
    invariant batches.flat_map(it => it) + batch
      == @groups[..done].flat_map(it => it).map(it => it.damage)

    batch.append(group.map(restore => restore.damage))
    if batch.size >= size { batches.push(replace(edit batch, [])) }
  }

  if not batch.is_empty() { batches.push(batch) }
  batches
}

type Verdict = restore(Restore) | conflict(Reason) | nothing_to_do

fn judge(state: State, scope: Scope, damage: Damage) -> Verdict {
  spec is_on_top = is_runaways(state, scope, damage.file_id)

  // A file whose newest change is someone else's, or is outside the period, is never restored.
  claim if result is :restore(restore) {
    is_on_top and restore.damage == damage and restore.is_right(state, scope)
  }

  // If it is the runaway's, nobody else is blamed for it.
  claim if result is :conflict(reason) { not is_on_top and reason is not :path_taken }

  // So damage that's under another change is always reported.
  claim (result is :nothing_to_do) == is_mended(state, damage)

  // The row is gone if someone else deleted the file, and that change has expired.
  file = state.files.get(damage.file_id) else return :conflict(:changed_by_others)

  // Another reversal may have undone the damage since it was found.
  head = file.head else return :nothing_to_do
  if head < damage.first_change { return :nothing_to_do }

  undoes_from = rewind.undoable_changes(state, scope, head).last()
    else return :conflict(reason_to_keep(state, scope, head))

  first = state.change(undoes_from)
  if first.file_id != damage.file_id { panic("a file's chain has only its own changes") }
  current = file.version.map(it => it.listing())
  earlier = first.displaced.map(it => it.listing())
  stopped_by = if first.previous is some(below) and below >= damage.first_change {
    reason_to_keep(state, scope, below)
  } else {
    none
  }

  :restore(Restore { damage, undoes_from, current, earlier, stopped_by })
}

// Why a change that's out of scope isn't undone.
fn reason_to_keep(state: State, scope: Scope, id: ChangeId) -> Reason {
  is_own = state.changes.get(id)?.token_id == scope.token_id
  if is_own { :changed_after_period } else { :changed_by_others }
}
