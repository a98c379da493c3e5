// Saves one batch of a reversal's restores, and proves what that does.
import server/saved_state { Tx }
import ./damage { Damage }
import ./history
import ./plan { Restore }
import ./reports { Report }
import ./rewind { Scope }
import ./state { ChangeId, State }

// Whether this file has been saved again, and its newest change is no longer one in scope.
spec fn is_restored(before: State, after: State, scope: Scope, file_id: Text) -> Bool {
  file = after.files.row(file_id) else return false
  file.latest > before.last_change_id
    and not (file.head is some(head) and rewind.is_in_scope(before, scope, head))
}

// The batch is planned again here, since members may have changed its files in the meantime.
pub fn save_batch(edit state: State, tx: Tx, scope: Scope, batch: [Damage]) -> Report {
  spec before = old state

  // All that it adds to the history is the undoing of changes in this scope.
  claim every id: ChangeId {
    if state.changes.row(id) is some(added) and before.changes.row(id) is none {
      added.token_id == scope.token_id
        and added.period == scope.period
        and added.undoes_from is some(first_id)
        and before.files.row(added.file_id)?.head is some(head)
        and rewind.is_clear(before, scope, head, first_id)
    }
  }

  // Each file is saved as it was before all of its damage, or else reported as a conflict.
  claim if every it in batch { before.changes.row(it.first_change)?.file_id == it.file_id } {
    every it in batch {
      plan.is_mended(before, it) or plan.is_mended(state, it) or any conflict in result.conflicts {
        before.changes.row(conflict.change_id)?.file_id == it.file_id
      }
    }
  }

  // What's reported as restored has been.
  claim every shown in result.restores {
    any id: Text {
      is_restored(before, state, scope, id)
        and before.files.row(id)?.version.map(it => it.listing()) == shown.current
        and state.files.row(id)?.version.map(it => it.listing()) == shown.earlier
    }
  }

  // It freezes no token.
  claim every id: Text { state.tokens.row(id) == before.tokens.row(id) }
  claim if before.has_distinct_paths() { state.has_distinct_paths() }

  planned = plan.make(state, scope, batch)
  firsts = planned.first_changes()
  prove every first_id in firsts {
    state.changes.row(first_id) is some(first)
      and first.token_id == scope.token_id
      and state.files.row(first.file_id)?.head is some(head)
      and rewind.is_clear(state, scope, head, first_id)
  }

  history.undo(edit state, tx, scope.period, firsts)
  prove every id: ChangeId {
    if state.changes.row(id) is some(added) and before.changes.row(id) is none {
      added.token_id == scope.token_id
        and added.period == scope.period
        and added.undoes_from is some(first_id)
        and before.files.row(added.file_id)?.head is some(head)
        and rewind.is_clear(before, scope, head, first_id)
    }
  }

  prove every restore in planned.restores() {
    is_restored(before, state, scope, restore.damage.file_id)
      and before.files.row(restore.damage.file_id)?.version.map(it => it.listing())
        == restore.current
      and state.files.row(restore.damage.file_id)?.version.map(it => it.listing())
        == restore.earlier
  } by {
    prove firsts.has(restore.undoes_from)
    prove restore.is_right(before, scope)
      and history.is_taken_back(before, state, restore.undoes_from)
  }

  prove every id: Text {
    state.files.row(id) == before.files.row(id)
      or any restore in planned.restores() { restore.damage.file_id == id }
  }

  proof paths_stay_distinct(before, state, planned.restores())
  report = reports.of_plan(state, scope, planned)
  prove every shown in report.restores {
    any restore in planned.restores() {
      shown.current == restore.current and shown.earlier == restore.earlier
    }
  }

  prove every conflict in planned.conflicts {
    any shown in report.conflicts { shown.change_id == conflict.change_id }
  }

  prove every restore in planned.restores() {
    plan.is_mended(state, restore.damage)
      or any shown in report.conflicts { shown.change_id == restore.damage.first_change }
  } by {
    prove firsts.has(restore.undoes_from)
    prove restore.is_right(before, scope)
      and history.is_taken_back(before, state, restore.undoes_from)
  }

  report
}

proof fn paths_stay_distinct(before: State, after: State, restores: [Restore]) {
  require plan.has_free_paths(before, restores)
  require every restore in restores {
    before.path_of(restore.damage.file_id) == restore.current?.path
      and after.path_of(restore.damage.file_id) == restore.earlier?.path
  }

  require every id: Text {
    after.files.row(id) == before.files.row(id)
      or any restore in restores { restore.damage.file_id == id }
  }

  claim if before.has_distinct_paths() { after.has_distinct_paths() }
}
