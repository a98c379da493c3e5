// What a preview or a reversal replies with.
import json { Json }
import ./copies
import ./plan { Conflict, Plan, Reason, Restore }
import ./rewind { Scope }
import ./state { ChangeId, Listing, State }

pub data RestoreView { current: Listing?, earlier: Listing?, is_partial: Bool }
RestoreView is Json { writes_null = true }

pub data ConflictView { reason: Reason, current: Listing?, earlier: Listing?, change_id: ChangeId }
ConflictView is Json { writes_null = true }

pub data Report is Json {
  restores: List<RestoreView>,
  conflicts: List<ConflictView>,
  copies: List<copies.Entry> = [],
  is_history_complete: Bool,
}

// Adds the restores and conflicts of a later batch.
pub fn Report.add(edit self, take later: Report) {
  @restores.append(later.restores)
  @conflicts.append(later.conflicts)
}

fn restore_view(restore: Restore) -> RestoreView {
  is_partial = restore.stopped_by is not none
  RestoreView { current: restore.current, earlier: restore.earlier, is_partial }
}

fn restore_views(planned: Plan) -> List<RestoreView> {
  claim result == planned.restores().filter(it => it.is_visible()).map(restore_view)

  planned.groups.flat_map(group => group.filter(it => it.is_visible()).map(restore_view))
}

fn conflict_view(state: State, conflict: Conflict) -> ConflictView {
  ConflictView {
    reason: conflict.reason,
    current: state.files.get(conflict.file_id)?.version.map(it => it.listing()),
    earlier: state.change(conflict.change_id).displaced.map(it => it.listing()),
    change_id: conflict.change_id,
  }
}

// The damage that a partial restore leaves, which is shown as a repeat of the reversal would.
fn remainder_view(state: State, restore: Restore) -> ConflictView? {
  reason = try restore.stopped_by
  change_id = restore.damage.first_change
  earlier = state.change(change_id).displaced.map(it => it.listing())
  ConflictView { reason, current: restore.earlier, earlier, change_id }
}

// Whether none of the token's changes from the period's start on has expired.
spec fn is_complete(state: State, scope: Scope) -> Bool {
  state.tokens.row(scope.token_id)?.forgotten_through is not some(time) or time < scope.period.from
}

// The report of a reversal that hasn't restored anything yet.
pub fn of_conflicts(state: State, scope: Scope, conflicts: [Conflict]) -> Report {
  claim result.restores.is_empty() and result.conflicts.size == conflicts.size
  claim every at, conflict in conflicts {
    result.conflicts[at].change_id == conflict.change_id
      and result.conflicts[at].reason == conflict.reason
  }

  claim result.is_history_complete == is_complete(state, scope)

  forgotten = state.tokens.get(scope.token_id)?.forgotten_through
  Report {
    restores: [],
    conflicts: conflicts.map(conflict => conflict_view(state, conflict)),
    is_history_complete: not (forgotten is some(time) and scope.period.from <= time),
  }
}

pub fn of_plan(state: State, scope: Scope, planned: Plan) -> Report {
  // It has every conflict, and every file whose restoring makes a difference.
  claim result.conflicts.size
    == planned.conflicts.size + planned.restores().count(it => it.stopped_by is not none)
  claim every at, conflict in planned.conflicts {
    result.conflicts[at].change_id == conflict.change_id
      and result.conflicts[at].reason == conflict.reason
  }

  claim every restore in planned.restores() {
    restore.stopped_by is none
      or any shown in result.conflicts { shown.change_id == restore.damage.first_change }
  }

  claim result.restores.map(it => (it.current, it.earlier))
    == planned.restores()
      .filter(it => it.current is not none or it.earlier is not none)
      .map(it => (it.current, it.earlier))

  claim result.is_history_complete == is_complete(state, scope)

  var report = of_conflicts(state, scope, planned.conflicts)
  remainders = planned.groups.flat_map(group => group.filter_map(it => remainder_view(state, it)))
  report.conflicts.append(remainders)
  report.restores = restore_views(planned)
  report
}
