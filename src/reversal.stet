// Reversing the changes that an incident's token made in a period.
import error
import json { Json }
import server/http { Request, Staff }
import server/saved_state { Tx }
import server/verbs { Verbs }
import ./damage { Damage }
import ./history
import ./incidents
import ./period { Period }
import ./plan { Conflict, Plan, Reason, Restore }
import ./rewind { Scope }
import ./state { ChangeId, Listing, State, database }

const files_per_batch = 250

pub fn add_routes(edit router: http.Router<Text>) {
  // One report may list every file that a token's quota lets it change.
  router.with(http.Options { time_limit: 10m, cpu: 60s, memory: 8 << 30 }, group => {
    group.read("GET /incidents/:id/reversal", preview)
    group.write("POST /incidents/:id/reversal", apply)
  })
}

fn scope_of(state: State, incident_id: Str, period: Period) -> Scope {
  incident = incidents.find_open(state, incident_id)
  if period.to is some(to) and to < period.from {
    fail error.bad_request("The period ends before it begins.", code: "bad_period")
  }

  Scope { token_id: incident.token_id, period }
}

pub data RestoreView { current: Listing?, earlier: Listing?, is_partial: Bool }
RestoreView is Json { writes_null = true }

pub data ConflictView { reason: Reason, current: Listing?, earlier: Listing?, change_id: ChangeId }
ConflictView is Json { writes_null = true }

pub data Report is Json {
  restores: List<RestoreView>,
  conflicts: List<ConflictView>,
  is_history_complete: Bool,
}

fn restore_view(restore: Restore) -> RestoreView {
  is_partial = restore.undoes_from > restore.damage.first_change
  RestoreView { current: restore.current, earlier: restore.earlier, is_partial }
}

fn conflict_view(state: State, conflict: Conflict) -> ConflictView {
  ConflictView {
    reason: conflict.reason,
    current: state.files.get(conflict.file_id)?.version.map(it => it.listing()),
    earlier: state.change(conflict.change_id).displaced.map(it => it.listing()),
    change_id: conflict.change_id,
  }
}

fn report_of(state: State, scope: Scope, planned: Plan) -> Report {
  // It has every conflict, and every file whose restoring makes a difference.
  claim result.conflicts.size == planned.conflicts.size
  claim every at, conflict in planned.conflicts {
    result.conflicts[at].change_id == conflict.change_id
      and result.conflicts[at].reason == conflict.reason
  }

  claim result.restores.map(it => (it.current, it.earlier))
    == planned.restores()
      .filter(it => it.current is not none or it.earlier is not none)
      .map(it => (it.current, it.earlier))

  forgotten = state.tokens.get(scope.token_id)?.forgotten_through
  Report {
    restores: planned.groups.flat_map(
      group => group.filter(it => it.is_visible()).map(restore_view)
    ),
    conflicts: planned.conflicts.map(conflict => conflict_view(state, conflict)),
    is_history_complete: not (forgotten is some(time) and scope.period.from <= time),
  }
}

fn preview(_: Staff<Text>, request: Request, id: Str, period: Period) -> Report {
  database.read(request, state => {
    scope = scope_of(state, id, period)
    report_of(state, scope, plan.whole(state, scope))
  })
}

// Other writers wait for a change, so a reversal is saved in batches, and members can work in
// between. If it's cut short, each file is either restored or untouched, and a repeat does the
// rest.
fn apply(admin: Staff<Text>, request: Request, id: Str, period: Period) -> Report {
  // What's saved is for the period that was asked for, and the token of the incident that was.
  claim before history.undo(state, _, saved_period, first_ids) {
    saved_period == period and every first_id in first_ids {
      state.changes.row(first_id)?.token_id == state.incidents.row(id)?.token_id
    }
  }

  (batches, left_alone) = database.read(request, state => {
    scope = scope_of(state, id, period)
    whole = plan.whole(state, scope)
    (
      whole.batches(files_per_batch),
      report_of(state, scope, Plan { groups: [], conflicts: whole.conflicts }),
    )
  })

  var report = left_alone
  for batch in batches {
    done = database.change(admin, (state, tx) => {
      tx.allow_when_full()  // The runaway may be what filled the server.
      apply_batch(edit state, tx, scope_of(state, id, period), batch)
    })

    report.restores.append(done.restores)
    report.conflicts.append(done.conflicts)
  }

  report
}

// The batch is planned again here, since members may have changed its files in the meantime.
pub fn apply_batch(edit state: State, tx: Tx, scope: Scope, batch: [Damage]) -> Report {
  planned = plan.make(state, scope, batch)
  firsts = planned.groups.flat_map(group => group.map(restore => restore.undoes_from))
  prove every first_id in firsts {
    state.changes.row(first_id) is some(first)
      and first.token_id == scope.token_id
      and state.files.row(first.file_id)?.head is some(head)
      and rewind.is_clear(state, scope, head, first_id)
  }

  history.undo(edit state, tx, scope.period, firsts)

  report_of(state, scope, planned)
}
