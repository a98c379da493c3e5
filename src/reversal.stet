// Reversing the changes that an incident's token made in a period.
import error
import json { Json }
import server/http { Request, Staff }
import server/verbs { Verbs }
import ./incidents
import ./plan { Conflict, Reason, Restore }
import ./rewind { Scope }
import ./state { ChangeId, Listing, State, database }

pub fn add_routes(edit router: http.Router<Text>) {
  // One report may list every file that a token's quota lets it change.
  router.with(http.Options { time_limit: 10m, cpu: 30s, memory: 4 << 30 }, group => {
    group.read("GET /incidents/:id/reversal", preview)
  })
}

data Period { from: Moment, to: Moment? }
Period is http.Query { null_is_none = false }

fn scope_of(state: State, incident_id: Str, period: Period) -> Scope {
  incident = incidents.find_open(state, incident_id)
  if period.to is some(to) and to < period.from {
    fail error.bad_request("The period ends before it begins.", code: "bad_period")
  }

  Scope { token_id: incident.token_id, from: period.from, to: period.to }
}

data RestoreView { current: Listing?, earlier: Listing?, is_partial: Bool }
RestoreView is Json { writes_null = true }

data ConflictView { reason: Reason, current: Listing?, earlier: Listing?, change_id: ChangeId }
ConflictView is Json { writes_null = true }

data Report is Json {
  restores: List<RestoreView>,
  conflicts: List<ConflictView>,
  is_history_complete: Bool,
}

fn empty_report(state: State, scope: Scope) -> Report {
  forgotten = state.tokens.get(scope.token_id)?.forgotten_through
  is_history_complete = not (forgotten is some(time) and scope.from <= time)
  Report { restores: [], conflicts: [], is_history_complete }
}

fn restore_view(restore: Restore) -> RestoreView {
  is_partial = restore.undoes_from > restore.damage.first_change
  RestoreView { current: restore.current, earlier: restore.earlier, is_partial }
}

fn conflict_view(state: State, conflict: Conflict) -> ConflictView {
  ConflictView {
    reason: conflict.reason,
    current: state.files.get(conflict.file_id)?.version.map(it => it.listing()),
    earlier: state.change(conflict.change_id).displaced.map(it => it.listing()),
    change_id: conflict.change_id,
  }
}

fn preview(_: Staff<Text>, request: Request, id: Str, period: Period) -> Report {
  database.read(request, state => {
    scope = scope_of(state, id, period)
    whole = plan.make(state, scope, plan.find_damage(state, scope))
    Report {
      ..empty_report(state, scope),
      restores: whole.groups.flat_map(group => group.map(restore_view)),
      conflicts: whole.conflicts.map(conflict => conflict_view(state, conflict)),
    }
  })
}
