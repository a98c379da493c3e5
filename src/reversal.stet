// Reversing the changes that an incident's token made in a period.
import error
import json { Json }
import url
import server/http { Request, Staff }
import server/saved_state { Tx }
import server/verbs { Verbs }
import ./copies
import ./damage { Damage }
import ./history
import ./incidents
import ./lost
import ./memory
import ./paths { FilePath }
import ./period { Period }
import ./plan { Conflict, Plan, Reason, Restore }
import ./rewind { Scope }
import ./state { ChangeId, Listing, State, database }

const files_per_batch = 250

pub fn add_routes(edit router: http.Router<Text>) {
  // One report may list every file that a token's quota lets it change.
  router.with(http.Options { time_limit: 10m, cpu: 60s, memory: 8 << 30 }, group => {
    group.read("GET /incidents/:id/reversal", preview)
    group.write("POST /incidents/:id/reversal", apply)
  })
}

// The library skips a name that it doesn't know, so a misspelled `to` would leave the period open.
fn check_query_names(request: Request) {
  query = request.target().cut('?').1 else return
  for param in url.parse_query(query) {
    if param.name is "from" | "to" | "recover_into" { continue }
    unknown =
      error.bad_request("is unknown. Send only from, to and recover_into.", code: "unknown_name")
    fail error.with_field(unknown, param.name)
  }
}

// Each step of a reversal calls this, so a thaw or a close stops one that's under way.
fn scope_of(state: State, incident_id: Str, period: Period) -> Scope {
  incident = incidents.find_open(state, incident_id)
  if state.token_of(incident).has_been_thawed() and period.to is none {
    fail error.bad_request("The token was thawed, so end the period with to.", code: "to_needed")
  }

  if period.to is some(to) and to < period.from {
    fail error.bad_request("The period ends before it begins.", code: "bad_period")
  }

  Scope { token_id: incident.token_id, period }
}

pub data RestoreView { current: Listing?, earlier: Listing?, is_partial: Bool }
RestoreView is Json { writes_null = true }

pub data ConflictView { reason: Reason, current: Listing?, earlier: Listing?, change_id: ChangeId }
ConflictView is Json { writes_null = true }

pub data Report is Json {
  restores: List<RestoreView>,
  conflicts: List<ConflictView>,
  copies: List<copies.Entry> = [],
  is_history_complete: Bool,
}

fn restore_view(restore: Restore) -> RestoreView {
  is_partial = restore.stopped_by is not none
  RestoreView { current: restore.current, earlier: restore.earlier, is_partial }
}

fn restore_views(planned: Plan) -> List<RestoreView> {
  claim result == planned.restores().filter(it => it.is_visible()).map(restore_view)

  planned.groups.flat_map(group => group.filter(it => it.is_visible()).map(restore_view))
}

fn conflict_view(state: State, conflict: Conflict) -> ConflictView {
  ConflictView {
    reason: conflict.reason,
    current: state.files.get(conflict.file_id)?.version.map(it => it.listing()),
    earlier: state.change(conflict.change_id).displaced.map(it => it.listing()),
    change_id: conflict.change_id,
  }
}

// The damage that a partial restore leaves, which is shown as a repeat of the reversal would.
fn remainder_view(state: State, restore: Restore) -> ConflictView? {
  reason = try restore.stopped_by
  change_id = restore.damage.first_change
  earlier = state.change(change_id).displaced.map(it => it.listing())
  ConflictView { reason, current: restore.earlier, earlier, change_id }
}

pub fn report_of(state: State, scope: Scope, planned: Plan) -> Report {
  // It has every conflict, and every file whose restoring makes a difference.
  claim result.conflicts.size
    == planned.conflicts.size + planned.restores().count(it => it.stopped_by is not none)
  claim every at, conflict in planned.conflicts {
    result.conflicts[at].change_id == conflict.change_id
      and result.conflicts[at].reason == conflict.reason
  }

  claim every restore in planned.restores() {
    restore.stopped_by is none
      or any shown in result.conflicts { shown.change_id == restore.damage.first_change }
  }

  claim result.restores.map(it => (it.current, it.earlier))
    == planned.restores()
      .filter(it => it.current is not none or it.earlier is not none)
      .map(it => (it.current, it.earlier))

  // It only calls the history complete if nothing from the period's start on has expired.
  claim result.is_history_complete
    == (state.tokens.row(scope.token_id)?.forgotten_through is not some(time)
      or time < scope.period.from)

  forgotten = state.tokens.get(scope.token_id)?.forgotten_through
  remainders = planned.groups.flat_map(group => group.filter_map(it => remainder_view(state, it)))
  Report {
    restores: restore_views(planned),
    conflicts: planned.conflicts.map(conflict => conflict_view(state, conflict)) + remainders,
    is_history_complete: not (forgotten is some(time) and scope.period.from <= time),
  }
}

fn preview(
  _: Staff<Text>,
  request: Request,
  id: Str,
  period: Period,
  copying: copies.CopyQuery,
) -> Report {
  claim before plan.whole(state, scope) {
    scope.period == period and scope.token_id == state.incidents.row(id)?.token_id
  }

  check_query_names(request)
  database.read(request, state => {
    scope = scope_of(state, id, period)
    whole = plan.whole(state, scope)
    entries = copying.recover_into.map(folder => copies.preview(state, scope, whole, folder))
    Report { ..report_of(state, scope, whole), copies: entries else [] }
  })
}

// Other writers wait for a change, so a reversal is saved in batches, and members can work in
// between. If it's cut short, each file is either restored or untouched, and a repeat does the
// rest.
fn apply(
  admin: Staff<Text>,
  request: Request,
  id: Str,
  period: Period,
  copying: copies.CopyQuery,
) -> Report {
  // What's saved is for the period that was asked for, and the token of the incident that was.
  claim before history.undo(state, _, saved_period, first_ids) {
    saved_period == period and every first_id in first_ids {
      state.changes.row(first_id)?.token_id == state.incidents.row(id)?.token_id
    }
  }

  claim before plan.whole(state, scope) {
    scope.period == period and scope.token_id == state.incidents.row(id)?.token_id
  }

  // Nothing is copied unless that's asked for.
  claim before copies.save_batch(state, _, scope, folder, _, _, _) {
    copying.recover_into == folder
      and scope.period == period
      and scope.token_id == state.incidents.row(id)?.token_id
  }

  check_query_names(request)

  // The body isn't an input, or the tests that make up requests would always send one.
  if not request.any_sent().body().is_empty() {
    fail error.bad_request("Send no body. The period goes in the query.", code: "unexpected_body")
  }

  (batches, left_alone) = database.read(request, state => {
    scope = scope_of(state, id, period)
    in_batches(state, scope, plan.whole(state, scope), files_per_batch)
  })

  var report = left_alone, refusal: error.Error? = none
  for batch in batches {
    if try_batch(admin, id, period, batch, edit report) is none { continue }

    // On a full disk, the store's reserve only takes a change that's about as small as one file's.
    // So each group is tried by itself, and one that's too large keeps back no other.
    (groups, changed_since) = database.read(request, state => {
      scope = scope_of(state, id, period)
      in_batches(state, scope, plan.make(state, scope, batch), 1)
    })

    report.conflicts.append(changed_since.conflicts)
    for group in groups {
      refusal = try_batch(admin, id, period, group, edit report) else refusal
    }
  }

  if refusal is some(no_room) { fail no_room }
  if copying.recover_into is some(folder) {
    report.copies = recover(admin, request, id, period, folder)
  }

  report
}

// Returns a plan's restores in batches of about `size` files, and the report of its conflicts.
fn in_batches(
  state: State,
  scope: Scope,
  planned: Plan,
  size: Size,
) -> (List<List<Damage>>, Report) {
  (
    planned.batches(size),
    report_of(state, scope, Plan { groups: [], conflicts: planned.conflicts }),
  )
}

// Saves a batch of restores and adds it to the report, or returns the refusal if the disk is full.
fn try_batch(
  admin: Staff<Text>,
  id: Str,
  period: Period,
  batch: [Damage],
  edit report: Report,
) -> error.Error? {
  done = database.change(admin, (state, tx) => {
    tx.allow_when_full()  // The runaway may be what filled the server.
    apply_batch(edit state, tx, scope_of(state, id, period), batch)
  }) catch refusal {
    if refusal.cause is :full and refusal.had_no_effect() { return refusal }
    fail refusal
  }

  report.restores.append(done.restores)
  report.conflicts.append(done.conflicts)
  none
}

// Call this once all of the restores are saved. No copy can then take a path that one needs, and
// the damage that's left is the conflicts', including any that members have just caused.
fn recover(
  admin: Staff<Text>,
  request: Request,
  id: Str,
  period: Period,
  folder: FilePath,
) -> List<copies.Entry> {
  lost_ids = database.read(request, state => lost.find(state, scope_of(state, id, period), Map()))

  var entries = List<copies.Entry>(), taken: copies.Taken = Map()
  for batch in lost_ids.chunks(files_per_batch) {
    room = memory.measure_room()
    saved = database.change(admin, (state, tx) => {
      scope = scope_of(state, id, period)
      copies.save_batch(edit state, edit tx, scope, folder, batch, taken, room)
    })

    entries.append(saved.entries)
    for path, count in saved.taken { taken[path] = count }
  }

  entries
}

// Whether this file has been saved again, and its newest change is no longer one in scope.
spec fn is_restored(before: State, after: State, scope: Scope, file_id: Text) -> Bool {
  file = after.files.row(file_id) else return false
  file.latest > before.last_change_id
    and not (file.head is some(head) and rewind.is_in_scope(before, scope, head))
}

// The batch is planned again here, since members may have changed its files in the meantime.
pub fn apply_batch(edit state: State, tx: Tx, scope: Scope, batch: [Damage]) -> Report {
  spec before = old state

  // All that it adds to the history is the undoing of changes in this scope.
  claim every id: ChangeId {
    if state.changes.row(id) is some(added) and before.changes.row(id) is none {
      added.token_id == scope.token_id
        and added.period == scope.period
        and added.undoes_from is some(first_id)
        and before.files.row(added.file_id)?.head is some(head)
        and rewind.is_clear(before, scope, head, first_id)
    }
  }

  // Each file is saved as it was before all of its damage, or else reported as a conflict.
  claim if every it in batch { before.changes.row(it.first_change)?.file_id == it.file_id } {
    every it in batch {
      plan.is_mended(before, it) or plan.is_mended(state, it) or any conflict in result.conflicts {
        before.changes.row(conflict.change_id)?.file_id == it.file_id
      }
    }
  }

  // What's reported as restored has been.
  claim every shown in result.restores {
    any id: Text {
      is_restored(before, state, scope, id)
        and before.files.row(id)?.version.map(it => it.listing()) == shown.current
        and state.files.row(id)?.version.map(it => it.listing()) == shown.earlier
    }
  }

  // It freezes no token.
  claim every id: Text { state.tokens.row(id) == before.tokens.row(id) }
  claim if before.has_distinct_paths() { state.has_distinct_paths() }

  planned = plan.make(state, scope, batch)
  firsts = planned.first_changes()
  prove every first_id in firsts {
    state.changes.row(first_id) is some(first)
      and first.token_id == scope.token_id
      and state.files.row(first.file_id)?.head is some(head)
      and rewind.is_clear(state, scope, head, first_id)
  }

  history.undo(edit state, tx, scope.period, firsts)
  prove every id: ChangeId {
    if state.changes.row(id) is some(added) and before.changes.row(id) is none {
      added.token_id == scope.token_id
        and added.period == scope.period
        and added.undoes_from is some(first_id)
        and before.files.row(added.file_id)?.head is some(head)
        and rewind.is_clear(before, scope, head, first_id)
    }
  }

  prove every restore in planned.restores() {
    is_restored(before, state, scope, restore.damage.file_id)
      and before.files.row(restore.damage.file_id)?.version.map(it => it.listing())
        == restore.current
      and state.files.row(restore.damage.file_id)?.version.map(it => it.listing())
        == restore.earlier
  } by {
    prove firsts.has(restore.undoes_from)
    prove restore.is_right(before, scope)
      and history.is_taken_back(before, state, restore.undoes_from)
  }

  prove every id: Text {
    state.files.row(id) == before.files.row(id)
      or any restore in planned.restores() { restore.damage.file_id == id }
  }

  proof paths_stay_distinct(before, state, planned.restores())
  report = report_of(state, scope, planned)
  prove every shown in report.restores {
    any restore in planned.restores() {
      shown.current == restore.current and shown.earlier == restore.earlier
    }
  }

  prove every conflict in planned.conflicts {
    any shown in report.conflicts { shown.change_id == conflict.change_id }
  }

  prove every restore in planned.restores() {
    plan.is_mended(state, restore.damage)
      or any shown in report.conflicts { shown.change_id == restore.damage.first_change }
  } by {
    prove firsts.has(restore.undoes_from)
    prove restore.is_right(before, scope)
      and history.is_taken_back(before, state, restore.undoes_from)
  }

  report
}

proof fn paths_stay_distinct(before: State, after: State, restores: [Restore]) {
  require plan.has_free_paths(before, restores)
  require every restore in restores {
    before.path_of(restore.damage.file_id) == restore.current?.path
      and after.path_of(restore.damage.file_id) == restore.earlier?.path
  }

  require every id: Text {
    after.files.row(id) == before.files.row(id)
      or any restore in restores { restore.damage.file_id == id }
  }

  claim if before.has_distinct_paths() { after.has_distinct_paths() }
}
