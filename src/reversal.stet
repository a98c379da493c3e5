// Previews and applies the reversal of what an incident's token changed in a period.
//
// plan.stet works out what to do, restores.stet and copies.stet each save one batch of that, and
// reports.stet makes the reply. This file checks the request, and takes a reversal through them.
import error
import url
import server/http { Request, Staff }
import server/verbs { Verbs }
import ./copies
import ./damage { Damage }
import ./history
import ./incidents
import ./lost
import ./memory
import ./paths { FilePath }
import ./period { Period }
import ./plan
import ./reports { Report }
import ./restores
import ./rewind { Scope }
import ./state { State, database }

const files_per_batch = 250

pub fn add_routes(edit router: http.Router<Text>) {
  // One report may list every file that a token's quota lets it change.
  router.with(http.Options { time_limit: 10m, cpu: 60s, memory: 8 << 30 }, group => {
    group.read("GET /incidents/:id/reversal", preview)
    group.write("POST /incidents/:id/reversal", apply)
  })
}

// The library skips a name that it doesn't know, so a misspelled `to` would leave the period open.
fn check_query_names(request: Request) {
  query = request.target().cut('?').1 else return
  for param in url.parse_query(query) {
    if param.name is "from" | "to" | "recover_into" { continue }
    unknown =
      error.bad_request("is unknown. Send only from, to and recover_into.", code: "unknown_name")
    fail error.with_field(unknown, param.name)
  }
}

// The body isn't an input, or the tests that make up requests would always send one.
fn check_no_body(request: Request) {
  if not request.any_sent().body().is_empty() {
    fail error.bad_request("Send no body. The period goes in the query.", code: "unexpected_body")
  }
}

// A reversal that the administrator has asked for.
type Reversal { admin: Staff<Text>, request: Request, incident_id: Str, period: Period }

// Each step of a reversal calls this, so a thaw or a close stops one that's under way.
fn Reversal.scope(self, state: State) -> Scope {
  incident = incidents.find_open(state, @incident_id)
  if state.token_of(incident).has_been_thawed() and @period.to is none {
    fail error.bad_request("The token was thawed, so end the period with to.", code: "to_needed")
  }

  if @period.to is some(to) and to < @period.from {
    fail error.bad_request("The period ends before it begins.", code: "bad_period")
  }

  Scope { token_id: incident.token_id, period: @period }
}

fn preview(
  admin: Staff<Text>,
  request: Request,
  id: Str,
  period: Period,
  copying: copies.CopyQuery,
) -> Report {
  claim before plan.whole(state, scope) {
    scope.period == period and scope.token_id == state.incidents.row(id)?.token_id
  }

  check_query_names(request)
  reversal = Reversal { admin, request, incident_id: id, period }
  database.read(request, state => {
    scope = reversal.scope(state)
    whole = plan.whole(state, scope)
    entries = copying.recover_into.map(folder => copies.preview(state, scope, whole, folder))
    Report { ..reports.of_plan(state, scope, whole), copies: entries else [] }
  })
}

fn apply(
  admin: Staff<Text>,
  request: Request,
  id: Str,
  period: Period,
  copying: copies.CopyQuery,
) -> Report {
  // What's saved is for the period that was asked for, and the token of the incident that was.
  claim before history.undo(state, _, saved_period, first_ids) {
    saved_period == period and every first_id in first_ids {
      state.changes.row(first_id)?.token_id == state.incidents.row(id)?.token_id
    }
  }

  claim before plan.whole(state, scope) {
    scope.period == period and scope.token_id == state.incidents.row(id)?.token_id
  }

  // Nothing is copied unless that's asked for.
  claim before copies.save_batch(state, _, scope, folder, _, _, _) {
    copying.recover_into == folder
      and scope.period == period
      and scope.token_id == state.incidents.row(id)?.token_id
  }

  check_query_names(request)
  check_no_body(request)
  reversal = Reversal { admin, request, incident_id: id, period }
  var report = reversal.restore_files()
  if copying.recover_into is some(folder) { report.copies = reversal.copy_lost_versions(folder) }
  report
}

// What has been saved so far, and the store's refusal if a full disk has kept back any restore.
type Progress { report: Report, refusal: error.Error? = none }

// Other writers wait for a change, so the restores are saved in batches, and members can work in
// between. If that's cut short, each file is either restored or untouched, and a repeat does the
// rest.
fn Reversal.restore_files(self) -> Report {
  (batches, left_alone) = database.read(@request, state => {
    scope = @scope(state)
    whole = plan.whole(state, scope)
    (whole.batches(files_per_batch), reports.of_conflicts(state, scope, whole.conflicts))
  })

  var progress = Progress { report: left_alone }
  for batch in batches {
    match @try_to_save(batch) {
      :saved(done) => progress.report.add(done)
      :disk_full(_) => @save_group_by_group(batch, edit progress)
    }
  }

  if progress.refusal is some(refusal) { fail refusal }
  progress.report
}

// On a full disk, the store's reserve only takes a change that's about as small as one file's. So
// each group is tried by itself, and one that's too large keeps back no other. The groups are
// worked out again, since the batch's files may have changed.
fn Reversal.save_group_by_group(self, batch: [Damage], edit progress: Progress) {
  (groups, left_alone) = database.read(@request, state => {
    scope = @scope(state)
    planned = plan.make(state, scope, batch)
    (planned.batches(1), reports.of_conflicts(state, scope, planned.conflicts))
  })

  progress.report.add(left_alone)
  for group in groups {
    match @try_to_save(group) {
      :saved(done) => progress.report.add(done)
      :disk_full(refusal) => progress.refusal = refusal
    }
  }
}

type Attempt = saved(Report) | disk_full(error.Error)

// Saves these restores in one change. It fails for anything but a full disk.
fn Reversal.try_to_save(self, batch: [Damage]) -> Attempt {
  done = database.change(@admin, (state, tx) => {
    tx.allow_when_full()  // The runaway may be what filled the server.
    restores.save_batch(edit state, tx, @scope(state), batch)
  }) catch refusal {
    if refusal.cause is :full and refusal.had_no_effect() { return :disk_full(refusal) }
    fail refusal
  }

  :saved(done)
}

// Call this once all of the restores are saved. No copy can then take a path that one needs, and
// the damage that's left is the conflicts', including any that members have just caused.
fn Reversal.copy_lost_versions(self, folder: FilePath) -> List<copies.Entry> {
  lost_ids = database.read(@request, state => lost.find(state, @scope(state), Map()))

  var entries = List<copies.Entry>(), taken: copies.Taken = Map()
  for batch in lost_ids.chunks(files_per_batch) {
    room = memory.measure_room()
    saved = database.change(@admin, (state, tx) => {
      copies.save_batch(edit state, edit tx, @scope(state), folder, batch, taken, room)
    })

    entries.append(saved.entries)
    for path, count in saved.taken { taken[path] = count }
  }

  entries
}
