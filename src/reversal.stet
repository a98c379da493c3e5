// Reversing the changes that an incident's token made in a period.
import error
import url
import server/http { Request, Staff }
import server/verbs { Verbs }
import ./copies
import ./damage { Damage }
import ./history
import ./incidents
import ./lost
import ./memory
import ./paths { FilePath }
import ./period { Period }
import ./plan { Plan }
import ./reports { Report }
import ./restores
import ./rewind { Scope }
import ./state { State, database }

const files_per_batch = 250

pub fn add_routes(edit router: http.Router<Text>) {
  // One report may list every file that a token's quota lets it change.
  router.with(http.Options { time_limit: 10m, cpu: 60s, memory: 8 << 30 }, group => {
    group.read("GET /incidents/:id/reversal", preview)
    group.write("POST /incidents/:id/reversal", apply)
  })
}

// The library skips a name that it doesn't know, so a misspelled `to` would leave the period open.
fn check_query_names(request: Request) {
  query = request.target().cut('?').1 else return
  for param in url.parse_query(query) {
    if param.name is "from" | "to" | "recover_into" { continue }
    unknown =
      error.bad_request("is unknown. Send only from, to and recover_into.", code: "unknown_name")
    fail error.with_field(unknown, param.name)
  }
}

// Each step of a reversal calls this, so a thaw or a close stops one that's under way.
fn scope_of(state: State, incident_id: Str, period: Period) -> Scope {
  incident = incidents.find_open(state, incident_id)
  if state.token_of(incident).has_been_thawed() and period.to is none {
    fail error.bad_request("The token was thawed, so end the period with to.", code: "to_needed")
  }

  if period.to is some(to) and to < period.from {
    fail error.bad_request("The period ends before it begins.", code: "bad_period")
  }

  Scope { token_id: incident.token_id, period }
}

fn preview(
  _: Staff<Text>,
  request: Request,
  id: Str,
  period: Period,
  copying: copies.CopyQuery,
) -> Report {
  claim before plan.whole(state, scope) {
    scope.period == period and scope.token_id == state.incidents.row(id)?.token_id
  }

  check_query_names(request)
  database.read(request, state => {
    scope = scope_of(state, id, period)
    whole = plan.whole(state, scope)
    entries = copying.recover_into.map(folder => copies.preview(state, scope, whole, folder))
    Report { ..reports.of_plan(state, scope, whole), copies: entries else [] }
  })
}

// Other writers wait for a change, so a reversal is saved in batches, and members can work in
// between. If it's cut short, each file is either restored or untouched, and a repeat does the
// rest.
fn apply(
  admin: Staff<Text>,
  request: Request,
  id: Str,
  period: Period,
  copying: copies.CopyQuery,
) -> Report {
  // What's saved is for the period that was asked for, and the token of the incident that was.
  claim before history.undo(state, _, saved_period, first_ids) {
    saved_period == period and every first_id in first_ids {
      state.changes.row(first_id)?.token_id == state.incidents.row(id)?.token_id
    }
  }

  claim before plan.whole(state, scope) {
    scope.period == period and scope.token_id == state.incidents.row(id)?.token_id
  }

  // Nothing is copied unless that's asked for.
  claim before copies.save_batch(state, _, scope, folder, _, _, _) {
    copying.recover_into == folder
      and scope.period == period
      and scope.token_id == state.incidents.row(id)?.token_id
  }

  check_query_names(request)

  // The body isn't an input, or the tests that make up requests would always send one.
  if not request.any_sent().body().is_empty() {
    fail error.bad_request("Send no body. The period goes in the query.", code: "unexpected_body")
  }

  (batches, left_alone) = database.read(request, state => {
    scope = scope_of(state, id, period)
    in_batches(state, scope, plan.whole(state, scope), files_per_batch)
  })

  var report = left_alone, refusal: error.Error? = none
  for batch in batches {
    if try_batch(admin, id, period, batch, edit report) is none { continue }

    // On a full disk, the store's reserve only takes a change that's about as small as one file's.
    // So each group is tried by itself, and one that's too large keeps back no other.
    (groups, changed_since) = database.read(request, state => {
      scope = scope_of(state, id, period)
      in_batches(state, scope, plan.make(state, scope, batch), 1)
    })

    report.conflicts.append(changed_since.conflicts)
    for group in groups {
      refusal = try_batch(admin, id, period, group, edit report) else refusal
    }
  }

  if refusal is some(no_room) { fail no_room }
  if copying.recover_into is some(folder) {
    report.copies = recover(admin, request, id, period, folder)
  }

  report
}

// Returns a plan's restores in batches of about `size` files, and the report of its conflicts.
fn in_batches(
  state: State,
  scope: Scope,
  planned: Plan,
  size: Size,
) -> (List<List<Damage>>, Report) {
  (
    planned.batches(size),
    reports.of_plan(state, scope, Plan { groups: [], conflicts: planned.conflicts }),
  )
}

// Saves a batch of restores and adds it to the report, or returns the refusal if the disk is full.
fn try_batch(
  admin: Staff<Text>,
  id: Str,
  period: Period,
  batch: [Damage],
  edit report: Report,
) -> error.Error? {
  done = database.change(admin, (state, tx) => {
    tx.allow_when_full()  // The runaway may be what filled the server.
    restores.save_batch(edit state, tx, scope_of(state, id, period), batch)
  }) catch refusal {
    if refusal.cause is :full and refusal.had_no_effect() { return refusal }
    fail refusal
  }

  report.restores.append(done.restores)
  report.conflicts.append(done.conflicts)
  none
}

// Call this once all of the restores are saved. No copy can then take a path that one needs, and
// the damage that's left is the conflicts', including any that members have just caused.
fn recover(
  admin: Staff<Text>,
  request: Request,
  id: Str,
  period: Period,
  folder: FilePath,
) -> List<copies.Entry> {
  lost_ids = database.read(request, state => lost.find(state, scope_of(state, id, period), Map()))

  var entries = List<copies.Entry>(), taken: copies.Taken = Map()
  for batch in lost_ids.chunks(files_per_batch) {
    room = memory.measure_room()
    saved = database.change(admin, (state, tx) => {
      scope = scope_of(state, id, period)
      copies.save_batch(edit state, edit tx, scope, folder, batch, taken, room)
    })

    entries.append(saved.entries)
    for path, count in saved.taken { taken[path] = count }
  }

  entries
}
