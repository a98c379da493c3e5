// Uploads. Each has its bytes stored on the disk, and then `save_upload` gives them to a file.
//
// privacy.stet covers `save_upload`, so put any logic that reads the files or their history there.
import error
import server/attachments
import server/http { Request, Response, SignedIn }
import server/jobs
import server/rules
import server/saved_state { Tx }
import server/slots
import server/verbs { Verbs }
import ./conditions { Conditions }
import ./distribution { Distribution }
import ./history
import ./memory
import ./paths { FilePath }
import ./state { Staged, State, Version, database }
import ./writes { Write }

// An upload is held in memory until it's stored.
const max_file_bytes = 128 << 20

// A body that's sent in chunks briefly takes twice its size, and the request needs a little more.
const upload_memory = 3 * max_file_bytes

const time_limit = 1h

pub fn add_routes(edit router: http.Router<Text>) {
  options = http.Options { max_body: max_file_bytes, time_limit, cpu: 5s, memory: upload_memory }
  router.with(options, group => { group.write("PUT /files/*", upload) })
}

// Frees the contents that were left staged, as by a crash.
pub fn add_job(edit router: http.Router<Text>) {
  router.background(() => {
    jobs.when_due(
      database,
      s => s.staged.times(it => it.expiries),
      (state, _, id) => state.staged.remove(id),
    )
  })
}

// An upload whose request has been checked, and whose bytes have been measured.
type Upload { path: FilePath, bytes: [u8], distribution: Distribution, required: Conditions }

fn Upload.version(self, take contents: attachments.File) -> Version {
  Version { path: @path, contents, distribution: @distribution }
}

fn upload(caller: SignedIn<Text>, request: Request, rest: http.Rest, body: http.Body) -> Response {
  // What's watched is the distribution of the bytes that were sent.
  claim before history.change_file(_, _, _, saved) {
    saved is some(it) and it.distribution.describes(body.bytes)
  }

  path =
    FilePath.of(rest.text) else fail error.bad_request("That isn't a valid path.", code: "bad_path")
  if request.header("content-range") is not none {
    fail error.bad_request("Send the whole file, with no Content-Range.", code: "partial_upload")
  }

  unless_repeated(request, caller, () => {
    // This saves storing an upload that would be refused. It's the check in the change that counts.
    history.check_writer(database.state(), caller.id)
    memory.check_room(database.state(), Clock.now(), memory.measure_room())

    measured = request.compute(() => distribution.of(body.bytes))
    prove measured.describes(body.bytes)
    required = conditions.of(request)
    sent = Upload { path, bytes: body.bytes, distribution: measured, required }
    if writes.has_key(request) {
      save_under_key(request, caller, sent)
    } else {
      save_without_key(request, caller, sent)
    }
  })
}

// Runs `save`, unless this request is a repeat. Uploads under one key take turns, since one that
// ran beside the first could be refused for what that has used up, such as a limit or the disk.
inline fn unless_repeated(
  request: Request,
  caller: SignedIn<Text>,
  save: fn() -> Response fails error.Error,
) -> Response {
  key = request.header("idempotency-key") else return save()
  reply = slots.run_when_free("{caller.id} {key}", () => 1, time_limit, () => {
    first_reply(request, caller) else save()
  })

  reply else fail error.unavailable("another upload under this key hasn't finished")
}

// Returns the first reply if this request is a repeat, and fails if its key was used for another.
fn first_reply(request: Request, caller: SignedIn<Text>) -> Response? {
  // A write that's rolled back and refused leaves the key unused, for the real one.
  reply = database.write(request, caller, (_, tx) => {
    tx.rollback()
    http.empty(404)
  })

  if reply.is_repeat { reply } else { none }
}

// Stores the bytes, and makes the write in the same change.
fn save_without_key(request: Request, caller: SignedIn<Text>, sent: Upload) -> Response {
  claim before history.change_file(_, _, _, saved) {
    saved is some(it) and identical(it.distribution, sent.distribution)
  }

  write = Write(request)
  store(caller, sent.bytes, (outer_state, outer_tx, contents) => {
    write.make(edit outer_state, edit outer_tx, (state, tx) => {
      save_upload(edit state, edit tx, sent.version(contents), sent.required)
    })
  })
}

// This takes two changes. The library's `create_many` ignores keys, and its `receive` takes three
// times the memory for a body that has been read, as ours has to be to measure it. So the first
// change only stages the contents, and the second shares its keys with renames and deletions.
fn save_under_key(request: Request, caller: SignedIn<Text>, sent: Upload) -> Response {
  claim before history.change_file(_, _, _, saved) {
    saved is some(it) and identical(it.distribution, sent.distribution)
  }

  id = store(caller, sent.bytes, (state, tx, contents) => {
    new_id = tx.new_id()
    state.staged.insert(new_id, Staged { contents, expires_at: tx.now + time_limit })
    new_id
  })

  reply = writes.save(request, caller, (state, tx) => {
    staged = state.staged.get(id) else fail error.unavailable("the staged upload has expired")
    state.staged.remove(id)
    save_upload(edit state, edit tx, sent.version(staged.contents), sent.required)
  }) catch refusal {
    discard(id)
    fail refusal
  }

  if reply.is_repeat { discard(id) }
  reply
}

// Puts the bytes on the disk, and then makes a change in which `keep` has to give them to a row.
inline fn store<T: Copy + Owned>(
  caller: SignedIn<Text>,
  bytes: [u8],
  keep: saved_state.EditWith<State, attachments.File, T>,
) -> T {
  folder = database.upload_folder()
  attachments.create_many(caller, caller.id, folder, [bytes], database, (state, tx, stored) => {
    keep(edit state, edit tx, stored[0])
  })
}

// If this fails, the job does it later.
fn discard(id: Str) {
  database.change(rules.no_caller(), (state, _) => state.staged.remove(id)) catch _ {}
}

pub fn save_upload(
  edit state: State,
  edit tx: Tx,
  version: Version,
  required: Conditions,
) -> Response {
  // It saves this very version.
  claim before history.change_file(_, _, _, saved) { saved == version }

  // Nobody's work is replaced unless it meets the conditions at that moment.
  claim before history.change_file(before, _, changed_id, _) {
    required.hold_for(before.files.row(changed_id)?.version)
  }

  history.check_writer(state, tx.user_id)
  existing = state.file_at(version.path)
  required.check(existing.map(it => it.1))
  file_id = if existing is some((id, _)) { id } else { tx.new_id() }
  if existing is none and state.files.has(file_id) { panic("a new id is no file's") }
  history.change_file(edit state, edit tx, file_id, version)
  http.json_of(if existing is none { 201 } else { 200 }, version.listing())
    .header("etag", version.etag())
}
