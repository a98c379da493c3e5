// Saves an upload once under its idempotency key.
//
// The library's `create_many` ignores keys, and its `receive` takes three times the memory for a
// body that has been read, as ours has to be to measure it. So an upload with a key takes two
// changes. The first only stages its contents, and the second is a `memory.write`, which shares
// its keys with renames and deletions.
import error
import server/attachments
import server/http { Request, Response, SignedIn }
import server/jobs
import server/rules
import server/saved_state
import server/slots
import ./memory
import ./state { Staged, State, database }

pub const time_limit = 1h

// Frees the contents that were left staged, as by a crash.
pub fn add_job(edit router: http.Router<Text>) {
  router.background(() => {
    jobs.when_due(
      database,
      s => s.staged.times(it => it.expiries),
      (state, _, id) => state.staged.remove(id),
    )
  })
}

pub fn has_key(request: Request) -> Bool { request.header("idempotency-key") is not none }

// Runs `upload`, unless this request is a repeat. Uploads under one key take turns, since one that
// ran beside the first could be refused for what that has used up, such as a limit or the disk.
pub inline fn once(
  request: Request,
  caller: SignedIn<Text>,
  upload: fn() -> Response fails error.Error,
) -> Response {
  key = request.header("idempotency-key") else return upload()
  reply = slots.run_when_free("{caller.id} {key}", () => 1, time_limit, () => {
    first_reply(request, caller) else upload()
  })

  reply else fail error.unavailable("another upload under this key hasn't finished")
}

// Returns the first reply if this request is a repeat, and fails if its key was used for another.
fn first_reply(request: Request, caller: SignedIn<Text>) -> Response? {
  // A write that's rolled back and refused leaves the key unused, for the real one.
  reply = database.write(request, caller, (_, tx) => {
    tx.rollback()
    http.empty(404)
  })

  if reply.is_repeat { reply } else { none }
}

// Like `memory.write`, but it stores these bytes first, and gives them to `save`.
pub inline fn write(
  request: Request,
  caller: SignedIn<Text>,
  bytes: [u8],
  save: saved_state.EditWith<State, attachments.File, Response>,
) -> Response {
  folder = database.upload_folder()
  if not has_key(request) {
    room = memory.measure_room()
    return attachments.create_many(
      caller,
      caller.id,
      folder,
      [bytes],
      database,
      (state, tx, stored) => {
        memory.check_room(state, tx.now, room)
        save(edit state, edit tx, stored[0])
      },
    )
  }

  id = attachments.create_many(
    caller,
    caller.id,
    folder,
    [bytes],
    database,
    (state, tx, stored) => {
      new_id = tx.new_id()
      state.staged.insert(new_id, Staged { contents: stored[0], expires_at: tx.now + time_limit })
      new_id
    },
  )

  reply = memory.write(request, caller, (state, tx) => {
    staged = state.staged.get(id) else fail error.unavailable("the staged upload has expired")
    state.staged.remove(id)
    save(edit state, edit tx, staged.contents)
  }) catch refusal {
    discard(id)
    fail refusal
  }

  if reply.is_repeat { discard(id) }
  reply
}

// If this fails, the job does it later.
fn discard(id: Str) {
  database.change(rules.no_caller(), (state, _) => state.staged.remove(id)) catch _ {}
}
