// What every write by a member goes through, whether it's an upload, a rename or a deletion.
import server/http { Request, Response, SignedIn }
import server/saved_state { Tx }
import ./memory { Room }
import ./state { State, database }

pub fn has_key(request: Request) -> Bool { request.header("idempotency-key") is not none }

// What a write has to find out before its change begins, since a change can't.
pub type Write { room: Room, is_reply_kept: Bool }

pub fn Write.new(request: Request) -> Write {
  Write { room: memory.measure_room(), is_reply_kept: has_key(request) }
}

// Makes the write's edits, if there's room for them. Call this inside a change.
pub inline fn Write.make(
  self,
  edit state: State,
  edit tx: Tx,
  edits: saved_state.Edit<State, Response>,
) -> Response {
  memory.check_room(state, tx.now, @room)
  reply = edits(edit state, edit tx)
  if @is_reply_kept { memory.count_reply(edit state, tx.now, reply) }
  reply
}

// Saves a write in a change of its own. A repeat of one that's saved gets its reply, and needs no
// room.
pub inline fn save(
  request: Request,
  caller: SignedIn<Text>,
  edits: saved_state.Edit<State, Response>,
) -> Response {
  write = Write(request)
  database.write(request, caller, (state, tx) => write.make(edit state, edit tx, edits))
}
