// Members' share of memory, which is a quarter of the limit. The store would go on to three
// quarters, where a large request is stopped, but a reversal needs up to twice as much again as the
// rows that it goes through.
//
// What's in the share is added up from the rows. The runtime's own figure for long-lived memory can
// be off, either way, by the size of any large request or reply that's under way.
import error
import runtime
import serving
import server/http { Response }
import ./state { Change, File, State, store_options }

// These were measured on the built server, with each row's keys and indexes. test/full_memory.stet
// fails if they come to be far too small.
const bytes_per_file = 1450
const bytes_per_change = 1350
const bytes_per_contents = 360
const bytes_per_reply = 500

fn bytes_of_path(path: Str) -> Size { path.size * 6 / 5 }

pub fn bytes_of_file(file: File) -> Size {
  version = file.version else return bytes_per_file

  // An index has the path too.
  bytes_per_file + bytes_per_contents + 2 * bytes_of_path(version.path)
}

pub fn bytes_of_change(change: Change) -> Size {
  var bytes: Size = bytes_per_change
  if change.displaced is some(was) { bytes += bytes_per_contents + bytes_of_path(was.path) }
  if change.result is some(made) { bytes += bytes_of_path(made.path) }
  bytes
}

// A reply that's kept for repeats is counted under its hour, for as long as it may be kept.
fn first_kept_hour(now: Moment) -> Moment {
  (now - store_options.idempotency_key_ttl).round_down(1h)
}

pub fn count_reply(edit state: State, now: Moment, reply: Response) {
  _ = state.reply_bytes.remove_range(:before(first_kept_hour(now)))
  hour = now.round_down(1h)
  body = reply.bytes() else panic("a write's reply is in memory")
  added = bytes_per_reply + body.size * 3 / 2
  state.reply_bytes.put(hour, (state.reply_bytes.get(hour) else 0) + added)
}

fn bytes_used(state: State, now: Moment) -> Int {
  state.files.sum_by(it => it.memory, all_rows)
    + state.changes.sum_by(it => it.memory, all_rows)
    + state.reply_bytes.all().from(first_kept_hour(now)).values().sum()
}

// The one key under which a table's `memory` index adds up its rows.
pub const all_rows = 0

// What a change has to know of the process, and can't read itself. There's no `share` if there's no
// limit. `is_short` is the store's own test, from which it lets off the administrator's copies.
pub type Room { share: Int?, is_short: Bool }

pub fn measure_room() -> Room {
  share = runtime.read(:memory_limit).map(limit => limit / 4)
  Room { share, is_short: serving.lasts_past(75, 0) }
}

pub fn check_room(state: State, now: Moment, room: Room) {
  if room.share is some(share) and bytes_used(state, now) > share {
    fail error.new(507, "Members' share of the server's memory is full.", code: "memory")
  }

  if room.is_short {
    fail error.new(507, "The server's memory is nearly full.", code: "memory")
  }
}
