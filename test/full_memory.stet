// A runaway writes until the built server has no more room in memory, and is then reversed. That's
// tried for each kind of change, with the paths that make a reversal take the most memory.
// full_memory_keyed.stet does the same with idempotency keys.
import io
import json
import tasks
import web
import ./built {
  admin_token, all_files, client, freeze, issue, join, reverse, set_limits, start, stop, upload,
}

const workers = 8

// With 128 MB, the server has to take at least this many files before it's full.
const min_files = 1500

type Deed = create | overwrite | rename | delete

// A quote takes two bytes in a report.
fn path_of(number: Int) -> Text { "{number}".pad_end(1024, '"') }

fn status_of(runaway: web.Client, deed: Deed, has_key: Bool, number: Int) -> u16? {
  (path, key) = (path_of(number), "key-{number}")
  headers: List<(Str, Str)> = if has_key { [("idempotency-key", key)] } else { [] }
  match deed {
    :create | :overwrite => upload(runaway, path, "rubbish", headers)
    :delete => runaway.send("/files/{path}", web.Request { method: "DELETE", headers }).status()
    :rename => {
      body = json.object().put("from", path).put("to", path_of(-1 - number)).finish()
      runaway.send("/renames", web.Request { method: "POST", headers, body: :json(body) }).status()
    }
  }
}

fn is_saved(status: u16?) -> Bool {
  match status {
    some(200 | 201 | 204) => true
    some(507) => false
    else => panic("a write was neither saved nor refused for lack of room")
  }
}

fn fill_and_reverse(admin: web.Client, deed: Deed, has_key: Bool) {
  set_limits(admin, `{"max_deleted":250000,"max_overwritten":250000,"max_changed":250000}`)

  issued = issue(admin)
  (member, runaway) = (join(admin), client(issued.token))

  // The runaway follows the member, so that it has damaged all that there is.
  uploaded = tasks.map_index(workers, worker => {
    var paths = List<Text>()
    for number in worker..250_000 by workers {
      if deed is not :create {
        if not is_saved(upload(member, path_of(number), "")) { break }
        paths.push(path_of(number))
      }

      if not is_saved(status_of(runaway, deed, has_key, number)) { break }
    }

    paths
  })

  incident = freeze(admin, issued)
  for method in ["GET", "POST"] {
    report = reverse(admin, method, incident)
    if report.restores.size < min_files { panic("the server was full too soon") }
  }

  files = all_files(admin)
  if files.map(it => it.path) != uploaded.flat_map(paths => paths).sorted()
      or files.any(it => it.size != 0) {
    panic("the files weren't restored")
  }
}

pub fn try_each_deed(has_key: Bool) {
  for deed in Deed.all {
    var server = start(memory: "128M")
    fill_and_reverse(client(admin_token), deed, has_key)
    stop(edit server)
    io.remove_tree("data")
  }
}

fn main() { try_each_deed(has_key: false) }
