// Runs the built server: two reversals at once recover what 100 conflicts lost, and then one that
// has no room to copy is finished after a restart with more memory.
import codec
import io
import json { Json }
import random
import sha256
import tasks
import web
import ./built {
  Listing, admin_token, all_files, client, freeze, issue, join, newest_incident, rename,
  reversal_url, set_limits, start, stop, upload,
}

data Entry is Json { skipped: Text? }
data Report is Json { copies: List<Entry> }

fn recovery_url(incident: Str) -> Url { "{reversal_url(incident)}&recover_into=saved" }

fn copied_by(admin: web.Client, method: Str, incident: Str) -> Int {
  reply = admin.request(recovery_url(incident), web.Request { method, max_body: 4 << 30 })
  reply.parse_json<Report>().copies.count(it => it.skipped is none)
}

fn noise(seed: Int) -> List<u8> {
  var rng = random.new(u64(seed))
  List.filled_by(4096, _ => u8(rng.below(256)))
}

fn listing(path: Str, seed: Int) -> Listing {
  Listing { path, size: 4096, sha256: codec.hex(sha256.sha256(noise(seed))) }
}

fn race(admin: web.Client) {
  (ann, bo, script) = (join(admin), join(admin), join(admin))
  _ = tasks.map_index(20, worker => {
    for number in worker..1000 by 20 {
      if upload(ann, "{number}", noise(number)) != 201 { panic("an upload failed") }
    }
  })

  for number in 0..501 {
    if upload(script, "{number}", noise(1000 + number)) != 200 { panic("an overwrite failed") }
  }

  for number in 0..100 { rename(bo, "{number}", "moved/{number}") }
  incident = newest_incident(admin)
  if tasks.map_index(2, _ => copied_by(admin, "POST", incident)).sum() != 100 {
    panic("the reports don't have each copy once")
  }

  expected = List.filled_by(900, i => listing("{100 + i}", 100 + i))
    + List.filled_by(100, i => listing("moved/{i}", 1000 + i))
    + List.filled_by(100, i => listing("saved/{i}", i))
  if all_files(admin) != expected.sorted_by(it => it.path[..]) { panic("the files are wrong") }
  for number in 0..100 {
    if bo.request("/files/saved/{number}", web.Request {}).body != noise(number) {
      panic("a copy has other bytes")
    }
  }
}

// Makes conflicts until members' share of memory is full. Returns the incident.
fn fill_with_conflicts(admin: web.Client) -> Text {
  set_limits(admin, `{"max_overwritten":250000,"max_changed":250000}`)

  issued = issue(admin)
  (ann, script) = (join(admin), client(issued.token))
  _ = upload(script, "junk", "junk")
  _ = tasks.map_index(8, worker => {
    for number in worker..250_000 by 8 {
      path = "{number}".pad_end(1018, '"')
      if upload(ann, path, "one") == 507
          or upload(script, path, "bad") == 507
          or upload(ann, path, "new") == 507 {
        break
      }
    }
  })

  freeze(admin, issued)
}

fn main() {
  admin = client(admin_token)
  var server = start()
  race(admin)
  stop(edit server)
  io.remove_tree("data")

  server = start(memory: "128M")
  incident = fill_with_conflicts(admin)
  lost = copied_by(admin, "GET", incident)
  if lost < 1000 { panic("the server was full too soon") }
  if admin.send(recovery_url(incident), web.Request { method: "POST" }).status() != 507 {
    panic("copies took the memory that's kept for restores")
  }

  if all_files(admin).any(it => it.path == "junk") { panic("the restore didn't stand") }
  stop(edit server)

  server = start(memory: "512M")
  _ = copied_by(admin, "POST", incident)
  if all_files(admin).count(it => it.path.starts_with("saved/")) != lost {
    panic("the repeat didn't do the rest")
  }

  stop(edit server)
}
