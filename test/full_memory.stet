// A runaway writes until the built server has no more room in memory, and is then reversed.
import exec
import json
import tasks
import ./built { Incident, Issued, admin_token, all_files, client, reverse, start, upload }

const workers = 8

fn main() {
  var server = start([exec.EnvVar { name: "STET_MEMORY", value: "128M" }])
  admin = client(admin_token)
  issued = admin.post_json<Issued>("/tokens", `{"member":"runaway"}`)
  runaway = client(issued.token)
  _ = tasks.map_index(workers, worker => {
    for number in worker..250_000 by workers {
      if upload(runaway, number.zero_pad(1024), "") == 507 { return }
    }

    panic("the server never filled up")
  })

  incident =
    admin.post_json<Incident>("/incidents", json.object().put("token_id", issued.id).finish())
  for method in ["GET", "POST"] { _ = reverse(admin, method, incident.id) }
  if not all_files(admin).is_empty() { panic("the files weren't restored") }
  if exec.stop(server, :term, 30s) is not :exited(0) { panic("the server didn't stop cleanly") }
}
