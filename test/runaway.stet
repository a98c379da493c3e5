// Runs the built server on real sockets and files: the largest file, and then a runaway that moves
// thousands of files with the longest paths. Each takes the next one's path, which is the hardest
// case, since they all have to go back in one change.
//
// FILES sets the number of files. 249998 uses up a token's quota of changes, and takes about five
// minutes and 8 GB of memory, under a limit of 12 GB or more.
import exec
import tasks
import web
import ./built {
  admin_token, all_files, client, join, largest_file, newest_incident, rename, reverse, set_limits,
  start, stop, upload,
}

fn path_of(number: Int) -> Text { number.zero_pad(1024) }

fn main() {
  count = Env.get("FILES")?.to_int() else 2000
  var server = start()
  admin = client(admin_token)
  (member, runaway) = (join(admin), join(admin))
  set_limits(admin, `{"max_changed":250000}`)

  large = List.filled_by(largest_file, i => u8(i % 251))
  if upload(member, "large", large) != 201 { panic("the largest file was refused") }
  if upload(member, "larger", large + [0]) == 201 { panic("too large a file was accepted") }
  _ = tasks.map_index(32, worker => {
    for number in worker..count by 32 {
      if upload(member, path_of(number), "file {number}") != 201 { panic("an upload failed") }
    }
  })

  before = all_files(admin)
  if before.size != count + 1 { panic("the listing is incomplete") }

  rename(runaway, path_of(0), "spare")
  for number in 1..count { rename(runaway, path_of(number), path_of(number - 1)) }
  rename(runaway, "spare", path_of(count - 1))
  set_limits(admin, `{"max_scrambled":0}`)
  if upload(runaway, "large", List.filled(largest_file, u8(0))) != 200 { panic("no overwrite") }
  if upload(runaway, "more", "") != 423 { panic("the runaway wasn't frozen") }

  // All of that is really on the disk.
  _ = exec.stop(server, :kill, 0s)
  server = start()
  incident = newest_incident(admin)
  for method in ["GET", "POST"] {
    report = reverse(admin, method, incident)
    if report.restores.size != count + 1 or report.conflicts.size != 0 { panic("a wrong report") }
  }

  if all_files(admin) != before { panic("the files weren't restored") }
  restored = member.request("/files/large", web.Request { max_body: largest_file })
  if restored.body != large { panic("the largest file came back different") }
  stop(edit server)
}
