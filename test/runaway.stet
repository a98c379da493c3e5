// Runs the built server on real sockets and files: the largest file, and then a runaway that moves
// thousands of files with the longest paths. Each takes the next one's path, which is the hardest
// case, since they all have to go back in one change.
//
// It starts in an empty folder, with the server's path in PROGRAM, a free port in PORT, and that
// port's address in URL. FILES sets the number of files. 249998 uses up a token's quota of changes,
// and takes about five minutes and 8 GB of memory.
import exec
import json { Json }
import settings
import tasks
import web

const admin_token = "the-administrators-long-token"
const largest_file = 128 << 20

data Issued is Json { id: Text, token: Text }
data Incident is Json { id: Text }
data Listing is Json { path: Text, sha256: Text }
data Page<Item> { items: List<Item>, next: Text? }
Page<Item: Json> is Json
data Entry is Json {}
data Report is Json { restores: List<Entry>, conflicts: List<Entry> }

// Starts the server, and waits until it says that it's ready.
fn start() -> exec.Child {
  program = settings.program("PROGRAM") else panic("PROGRAM isn't set")
  options = exec.Start {
    output: :pipe,
    error: :inherit,
    settings: [exec.EnvVar { name: "ADMIN_TOKEN", value: admin_token }],
    overrides: exec.any_environment(),
  }

  :started(server) = exec.start(program, options) else panic("the server didn't start")
  if Exec.stream(server, :output)?.next() is none { panic("the server didn't start") }
  server
}

fn client(token: Str) -> web.Client {
  url = settings.url("URL") else panic("URL isn't set")
  web.Client { site: web.site(url), auth: web.bearer_from_secret(copy token, url), timeout: 10m }
}

fn join(admin: web.Client) -> web.Client {
  client(admin.post_json<Issued>("/tokens", `{"member":"someone"}`).token)
}

fn upload(member: web.Client, path: Str, contents: [u8]) -> u16? {
  body: web.Body = :bytes("application/octet-stream", contents)
  member.send("/files/{path}", web.Request { method: "PUT", body }).status()
}

fn rename(member: web.Client, from: Str, to: Str) {
  _ = member.post("/renames", :json(json.object().put("from", from).put("to", to).finish()))
}

fn path_of(number: Int) -> Text { number.zero_pad(1024) }

fn all_files(admin: web.Client) -> List<Listing> {
  var page = admin.get_json<Page<Listing>>("/files?limit=1000"), files = copy page.items
  while page.next is some(cursor) {
    page = admin.get_json<Page<Listing>>("/files?limit=1000&cursor={cursor}")
    files.extend(page.items)
  }

  files
}

fn reverse(admin: web.Client, method: Str, incident: Str) -> Report {
  began = Clock.monotonic()
  request = web.Request { method, max_body: 4 << 30 }
  reply = admin.request("/incidents/{incident}/reversal?from=2000-01-01T00:00:00Z", request)
  Console.print("{method} took {Clock.monotonic() - began} for {reply.body.size} bytes")
  reply.parse_json<Report>()
}

fn main() {
  count = Env.get("FILES")?.to_int() else 2000
  var server = start()
  admin = client(admin_token)
  (member, runaway) = (join(admin), join(admin))

  large = List.filled_by(largest_file, i => u8(i % 251))
  if upload(member, "large", large) != 201 { panic("the largest file was refused") }
  if upload(member, "larger", large + [0]) == 201 { panic("too large a file was accepted") }
  _ = tasks.map_index(32, worker => {
    for number in worker..count by 32 {
      if upload(member, path_of(number), "file {number}") != 201 { panic("an upload failed") }
    }
  })

  before = all_files(admin)
  if before.size != count + 1 { panic("the listing is incomplete") }

  rename(runaway, path_of(0), "spare")
  for number in 1..count { rename(runaway, path_of(number), path_of(number - 1)) }
  rename(runaway, "spare", path_of(count - 1))
  _ = admin.request("/limits", web.Request { method: "PATCH", body: :json(`{"max_scrambled":0}`) })
  if upload(runaway, "large", List.filled(largest_file, u8(0))) != 200 { panic("no overwrite") }
  if upload(runaway, "more", "") != 423 { panic("the runaway wasn't frozen") }

  // All of that is really on the disk.
  _ = exec.stop(server, :kill, 0s)
  server = start()
  incident = admin.get_json<Page<Incident>>("/incidents").items[0].id
  for method in ["GET", "POST"] {
    report = reverse(admin, method, incident)
    if report.restores.size != count + 1 or report.conflicts.size != 0 { panic("a wrong report") }
  }

  if all_files(admin) != before { panic("the files weren't restored") }
  restored = member.request("/files/large", web.Request { max_body: largest_file })
  if restored.body != large { panic("the largest file came back different") }
  if exec.stop(server, :term, 30s) is not :exited(0) { panic("the server didn't stop cleanly") }
}
