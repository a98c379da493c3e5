// Starts and calls the built server, for the scripts beside this file.
//
// A script starts in an empty folder, with the server's path in PROGRAM, a free port in PORT, and
// that port's address in URL.
import exec
import json { Json }
import settings
import web

pub const admin_token = "the-administrators-long-token"
pub const largest_file = 128 << 20

pub data Issued is Json { id: Text, token: Text }
data Incident is Json { id: Text }
pub data Listing is Json { path: Text, size: Int, sha256: Text }
pub data Page<Item> { items: List<Item>, next: Text? }
pub Page<Item: Json> is Json
pub data Entry is Json {}
pub data Report is Json { restores: List<Entry>, conflicts: List<Entry> }

// Starts the server, and waits until it says that it's ready. `memory` is a limit, such as "128M".
pub fn start(memory: Setting? = none) -> exec.Child {
  program = settings.program("PROGRAM") else panic("PROGRAM isn't set")
  var variables: List<exec.EnvVar> = [exec.EnvVar { name: "ADMIN_TOKEN", value: admin_token }]
  if memory is some(limit) {
    variables.push(exec.EnvVar { name: "STET_MEMORY", value: limit })
  }

  options = exec.Start {
    output: :pipe,
    error: :inherit,
    settings: variables,
    overrides: exec.any_environment(),
  }

  :started(server) = exec.start(program, options) else panic("the server didn't start")
  if Exec.stream(server, :output)?.next() is none { panic("the server didn't start") }
  server
}

pub fn stop(edit server: exec.Child) {
  if exec.stop(server, :term, 30s) is not :exited(0) { panic("the server didn't stop cleanly") }
}

pub fn client(token: Str) -> web.Client {
  url = settings.url("URL") else panic("URL isn't set")
  web.Client { site: web.site(url), auth: web.bearer_from_secret(copy token, url), timeout: 10m }
}

pub fn set_limits(admin: web.Client, limits: Str) {
  _ = admin.request("/limits", web.Request { method: "PATCH", body: :json(limits) })
}

pub fn issue(admin: web.Client) -> Issued {
  admin.post_json<Issued>("/tokens", `{"member":"someone"}`)
}

pub fn join(admin: web.Client) -> web.Client { client(issue(admin).token) }

// Freezes the token by hand, and returns its incident's id.
pub fn freeze(admin: web.Client, issued: Issued) -> Text {
  admin.post_json<Incident>("/incidents", json.object().put("token_id", issued.id).finish()).id
}

// Issues a token, and freezes it at once.
pub fn join_frozen(admin: web.Client) -> web.Client {
  issued = issue(admin)
  _ = freeze(admin, issued)
  client(issued.token)
}

pub fn newest_incident(admin: web.Client) -> Text {
  admin.get_json<Page<Incident>>("/incidents").items[0].id
}

pub fn upload(member: web.Client, path: Str, contents: [u8], headers: [(Str, Str)] = []) -> u16? {
  body: web.Body = :bytes("application/octet-stream", contents)
  member.send("/files/{path}", web.Request { method: "PUT", headers, body }).status()
}

pub fn rename(member: web.Client, from: Str, to: Str) {
  _ = member.post("/renames", :json(json.object().put("from", from).put("to", to).finish()))
}

pub fn all_files(admin: web.Client) -> List<Listing> {
  var page = admin.get_json<Page<Listing>>("/files?limit=1000"), files = copy page.items
  while page.next is some(cursor) {
    page = admin.get_json<Page<Listing>>("/files?limit=1000&cursor={cursor}")
    files.extend(page.items)
  }

  files
}

pub fn reversal_url(incident: Str) -> Url {
  "/incidents/{incident}/reversal?from=2020-01-01T00:00:00Z"
}

pub fn reverse(admin: web.Client, method: Str, incident: Str) -> Report {
  began = Clock.monotonic()
  request = web.Request { method, max_body: 4 << 30 }
  reply = admin.request(reversal_url(incident), request)
  Console.print("{method} took {Clock.monotonic() - began} for {reply.body.size} bytes")
  reply.parse_json<Report>()
}
