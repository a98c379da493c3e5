// The shared files, which every member may read and change.
import error
import json { Json }
import server/attachments
import server/http { Request, Response, SignedIn }
import server/verbs { Verbs }
import ./distribution
import ./history
import ./pages { Page }
import ./paths { FilePath }
import ./state { Listing, Version, database }

// An upload is held in memory until it's stored.
const max_file_bytes = 128 << 20

pub fn add_routes(edit router: http.Router<Text>) {
  router.read("GET /files", list)
  router.stream("GET /files/*", download)
  router.write("DELETE /files/*", delete)
  router.write("POST /renames", rename)
  router.with(http.Options { max_body: max_file_bytes, time_limit: 1h, cpu: 5s }, group => {
    group.write("PUT /files/*", upload)
  })
}

data Folder is http.Query { prefix: Text = "", cursor: Text = "", limit: pages.Limit = 100 }

fn list(_: SignedIn<Text>, request: Request, wanted: Folder) -> Page<Listing> {
  database.read(request, state => {
    rows = state.files.all_by(it => it.path).with_prefix(wanted.prefix)
    page = rows.page(wanted.cursor, wanted.limit, (_, file) => file.version.map(it => it.listing()))
    Page { items: page.items, next: page.next }
  })
}

fn download(_: SignedIn<Text>, edit out: http.Stream, path: http.Rest, request: Request) {
  (_, version) = database.read(request, state => error.found(state.file_at(path.text)))
  send(request, version, edit out)
}

pub fn send(request: Request, version: Version, edit out: http.Stream) {
  (whole, name) = version.path.cut_last('/')
  folder = database.upload_folder()
  media_type = "application/octet-stream"
  attachments.send(request, folder, version.contents, media_type, name else whole, edit out)
}

fn upload(caller: SignedIn<Text>, request: Request, rest: http.Rest, body: http.Body) -> Response {
  // What's watched is the distribution of the bytes that were sent.
  claim before history.change_file(_, _, _, saved) {
    saved is some(it) and it.distribution.describes(body.bytes)
  }

  path =
    FilePath.of(rest.text) else fail error.bad_request("That isn't a valid path.", code: "bad_path")

  // This saves storing an upload that would be refused. It's the check in the change that counts.
  history.check_writer(database.state(), caller.id)
  measured = request.compute(() => distribution.of(body.bytes))
  prove measured.describes(body.bytes)
  folder = database.upload_folder()
  attachments.create_many(
    caller,
    caller.id,
    folder,
    [body.bytes],
    database,
    (state, tx, stored) => {
      history.check_writer(state, tx.user_id)
      version = Version { path, contents: stored[0], distribution: measured }
      existing = state.file_at(path)
      file_id = if existing is some((id, _)) { id } else { tx.new_id() }
      history.change_file(edit state, edit tx, file_id, version)
      http.json_of(if existing is none { 201 } else { 200 }, version.listing())
    },
  )
}

data Rename is Json { from: FilePath, to: FilePath }

// A rename never replaces a file, so each change is to just one.
fn rename(caller: SignedIn<Text>, request: Request, wanted: Rename) -> Response {
  database.write(request, caller, (state, tx) => {
    history.check_writer(state, tx.user_id)
    (id, version) = error.found(state.file_at(wanted.from))
    if state.file_at(wanted.to) is not none {
      fail error.conflict("A file already has that path.", code: "path_taken")
    }

    moved = Version { ..version, path: wanted.to }
    history.change_file(edit state, edit tx, id, moved)
    http.json_of(200, moved.listing())
  })
}

fn delete(caller: SignedIn<Text>, request: Request, path: http.Rest) -> Response {
  database.write(request, caller, (state, tx) => {
    history.check_writer(state, tx.user_id)
    (id, _) = error.found(state.file_at(path.text))
    history.change_file(edit state, edit tx, id, none)
    http.empty(204)
  })
}
