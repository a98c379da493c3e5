// The shared files, which every member may read and change.
import error
import json { Json }
import server/attachments
import server/http { Request, Response, SignedIn }
import server/verbs { Verbs }
import ./pages { Page }
import ./paths { FilePath }
import ./state { State, Version, database }

// An upload is held in memory until it's stored.
const max_file_bytes = 128 << 20

pub fn add_routes(edit router: http.Router<Text>) {
  router.read("GET /files", list)
  router.stream("GET /files/*", download)
  router.write("DELETE /files/*", delete)
  router.write("POST /renames", rename)
  router.with(http.Options { max_body: max_file_bytes, time_limit: 1h, cpu: 5s }, group => {
    group.write("PUT /files/*", upload)
  })
}

data Listing is Json { path: Text, size: Int, sha256: Text }

fn listing(version: Version) -> Listing {
  Listing { path: version.path, size: version.contents.blob.size, sha256: version.contents.sha256 }
}

data Folder is http.Query { prefix: Text = "", cursor: Text = "", limit: pages.Limit = 100 }

fn list(_: SignedIn<Text>, request: Request, wanted: Folder) -> Page<Listing> {
  database.read(request, state => {
    rows = state.files.all_by(it => it.path).with_prefix(wanted.prefix)
    page = rows.page(wanted.cursor, wanted.limit, (_, version) => listing(version))
    Page { items: page.items, next: page.next }
  })
}

fn download(_: SignedIn<Text>, edit out: http.Stream, path: http.Rest, request: Request) {
  (_, version) = database.read(request, state => error.found(state.file_at(path.text)))
  send(request, version, edit out)
}

fn send(request: Request, version: Version, edit out: http.Stream) {
  (whole, name) = version.path.cut_last('/')
  folder = database.upload_folder()
  media_type = "application/octet-stream"
  attachments.send(request, folder, version.contents, media_type, name else whole, edit out)
}

fn upload(caller: SignedIn<Text>, rest: http.Rest, body: http.Body) -> Response {
  path =
    FilePath.of(rest.text) else fail error.bad_request("That isn't a valid path.", code: "bad_path")
  folder = database.upload_folder()
  attachments.create_many(
    caller,
    caller.id,
    folder,
    [body.bytes],
    database,
    (state, tx, stored) => {
      version = Version { path, contents: stored[0] }
      existing = state.file_at(path)
      state.files.put(if existing is some((id, _)) { id } else { tx.new_id() }, version)
      http.json_of(if existing is none { 201 } else { 200 }, listing(version))
    },
  )
}

data Rename is Json { from: FilePath, to: FilePath }

// A rename never replaces a file, so each change is to just one.
fn rename(caller: SignedIn<Text>, request: Request, wanted: Rename) -> Response {
  database.write(request, caller, (state, _) => {
    (id, version) = error.found(state.file_at(wanted.from))
    if state.file_at(wanted.to) is not none {
      fail error.conflict("A file already has that path.", code: "path_taken")
    }

    moved = Version { ..version, path: wanted.to }
    state.files.put(id, moved)
    http.json_of(200, listing(moved))
  })
}

fn delete(caller: SignedIn<Text>, request: Request, path: http.Rest) -> Response {
  database.write(request, caller, (state, _) => {
    (id, _) = error.found(state.file_at(path.text))
    state.files.remove(id)
    http.empty(204)
  })
}
