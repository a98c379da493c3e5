// The shared files, which every member may read and change.
//
// Each handler checks its request and passes it to a function that privacy.stet covers, so put any
// logic that reads the state there.
import error
import json { Json }
import server/http { Request, Response, SignedIn }
import server/saved_state { Tx }
import server/verbs { Verbs }
import ./conditions { Conditions }
import ./distribution { Distribution }
import ./downloads
import ./history
import ./memory
import ./pages { Page }
import ./paths { FilePath }
import ./state { Listing, State, Version, database }
import ./uploads

// An upload is held in memory until it's stored.
const max_file_bytes = 128 << 20

// A body that's sent in chunks briefly takes twice its size, and the request needs a little more.
const upload_memory = 3 * max_file_bytes

pub fn add_routes(edit router: http.Router<Text>) {
  router.read("GET /files", list)
  router.stream("GET /files/*", download)
  router.write("DELETE /files/*", delete)
  router.write("POST /renames", rename)
  router.with(
    http.Options {
      max_body: max_file_bytes,
      time_limit: uploads.time_limit,
      cpu: 5s,
      memory: upload_memory,
    },
    group => { group.write("PUT /files/*", upload) },
  )
}

pub data ListingQuery is http.Query {
  prefix: Text = "",
  cursor: Text = "",
  limit: pages.PageSize = 100,
}

fn list(_: SignedIn<Text>, request: Request, query: ListingQuery) -> Page<Listing> {
  database.read(request, state => page_of(state, query))
}

pub fn page_of(state: State, query: ListingQuery) -> Page<Listing> {
  rows = state.files.all_by(it => it.path).with_prefix(query.prefix)
  page = rows.page(query.cursor, query.limit, (_, file) => file.version.map(it => it.listing()))
  Page { items: page.items, next: page.next }
}

fn download(_: SignedIn<Text>, edit out: http.Stream, path: http.Rest, request: Request) {
  downloads.send(request, database.read(request, state => version_at(state, path.text)), edit out)
}

pub fn version_at(state: State, path: Str) -> Version { error.found(state.file_at(path)).1 }

fn upload(caller: SignedIn<Text>, request: Request, rest: http.Rest, body: http.Body) -> Response {
  // What's watched is the distribution of the bytes that were sent.
  claim before history.change_file(_, _, _, saved) {
    saved is some(it) and it.distribution.describes(body.bytes)
  }

  path =
    FilePath.of(rest.text) else fail error.bad_request("That isn't a valid path.", code: "bad_path")
  if request.header("content-range") is not none {
    fail error.bad_request("Send the whole file, with no Content-Range.", code: "partial_upload")
  }

  uploads.once(request, caller, () => {
    // This saves storing an upload that would be refused. It's the check in the change that counts.
    history.check_writer(database.state(), caller.id)
    memory.check_room(database.state(), Clock.now(), memory.measure_room())
    measured = request.compute(() => distribution.of(body.bytes))
    prove measured.describes(body.bytes)
    store_upload(request, caller, path, body.bytes, measured)
  })
}

fn store_upload(
  request: Request,
  caller: SignedIn<Text>,
  path: FilePath,
  bytes: [u8],
  measured: Distribution,
) -> Response {
  claim before history.change_file(_, _, _, saved) {
    saved is some(it) and identical(it.distribution, measured)
  }

  required = conditions.of(request)
  uploads.write(request, caller, bytes, (state, tx, contents) => {
    save_upload(edit state, edit tx, Version { path, contents, distribution: measured }, required)
  })
}

pub fn save_upload(
  edit state: State,
  edit tx: Tx,
  version: Version,
  required: Conditions,
) -> Response {
  // It saves this very version.
  claim before history.change_file(_, _, _, saved) { saved == version }

  // Nobody's work is replaced unless it meets the conditions at that moment.
  claim before history.change_file(before, _, changed_id, _) {
    required.hold_for(before.files.row(changed_id)?.version)
  }

  history.check_writer(state, tx.user_id)
  existing = state.file_at(version.path)
  required.check(existing.map(it => it.1))
  file_id = if existing is some((id, _)) { id } else { tx.new_id() }
  if existing is none and state.files.has(file_id) { panic("a new id is no file's") }
  history.change_file(edit state, edit tx, file_id, version)
  http.json_of(if existing is none { 201 } else { 200 }, version.listing())
    .header("etag", version.etag())
}

pub data Rename is Json { from: FilePath, to: FilePath }

fn rename(caller: SignedIn<Text>, request: Request, wanted: Rename) -> Response {
  memory.write(request, caller, (state, tx) => save_rename(edit state, edit tx, wanted))
}

// A rename never replaces a file, so each change is to just one.
pub fn save_rename(edit state: State, edit tx: Tx, wanted: Rename) -> Response {
  // The file keeps its contents and their measurement, so renaming can't hide a later scrambling.
  claim before history.change_file(before, _, file_id, saved) {
    before.files.row(file_id)?.version is some(was)
      and was.path == wanted.from
      and saved == Version { ..was, path: wanted.to }
  }

  history.check_writer(state, tx.user_id)
  (id, version) = error.found(state.file_at(wanted.from))
  if state.file_at(wanted.to) is not none {
    fail error.conflict("A file already has that path.", code: "path_taken")
  }

  moved = Version { ..version, path: wanted.to }
  history.change_file(edit state, edit tx, id, moved)
  http.json_of(200, moved.listing())
}

fn delete(caller: SignedIn<Text>, request: Request, path: http.Rest) -> Response {
  required = conditions.of(request)
  memory.write(request, caller, (state, tx) => {
    save_deletion(edit state, edit tx, path.text, required)
  })
}

pub fn save_deletion(edit state: State, edit tx: Tx, path: Str, required: Conditions) -> Response {
  // Nobody's work is deleted unless it meets the conditions at that moment.
  claim before history.change_file(before, _, changed_id, _) {
    required.hold_for(before.files.row(changed_id)?.version)
  }

  history.check_writer(state, tx.user_id)
  (id, version) = error.found(state.file_at(path))
  required.check(version)
  history.change_file(edit state, edit tx, id, none)
  http.empty(204)
}
