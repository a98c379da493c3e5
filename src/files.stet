// The shared files, which every member may read and change. Uploads are in uploads.stet.
//
// Each handler checks its request and passes it to a function that privacy.stet covers, so put any
// logic that reads the state there.
import error
import json { Json }
import server/http { Request, Response, SignedIn }
import server/saved_state { Tx }
import server/verbs { Verbs }
import ./conditions { Conditions }
import ./downloads
import ./history
import ./pages { Page }
import ./paths { FilePath }
import ./state { Listing, State, Version, database }
import ./writes

pub fn add_routes(edit router: http.Router<Text>) {
  router.read("GET /files", list)
  router.stream("GET /files/*", download)
  router.write("DELETE /files/*", delete)
  router.write("POST /renames", rename)
}

pub data ListingQuery is http.Query {
  prefix: Text = "",
  cursor: Text = "",
  limit: pages.PageSize = 100,
}

fn list(_: SignedIn<Text>, request: Request, query: ListingQuery) -> Page<Listing> {
  database.read(request, state => page_of(state, query))
}

pub fn page_of(state: State, query: ListingQuery) -> Page<Listing> {
  rows = state.files.all_by(it => it.path).with_prefix(query.prefix)
  page = rows.page(query.cursor, query.limit, (_, file) => file.version.map(it => it.listing()))
  Page { items: page.items, next: page.next }
}

fn download(_: SignedIn<Text>, edit out: http.Stream, path: http.Rest, request: Request) {
  downloads.send(request, database.read(request, state => version_at(state, path.text)), edit out)
}

pub fn version_at(state: State, path: Str) -> Version { error.found(state.file_at(path)).1 }

pub data Rename is Json { from: FilePath, to: FilePath }

fn rename(caller: SignedIn<Text>, request: Request, wanted: Rename) -> Response {
  writes.save(request, caller, (state, tx) => save_rename(edit state, edit tx, wanted))
}

// A rename never replaces a file, so each change is to just one.
pub fn save_rename(edit state: State, edit tx: Tx, wanted: Rename) -> Response {
  // The file keeps its contents and their measurement, so renaming can't hide a later scrambling.
  claim before history.change_file(before, _, file_id, saved) {
    before.files.row(file_id)?.version is some(was)
      and was.path == wanted.from
      and saved == Version { ..was, path: wanted.to }
  }

  history.check_writer(state, tx.user_id)
  (id, version) = error.found(state.file_at(wanted.from))
  if state.file_at(wanted.to) is not none {
    fail error.conflict("A file already has that path.", code: "path_taken")
  }

  moved = Version { ..version, path: wanted.to }
  history.change_file(edit state, edit tx, id, moved)
  http.json_of(200, moved.listing())
}

fn delete(caller: SignedIn<Text>, request: Request, path: http.Rest) -> Response {
  required = conditions.of(request)
  writes.save(request, caller, (state, tx) => {
    save_deletion(edit state, edit tx, path.text, required)
  })
}

pub fn save_deletion(edit state: State, edit tx: Tx, path: Str, required: Conditions) -> Response {
  // Nobody's work is deleted unless it meets the conditions at that moment.
  claim before history.change_file(before, _, changed_id, _) {
    required.hold_for(before.files.row(changed_id)?.version)
  }

  history.check_writer(state, tx.user_id)
  (id, version) = error.found(state.file_at(path))
  required.check(version)
  history.change_file(edit state, edit tx, id, none)
  http.empty(204)
}
