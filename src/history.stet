// The history of each token's changes, which holds the contents that they displaced.
import error
import json { Json }
import server/http { Request, Staff }
import server/saved_state { Tx }
import server/verbs { Verbs }
import ./downloads
import ./pages { Page, PageQuery }
import ./paths { FilePath }
import ./period { Period }
import ./state { Change, ChangeId, File, Harm, Listing, State, Version, database }
import ./watch

// This bounds what one reversal has to go through. A token can fill members' share of memory with
// far fewer, and it's memory.stet that refuses its writes then.
const max_kept_changes = 250_000

pub fn add_routes(edit router: http.Router<Text>) {
  router.read("GET /tokens/:id/changes", list)
  router.stream("GET /changes/:id/displaced", download_displaced)
}

// Fails unless this token may change files now.
pub fn check_writer(state: State, token_id: Str, quota: Int = max_kept_changes) {
  token = state.tokens.get(token_id)
    else fail error.new(403, "Only a member's token can change files.", code: "not_a_member")
  if token.is_frozen() {
    fail error.new(423, "This token is frozen. Ask the administrator.", code: "token_frozen")
  }

  if state.changes.count_by(it => it.token, token_id) >= quota {
    fail error.new(403, "This token has too many changes on record.", code: "over_quota")
  }
}

// Gives a file a new version, or deletes it if that's none, and keeps the one that it had. Every
// change by a member goes through here.
pub fn change_file(edit state: State, edit tx: Tx, file_id: Str, version: Version?) {
  // So no refusal can depend on what's in the history.
  claim if (old state).tokens.row(old tx.user_id)?.is_frozen() == false { never fails }

  file = state.files.get(file_id)
  displaced = file?.version
  token = state.tokens.get(tx.user_id) else panic("check_writer has found the token")
  change = Change {
    token_id: tx.user_id,
    file_id,
    at: tx.now,
    displaced,
    result: version.map(it => it.listing()),
    previous: file?.head,
    undoes_from: none,
    harm: watch.harm_of(displaced, version, state.limits),
    round: token.round,
  }

  id = state.record(change)
  state.files.put(file_id, File { version, latest: id, head: id })
  watch.freeze_if_over_limit(edit state, edit tx, change)
}

// Whether this change's file has been saved again, as it was before that change.
pub spec fn is_taken_back(before: State, after: State, first_id: ChangeId) -> Bool {
  first = before.changes.row(first_id) else return true
  after.files.row(first.file_id) is some(file)
    and file.latest > before.last_change_id
    and file.version == first.displaced
    and file.head == first.previous
}

// Whether this is the record of undoing one of these changes, in that change's history.
pub spec fn is_undoing(
  before: State,
  added: Change,
  period: Period,
  first_ids: [ChangeId],
) -> Bool {
  added.period == period
    and added.undoes_from is some(undone)
    and first_ids.has(undone)
    and if before.changes.row(undone) is some(first) {
      first.token_id == added.token_id and first.file_id == added.file_id
    }
}

// Takes the file of each of these changes back to what that change displaced, and keeps the version
// that it had.
pub fn undo(edit state: State, tx: Tx, period: Period, first_ids: [ChangeId]) {
  claim every first_id in first_ids { is_taken_back(old state, state, first_id) }
  claim every id: ChangeId {
    if state.changes.row(id) is some(added) and (old state).changes.row(id) is none {
      is_undoing(old state, added, period, first_ids)
    }
  }

  // No other file is touched.
  claim if every first_id in first_ids { (old state).changes.row(first_id) is not none } {
    every id: Text {
      state.files.row(id) == (old state).files.row(id)
        or any first_id in first_ids { (old state).changes.row(first_id)?.file_id == id }
    }
  }

  last_before = state.last_change_id
  for first_id in first_ids {
    invariant every id: ChangeId {
      if (old state).changes.row(id) is some(kept) { state.changes.row(id) == kept }
    }

    invariant every id: Text {
      state.files.row(id) == (old state).files.row(id)
        or (state.files.row(id) is some(edited) and edited.latest > last_before)
    }

    first = state.change(first_id)
    file = state.files.get(first.file_id) else panic("the plan has found the file")
    if file.latest > last_before { panic("a plan has each file once") }
    id = state.record(Change {
      token_id: first.token_id,
      file_id: first.file_id,
      at: tx.now,
      displaced: file.version,
      result: first.displaced.map(it => it.listing()),
      previous: file.head,
      undoes_from: first_id,
      harm: none,
      round: first.round,
      period,
      copy_of: none,
    })

    state.files.put(first.file_id, File {
      version: first.displaced,
      latest: id,
      head: first.previous,
    })
  }
}

// Makes a new file at this path of what that change displaced. The two share their contents.
pub fn add_copy(
  edit state: State,
  edit tx: Tx,
  period: Period,
  source_id: ChangeId,
  path: FilePath,
) {
  source = state.change(source_id)
  lost = source.displaced else panic("a change that lost a version displaced one")
  version = Version { ..lost, path }
  file_id = tx.new_id()
  if state.files.has(file_id) { panic("a new id is no file's") }
  id = state.record(Change {
    token_id: source.token_id,
    file_id,
    at: tx.now,
    displaced: none,
    result: version.listing(),
    previous: none,
    undoes_from: none,
    harm: none,
    round: source.round,
    period,
    copy_of: source_id,
  })

  state.files.put(file_id, File { version, latest: id, head: none })
}

type Action = create | overwrite | rename | delete | reversal

fn action_of(change: Change) -> Action {
  if change.is_reversal() { return :reversal }
  displaced = change.displaced else return :create
  after = change.result else return :delete
  if displaced.path == after.path { :overwrite } else { :rename }
}

data ChangeView {
  id: ChangeId,
  at: Moment,
  action: Action,
  harm: Harm?,
  before: Listing?,
  after: Listing?,
}

ChangeView is Json { writes_null = true }

fn view(id: ChangeId, change: Change) -> ChangeView {
  ChangeView {
    id,
    at: change.at,
    action: action_of(change),
    harm: change.harm,
    before: change.displaced.map(it => it.listing()),
    after: change.result,
  }
}

fn list(_: Staff<Text>, request: Request, id: Str, query: PageQuery) -> Page<ChangeView> {
  database.read(request, state => {
    _ = error.found(state.tokens.get(id))
    rows = state.changes.all_with_key(it => it.token, id).reversed()
    page = rows.page(query.cursor, query.limit, (change_id, change) => view(change_id, change))
    Page { items: page.items, next: page.next }
  })
}

fn download_displaced(_: Staff<Text>, edit out: http.Stream, id: ChangeId, request: Request) {
  version = database.read(request, state => error.found(state.changes.get(id)?.displaced))
  downloads.send(request, version, edit out)
}
