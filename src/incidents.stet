// Incidents. A token is frozen while it has an open one, unless the administrator has thawed it.
import error
import json { Json }
import server/http { Request, Response, Staff }
import server/saved_state { Tx }
import server/verbs { Verbs }
import ./pages { Page, PageQuery }
import ./state { Cause, Incident, State, Token, database }

pub fn add_routes(edit router: http.Router<Text>) {
  router.read("GET /incidents", list)
  router.read("GET /incidents/:id", show)
  router.write("POST /incidents", freeze_by_hand)
  router.write("POST /incidents/:id/thaw", thaw)
  router.write("POST /incidents/:id/close", close)
}

// Freezes a token under its open incident, or else a new one for this cause. Returns its id.
pub fn freeze(edit state: State, edit tx: Tx, token_id: Str, cause: Cause) -> Text {
  var token = error.found(state.tokens.get(token_id))
  if token.is_frozen() {
    fail error.conflict("That token is already frozen.", code: "already_frozen")
  }

  id = copy token.open_incident() else tx.new_id()
  if not token.has_open_incident() {
    state.incidents.insert(id, Incident { token_id, cause, opened_at: tx.now })
  }

  token.freeze(id)
  state.tokens.put(token_id, token)
  tx.log_after_commit("incident {id} froze token {token_id}: {cause}")
  id
}

pub fn find_open(state: State, id: Str) -> Incident {
  incident = error.found(state.incidents.get(id))
  if not incident.is_open() {
    fail error.conflict("That incident is closed.", code: "incident_closed")
  }

  if state.token_of(incident).open_incident() != id { panic("an open incident is its token's") }
  incident
}

data IncidentView {
  id: Text,
  token_id: Text,
  member: Text,
  cause: Text,
  burst_began_at: Moment?,
  opened_at: Moment,
  closed_at: Moment?,
  is_frozen: Bool,
}

IncidentView is Json { writes_null = true }

fn view(state: State, id: Str) -> IncidentView {
  incident = error.found(state.incidents.get(id))
  (cause, burst_began_at) = match incident.cause {
    :by_hand => ("by_hand", none)
    :over_limit(limit, began_at) => (limit.name, some(began_at))
  }

  token = state.token_of(incident)
  IncidentView {
    id,
    token_id: incident.token_id,
    member: token.member,
    cause,
    burst_began_at,
    opened_at: incident.opened_at,
    closed_at: incident.closed_at,
    is_frozen: incident.is_open() and token.is_frozen(),
  }
}

fn list(_: Staff<Text>, request: Request, query: PageQuery) -> Page<IncidentView> {
  database.read(request, state => {
    rows = state.incidents.all().reversed()
    page = rows.page(query.cursor, query.limit, (id, _) => view(state, id))
    Page { items: page.items, next: page.next }
  })
}

fn show(_: Staff<Text>, request: Request, id: Str) -> IncidentView {
  database.read(request, state => view(state, id))
}

data NewIncident is Json { token_id: Text }

fn freeze_by_hand(admin: Staff<Text>, request: Request, new: NewIncident) -> Response {
  database.write(request, admin, (state, tx) => {
    tx.allow_when_full()
    was_open = error.found(state.tokens.get(new.token_id)).has_open_incident()
    id = freeze(edit state, edit tx, new.token_id, :by_hand)
    http.json_of(if was_open { 200 } else { 201 }, view(state, id))
  })
}

fn thaw(admin: Staff<Text>, request: Request, id: Str) -> Response {
  database.write(request, admin, (state, tx) => {
    tx.allow_when_full()
    save_thaw(edit state, edit tx, id)
    http.json_of(200, view(state, id))
  })
}

// Lets an open incident's token write again, and starts its counts again, unless it's thawed.
pub fn save_thaw(edit state: State, edit tx: Tx, id: Text) {
  spec token_id = (old state).incidents.row(id)?.token_id

  claim succeeds == ((old state).incidents.row(id)?.is_open() == true)

  // It changes only a frozen token, which keeps its incident, and stays revoked if it was.
  claim if succeeds {
    every it: Text {
      if (old state).tokens.row(it) is some(was) {
        state.tokens.row(it)
          == if it == token_id and was.is_frozen() {
            Token { ..was, standing: :thawed(id), round: was.round + 1 }
          } else {
            was
          }
      }
    }
  }

  incident = find_open(state, id)
  var token = state.token_of(incident)
  if not token.is_frozen() { return }
  token.thaw()
  state.tokens.put(incident.token_id, token)
  tx.log_after_commit("incident {id} thawed token {incident.token_id}")
}

fn close(admin: Staff<Text>, request: Request, id: Str) -> Response {
  database.write(request, admin, (state, tx) => {
    tx.allow_when_full()
    save_close(edit state, tx, id)
    http.json_of(200, view(state, id))
  })
}

// Closes an open incident, which lets its token write and starts its counts again.
pub fn save_close(edit state: State, tx: Tx, id: Str) {
  incident = find_open(state, id)
  var token = state.token_of(incident)
  token.close_incident()
  state.tokens.put(incident.token_id, token)
  state.incidents.put(id, Incident { ..incident, closed_at: tx.now })
}
