// Watches each token for bursts of changes, and freezes one that crosses a limit.
import server/http { Request, Response, Staff }
import server/saved_state { Tx }
import server/verbs { Verbs }
import ./incidents
import ./state { Change, Harm, Limit, Limits, State, Version, database }

// Any edit can move the distribution of a smaller file, such as a counter, a long way.
const min_scrambled_bytes = 64

pub fn add_routes(edit router: http.Router<Text>) {
  router.read("GET /limits", show_limits)
  router.write("PATCH /limits", set_limits)
}

fn show_limits(_: Staff<Text>) -> Limits { database.state().limits }

fn set_limits(admin: Staff<Text>, request: Request, patch: http.Patch<Limits>) -> Response {
  database.write(request, admin, (state, _) => {
    // allow(mass-assignment): the administrator may set every limit.
    state.limits = patch.applied_to(state.limits)
    http.json_of(200, state.limits)
  })
}

// What kind of destruction it is, if any, to replace one version of a file by another.
pub fn harm_of(displaced: Version?, replacement: Version?, limits: Limits) -> Harm? {
  claim (result == :deleted) == (displaced is not none and replacement is none)
  claim (result == :emptied)
    == (displaced is some(full)
      and full.contents.blob.size > 0
      and replacement?.contents.blob.size == 0)
  claim (result == :scrambled)
    == (displaced is some(earlier)
      and replacement is some(later)
      and earlier.contents.blob.size >= 64
      and later.contents.blob.size > 0
      and earlier.distribution.differs_by(later.distribution, limits.scramble_percent))

  was = try displaced
  now = replacement else return :deleted
  if now.size() == 0 {
    return if was.size() > 0 { :emptied } else { none }
  }

  if was.size() < min_scrambled_bytes { return none }
  if was.distribution.differs_by(now.distribution, limits.scramble_percent) {
    :scrambled
  } else {
    none
  }
}

// Call this once the change is in the history, so that it's counted too.
pub fn freeze_if_over_limit(edit state: State, edit tx: Tx, change: Change) {
  limit = Limit.all.first_where(it => state.crosses(change, it)) else return
  began_at = state.burst(change, limit).limit(1).values()[0].at
  _ = incidents.freeze(edit state, edit tx, change.token_id, :over_limit(limit, began_at))
}
