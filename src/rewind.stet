// How far a reversal can take one file back, leaving aside whether its earlier path is free.
//
// The changes in effect on a file form a chain, from its `head` back through each one's `previous`.
// A reversal can only take changes off the top of that chain, so it never reaches under another
// token's.
import ./period { Period }
import ./state { ChangeId, State }

// The changes to reverse: one token's, in one period.
pub data Scope { token_id: Text, period: Period }

pub fn Scope.covers(self, token_id: Str, at: Moment) -> Bool {
  token_id == @token_id and @period.includes(at)
}

// Whether this change is still in the history, and was made by the scope's token in its period.
pub spec fn is_in_scope(state: State, scope: Scope, id: ChangeId) -> Bool {
  change = state.changes.row(id) else return false
  change.token_id == scope.token_id
    and change.at >= scope.period.from
    and not (scope.period.to is some(end) and change.at > end)
}

// Whether the chain leads from `top` down to `first`, and both of them and every change between
// them are in scope.
pub spec fn is_clear(state: State, scope: Scope, top: ChangeId, first: ChangeId) -> Bool {
  claim if result { first <= top and is_in_scope(state, scope, first) }
  decreases top - first

  if not is_in_scope(state, scope, top) { return false }
  if top == first { return true }
  below = state.changes.row(top)?.previous else return false
  first <= below < top and is_clear(state, scope, below, first)
}

proof fn clear_goes_on(state: State, scope: Scope, top: ChangeId, last: ChangeId, next: ChangeId) {
  require is_clear(state, scope, top, last) and is_in_scope(state, scope, next)
  require state.changes.row(last)?.previous == next and next < last
  claim is_clear(state, scope, top, next)
  decreases top - last

  if top != last and state.changes.row(top)?.previous is some(below) {
    clear_goes_on(state, scope, below, last, next)
  }
}

// The change at the top of the chain once these have been taken off it.
spec fn next_after(state: State, head: ChangeId?, taken: [ChangeId]) -> ChangeId? {
  last = taken.last() else return head
  state.changes.row(last)?.previous
}

// Returns the ids of the changes that can be undone, newest first. A change that has expired ends
// the chain, as another token's does.
pub fn undoable_changes(state: State, scope: Scope, head: ChangeId?) -> List<ChangeId> {
  // They're the top of the chain with none skipped, and nobody else's is among them.
  claim every at, id in result {
    next_after(state, head, result[..at]) == id and is_in_scope(state, scope, id)
  }

  claim if result.last() is some(first) { head is some(top) and is_clear(state, scope, top, first) }

  // It stops only at a change that mustn't be undone.
  claim if next_after(state, head, result) is some(id) { not is_in_scope(state, scope, id) }

  var ids = List<ChangeId>(), next = head
  while next is some(id)
      and state.changes.get(id) is some(change)
      and scope.covers(change.token_id, change.at) {
    invariant next == next_after(state, head, ids)

    if ids.last() is some(last) {
      if id >= last { panic("a chain only leads to older changes") }
      proof clear_goes_on(state, scope, head else 0, last, id)
    }

    ids.push(id)
    next = change.previous
  }

  ids
}
