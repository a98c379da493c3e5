// How far a reversal can take one file back, leaving aside whether its earlier path is free.
//
// The changes in effect on a file form a chain, from its `head` back through each one's `previous`.
// A reversal can only take changes off the top of that chain, so it never reaches under another
// token's.
import ./state { ChangeId, State }

// The changes to reverse: one token's, from `from` through `to`, or from then on.
pub data Scope { token_id: Text, from: Moment, to: Moment? }

pub fn Scope.covers(self, token_id: Str, at: Moment) -> Bool {
  token_id == @token_id and @from <= at and (@to is none or (@to is some(to) and at <= to))
}

// Whether this change is still in the history, and was made by the scope's token in its period.
pub spec fn is_in_scope(state: State, scope: Scope, id: ChangeId) -> Bool {
  change = state.changes.row(id) else return false
  change.token_id == scope.token_id
    and change.at >= scope.from
    and not (scope.to is some(end) and change.at > end)
}

// The change at the top of the chain once these have been taken off it.
spec fn next_after(state: State, head: ChangeId?, taken: [ChangeId]) -> ChangeId? {
  last = taken.last() else return head
  state.changes.row(last)?.previous
}

// Returns the ids of the changes that can be undone, newest first. A change that has expired ends
// the chain, as another token's does.
pub fn undoable_changes(state: State, scope: Scope, head: ChangeId?) -> List<ChangeId> {
  // They're the top of the chain with none skipped, and nobody else's is among them.
  claim every at, id in result {
    next_after(state, head, result[..at]) == id and is_in_scope(state, scope, id)
  }

  // It stops only at a change that mustn't be undone.
  claim if next_after(state, head, result) is some(id) { not is_in_scope(state, scope, id) }

  var ids = List<ChangeId>(), next = head
  while next is some(id)
      and state.changes.get(id) is some(change)
      and scope.covers(change.token_id, change.at) {
    invariant next == next_after(state, head, ids)

    ids.push(id)
    next = change.previous
  }

  ids
}
