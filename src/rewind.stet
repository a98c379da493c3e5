// How far a reversal can take one file back, leaving aside whether its earlier path is free.
//
// The changes in effect on a file form a chain, from its `head` back through each one's `previous`.
// A reversal can only take changes off the top of that chain, so it never reaches under another
// token's.
import ./state { ChangeId, State }

// The changes to reverse: one token's, from `from` through `to`, or from then on.
pub data Scope { token_id: Text, from: Moment, to: Moment? }

pub fn Scope.covers(self, token_id: Str, at: Moment) -> Bool {
  token_id == @token_id and @from <= at and (@to is none or (@to is some(to) and at <= to))
}

// Returns the ids of the changes that can be undone, newest first. A change that has expired ends
// the chain, as another token's does.
pub fn undoable_changes(state: State, scope: Scope, head: ChangeId?) -> List<ChangeId> {
  var ids = List<ChangeId>(), next = head
  while next is some(id)
      and state.changes.get(id) is some(change)
      and scope.covers(change.token_id, change.at) {
    ids.push(id)
    next = change.previous
  }

  ids
}
