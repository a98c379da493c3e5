// Proves that what a member is told doesn't depend on displaced contents. Nothing calls this code.
import error
import server/http { Response }
import server/saved_state { Tx }
import ./conditions { Conditions }
import ./files { ListingQuery, Rename }
import ./pages { Page }
import ./state { ChangeId, Listing, State, Version }
import ./uploads

// Every route that a member may call. main.stet claims that there are no others.
pub type Call =
  | list(ListingQuery)
  | download(Text)
  | upload(Version, Conditions)
  | rename(Rename)
  | delete(Text, Conditions)

type Outcome = listed(Page<Listing>) | sent(Version) | replied(Response) | refused(error.Error)

fn answer(edit state: State, edit tx: Tx, call: Call) -> Outcome {
  match call {
    :list(query) => :listed(files.page_of(state, query))
    :download(path) => :sent(files.version_at(state, path))
    :upload(version, required) =>
      :replied(uploads.save_upload(edit state, edit tx, version, required))
    :rename(wanted) => :replied(files.save_rename(edit state, edit tx, wanted))
    :delete(path, required) => :replied(files.save_deletion(edit state, edit tx, path, required))
  }
}

fn outcome_of(take state: State, take tx: Tx, call: Call) -> Outcome {
  // allow(lost-edit): only the reply is wanted.
  answer(edit state, edit tx, call) catch refusal { :refused(refusal) }
}

// Replacing what any change displaced, and what it made, makes no difference to a reply or a
// refusal.
pub fn displaced_contents_change_no_reply(
  edit state: State,
  tx: Tx,
  call: Call,
  id: ChangeId,
  displaced: Version?,
  made: Listing?,
) -> ProofOnly<Bool> fails nothing {
  claim result

  var change = state.changes.get(id) else return proof_only(true)
  before = outcome_of(copy state, copy tx, call)
  change.displaced = displaced
  change.result = made
  state.changes.put(id, change)
  after = outcome_of(copy state, copy tx, call)
  proof_only(identical(before, after))
}
