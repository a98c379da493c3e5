// What a freeze, a thaw and a close do, and who may make them.
part of state

fn check_freezing(before: State, after: State, edit tx: Tx) {
  not_frozen = tx.keeps_rule(
    "a frozen token changes no file, and only the administrator reverses it",
    after.changes.all_changes(before.changes, (_, _, new_change) => {
      change = new_change else return true
      if change.is_reversal() { return is_by_admin(tx) }
      change.token_id == tx.user_id and before.tokens.get(tx.user_id)?.is_frozen() == false
    }),
  )
  proved require not_frozen

  stays_frozen = tx.keeps_rule(
    "only the administrator thaws a token",
    is_by_admin(tx) or after.tokens.all_changes(before.tokens, (_, old_token, new_token) => {
      old_token?.is_frozen() != true or new_token?.is_frozen() == true
    }),
  )
  proved require stays_frozen

  holds_token = tx.keeps_rule(
    "an incident freezes its token, and is its only one until the administrator closes it",
    after.incidents.all_changes(before.incidents, (id, _, new_incident) => {
      incident = new_incident else return false
      if not incident.is_open() { return true }
      token = after.tokens.get(incident.token_id) else return false
      token.open_incident() == id and token.is_frozen()
    })
      and after.tokens.all_changes(before.tokens, (_, old_token, new_token) => {
        id = old_token?.open_incident() else return true
        new_token?.open_incident() == id
          or (is_by_admin(tx) and after.incidents.get(id)?.is_open() == false)
      }),
  )
  proved require holds_token

  remembers_thaw = tx.keeps_rule(
    "a freeze neither forgets a thaw nor makes one up",
    after.tokens.all_changes(before.tokens, (_, old_token, new_token) => {
      was = old_token else return true
      token = new_token else return false
      not token.is_frozen() or token.has_been_thawed() == was.has_been_thawed()
    }),
  )
  proved require remembers_thaw

  has_end = tx.keeps_rule(
    "once a token has been thawed, its reversal has an end",
    after.changes.all_changes(before.changes, (_, _, new_change) => {
      change = new_change else return true
      period = change.period else return true
      token = before.tokens.get(change.token_id) else return false
      period.to is not none or (token.is_frozen() and not token.has_been_thawed())
    }),
  )
  proved require has_end

  only_closes = tx.keeps_rule(
    "an incident is only ever closed, which thaws its token",
    after.incidents.all_changes(before.incidents, (_, old_incident, new_incident) => {
      was = old_incident else return true
      was.is_open()
        and new_incident == Incident { ..was, closed_at: tx.now }
        and after.tokens.get(was.token_id)?.has_open_incident() == false
    }),
  )
  proved require only_closes
}

// Whether each open incident is the one that its token names.
spec fn State.knows_open_incidents(self) -> Bool {
  every id: Text {
    if @incidents.row(id) is some(incident) and incident.closed_at is none {
      @tokens.row(incident.token_id)?.open_incident() == id
    }
  }
}

pub proof fn new_state_knows_open_incidents() { claim State {}.knows_open_incidents() }

pub proof fn no_token_has_two_open_incidents(state: State, id: Text, other: Text) {
  require state.knows_open_incidents() and id != other
  claim if state.incidents.row(id) is some(first) and state.incidents.row(other) is some(second) {
    first.token_id != second.token_id or first.closed_at is not none or second.closed_at is not none
  }
}
