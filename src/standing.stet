// Where a token stands with its incident, and the moves between those states:
//
//     from          freeze      thaw      close
//     no_incident   frozen
//     frozen                    thawed    no_incident
//     thawed        refrozen              no_incident
//     refrozen                  thawed    no_incident
//
// incidents.stet saves each move, along with the incident's own row.
part of state

// All but the first have the id of the token's open incident. It may write while it's `thawed`.
// `refrozen` is like `frozen`, but remembers that there was a thaw.
pub type Standing = no_incident | frozen(Text) | thawed(Text) | refrozen(Text)

pub fn Token.open_incident(self) -> Str? {
  match @standing {
    :no_incident => none
    :frozen(id) | :thawed(id) | :refrozen(id) => id
  }
}

pub fn Token.has_open_incident(self) -> Bool { @standing is not :no_incident }
pub fn Token.is_frozen(self) -> Bool { @standing is :frozen(_) | :refrozen(_) }

// Whether it has been thawed under its open incident, so that its history may have good new work.
pub fn Token.has_been_thawed(self) -> Bool {
  // The rules and the code both call this, so only this claim would notice if it missed a thaw.
  claim if @has_open_incident() and not @is_frozen() { result }

  @standing is :thawed(_) | :refrozen(_)
}

// Freezes it under the incident that it has, or else under this new one.
pub fn Token.freeze(edit self, incident_id: Str) {
  @standing = match @standing {
    :no_incident => :frozen(incident_id)
    :thawed(id) => :refrozen(id)
    :frozen(_) | :refrozen(_) => panic("a frozen token isn't frozen again")
  }
}

pub fn Token.thaw(edit self) {
  @standing = match @standing {
    :frozen(id) | :refrozen(id) => :thawed(id)
    :no_incident | :thawed(_) => panic("only a frozen token is thawed")
  }

  @round += 1
}

pub fn Token.close_incident(edit self) {
  @standing = :no_incident
  @round += 1
}

pub Token is store.Row {
  version = 2

  fn upgrade(take old: TokenV1) -> Token {
    Token {
      member: old.member,
      secret_hash: old.secret_hash,
      is_revoked: old.is_revoked,
      standing: old.standing(),
      round: old.round,
      next_sweep: old.next_sweep,
      forgotten_through: old.forgotten_through,
    }
  }
}

// A token as older builds saved it. Keep this for as long as any data or backup may have one.
data TokenV1 {
  member: MemberName,
  secret_hash: Text,
  is_revoked: Bool = false,
  open_incident: Text? = none,
  round: Size = 0,
  next_sweep: Moment = Moment.epoch(),
  forgotten_through: Moment? = none,
  is_thawed: Bool = false,
  is_refrozen: Bool = false,
}

pub TokenV1 is store.Row

fn TokenV1.standing(self) -> Standing {
  id = @open_incident else return :no_incident
  if @is_thawed { :thawed(id) } else if @is_refrozen { :refrozen(id) } else { :frozen(id) }
}
