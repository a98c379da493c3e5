// The rules that every change to the stored data has to pass.
part of state

pub State is saved_state.Stored {
  keeps_files = true

  fn check_caller(self, user: saved_state.AppUser, _now: Moment) {
    if user.role >= admin_role { return }
    if @tokens.get(user.id)?.is_revoked != false { fail error.new(401, code: "token_revoked") }
  }

  fn rules(before: State, after: State, edit tx: Tx) {
    // A new table won't compile until it's listed here.
    State { files, changes, tokens, incidents, staged: _, reply_bytes: _, limits, last_change_id } =
      after

    is_admin = tx.role >= admin_role
    same_credentials = tokens.all_changes(before.tokens, (_, old_token, new_token) => {
      was = old_token else return false
      token = new_token else return false
      token == Token {
        ..was,
        standing: token.standing,
        next_sweep: token.next_sweep,
        forgotten_through: token.forgotten_through,
      }
    })

    kept_admin_only = tx.keeps_rule(
      "only the administrator issues and revokes tokens, and sets limits",
      is_admin or (same_credentials and limits == before.limits),
    )
    proved require kept_admin_only

    is_recorded = files.all_changes(before.files, (id, old_file, new_file) => {
      file = new_file else return old_file?.version is none
      change = changes.get(file.latest) else return false
      not before.changes.has(file.latest)
        and change.file_id == id
        and change.displaced == old_file?.version
    })

    kept_is_recorded = tx.keeps_rule("whatever a change displaces is kept", is_recorded)
    proved require kept_is_recorded

    is_truthful = changes.all_changes(before.changes, (id, _, new_change) => {
      change = new_change else return true
      file = files.get(change.file_id) else return false
      file.latest == id
        and change.at == tx.now
        and change.displaced == before.files.get(change.file_id)?.version
        and change.result == file.version.map(it => it.listing())
    })

    kept_is_truthful = tx.keeps_rule("the history says what happened, and when", is_truthful)
    proved require kept_is_truthful

    is_chained = files.all_changes(before.files, (_, old_file, new_file) => {
      file = new_file else return true
      change = changes.get(file.latest) else return false
      change.previous == old_file?.head and (change.is_reversal() or file.head == file.latest)
    })

    kept_is_chained = tx.keeps_rule("a member's change goes on top of its file's chain", is_chained)
    proved require kept_is_chained

    restores_exactly = files.all_changes(before.files, (id, _, new_file) => {
      file = new_file else return true
      change = changes.get(file.latest) else return false
      first_id = change.undoes_from else return true
      first = before.changes.get(first_id) else return false
      first.file_id == id and file.version == first.displaced and file.head == first.previous
    })

    kept_restores_exactly =
      tx.keeps_rule("a reversal restores the exact path and contents", restores_exactly)
    proved require kept_restores_exactly

    spares_others = changes.all_changes(before.changes, (_, _, new_change) => {
      change = new_change else return true
      first_id = change.undoes_from else return true
      period = change.period else return false
      head = before.files.get(change.file_id)?.head else return false
      before.tokens.get(change.token_id)?.has_open_incident() == true
        and before.has_only(Scope { token_id: change.token_id, period }, head, first_id)
    })

    kept_spares_others = tx.keeps_rule(
      "a reversal undoes only its incident's token's changes in its period",
      spares_others,
    )
    proved require kept_spares_others

    copies_exactly = changes.all_changes(before.changes, (_, _, new_change) => {
      change = new_change else return true
      source_id = change.copy_of else return true
      lost = before.changes.get(source_id)?.displaced else return false
      file = files.get(change.file_id) else return false
      version = file.version else return false
      not before.files.has(change.file_id)
        and file.head is none
        and version.contents == lost.contents
        and version.distribution == lost.distribution
    })

    kept_copies_exactly =
      tx.keeps_rule("a copy is a new file, with the bytes that were displaced", copies_exactly)
    proved require kept_copies_exactly

    copies_damage = changes.all_changes(before.changes, (_, _, new_change) => {
      change = new_change else return true
      source_id = change.copy_of else return true
      source = before.changes.get(source_id) else return false
      before.tokens.get(change.token_id)?.has_open_incident() == true
        and source.token_id == change.token_id
        and not source.is_reversal()
        and change.period?.includes(source.at) == true
    })

    kept_copies_damage = tx.keeps_rule(
      "a reversal copies only what its incident's token displaced in its period",
      copies_damage,
    )
    proved require kept_copies_damage

    has_end = changes.all_changes(before.changes, (_, _, new_change) => {
      change = new_change else return true
      period = change.period else return true
      token = before.tokens.get(change.token_id) else return false
      period.to is not none or (token.is_frozen() and not token.has_been_thawed())
    })

    kept_has_end = tx.keeps_rule("once a token has been thawed, its reversal has an end", has_end)
    proved require kept_has_end

    not_frozen = changes.all_changes(before.changes, (_, _, new_change) => {
      change = new_change else return true
      if change.is_reversal() { return is_admin }
      change.token_id == tx.user_id and before.tokens.get(tx.user_id)?.is_frozen() == false
    })

    kept_not_frozen = tx.keeps_rule(
      "a frozen token changes no file, and only the administrator reverses it",
      not_frozen,
    )
    proved require kept_not_frozen

    is_counted = changes.all_changes(before.changes, (_, _, new_change) => {
      change = new_change else return true
      if change.is_reversal() { return change.harm is none }
      replacement = files.get(change.file_id)?.version
      change.harm == watch.harm_of(change.displaced, replacement, limits)
        and change.round == tokens.get(change.token_id)?.round
    })

    counts_go_on = tokens.all_changes(before.tokens, (_, old_token, new_token) => {
      was = old_token else return true
      token = new_token else return false
      is_thawed = was.is_frozen() and not token.is_frozen()
      is_closed = was.has_open_incident() and not token.has_open_incident()
      if is_thawed or is_closed { token.round > was.round } else { token.round == was.round }
    })

    kept_is_counted = tx.keeps_rule(
      "all harm is counted, and only a thaw or a close starts the counts again",
      is_counted and counts_go_on,
    )
    proved require kept_is_counted

    within_limits = changes.all_changes(before.changes, (_, _, new_change) => {
      change = new_change else return true
      not Limit.all.any(limit => after.crosses(change, limit))
        or tokens.get(change.token_id)?.is_frozen() == true
    })

    kept_within_limits = tx.keeps_rule("a token that crosses a limit is frozen", within_limits)
    proved require kept_within_limits

    frozen_for_cause = tokens.all_changes(before.tokens, (id, old_token, new_token) => {
      if old_token?.is_frozen() == new_token?.is_frozen() { return true }
      change = changes.get(last_change_id) else return false
      change.token_id == id
        and not before.changes.has(last_change_id)
        and Limit.all.any(limit => after.crosses(change, limit))
    })

    kept_frozen_for_cause = tx.keeps_rule(
      "only the administrator freezes a token that hasn't just crossed a limit",
      is_admin or frozen_for_cause,
    )
    proved require kept_frozen_for_cause

    stays_frozen = tokens.all_changes(before.tokens, (_, old_token, new_token) => {
      old_token?.is_frozen() != true or new_token?.is_frozen() == true
    })

    kept_stays_frozen =
      tx.keeps_rule("only the administrator thaws a token", is_admin or stays_frozen)
    proved require kept_stays_frozen

    opening_freezes = incidents.all_changes(before.incidents, (id, _, new_incident) => {
      incident = new_incident else return false
      if not incident.is_open() { return true }
      token = tokens.get(incident.token_id) else return false
      token.open_incident() == id and token.is_frozen()
    })

    keeps_incident = tokens.all_changes(before.tokens, (_, old_token, new_token) => {
      id = old_token?.open_incident() else return true
      new_token?.open_incident() == id or (is_admin and incidents.get(id)?.is_open() == false)
    })

    kept_incident = tx.keeps_rule(
      "an incident freezes its token, and is its only one until the administrator closes it",
      opening_freezes and keeps_incident,
    )
    proved require kept_incident

    remembers_thaw = tokens.all_changes(before.tokens, (_, old_token, new_token) => {
      was = old_token else return true
      token = new_token else return false
      not token.is_frozen() or token.has_been_thawed() == was.has_been_thawed()
    })

    kept_remembers_thaw =
      tx.keeps_rule("a freeze neither forgets a thaw nor makes one up", remembers_thaw)
    proved require kept_remembers_thaw

    only_closes = incidents.all_changes(before.incidents, (_, old_incident, new_incident) => {
      was = old_incident else return true
      was.is_open()
        and new_incident == Incident { ..was, closed_at: tx.now }
        and tokens.get(was.token_id)?.has_open_incident() == false
    })

    kept_only_closes =
      tx.keeps_rule("an incident is only ever closed, which thaws its token", only_closes)
    proved require kept_only_closes

    only_expires = changes.all_changes(before.changes, (_, old_change, new_change) => {
      change = old_change else return true
      new_change is none
        and before.tokens.get(change.token_id)?.has_open_incident() == false
        and tx.now >= change.at + 24h * before.limits.retention_days
    })

    kept_only_expires =
      tx.keeps_rule("a change is kept for its time, and while its incident is open", only_expires)
    proved require kept_only_expires

    expiry_is_noted = changes.all_changes(before.changes, (_, old_change, _) => {
      change = old_change else return true
      tokens.get(change.token_id)?.forgotten_through is some(time) and time >= change.at
    })

    note_stays = tokens.all_changes(before.tokens, (_, old_token, new_token) => {
      earlier = old_token?.forgotten_through else return true
      new_token?.forgotten_through is some(time) and time >= earlier
    })

    kept_expiry_is_noted = tx.keeps_rule(
      "a token remembers how much of its history has expired",
      expiry_is_noted and note_stays,
    )
    proved require kept_expiry_is_noted

    stays_restorable = files.all_changes(before.files, (_, old_file, new_file) => {
      file = old_file else return true
      new_file is not none or not changes.has(file.latest)
    })

    kept_restorable =
      tx.keeps_rule("a deleted file isn't forgotten before its deletion is", stays_restorable)
    proved require kept_restorable

    if not tx.skips_proof {
      proved require if before.knows_open_incidents() { after.knows_open_incidents() }

      // The unique indexes would refuse such a change. This says that they never have to.
      proved require if before.has_distinct_paths() { after.has_distinct_paths() }
      proved require if before.has_single_copies() { after.has_single_copies() }
    }
  }
}

// Whether every change in the chain from `top` down to `first` is in scope.
fn State.has_only(self, scope: Scope, top: ChangeId, first: ChangeId) -> Bool {
  claim result == rewind.is_clear(self, scope, top, first)

  var id = top
  loop {
    change = @changes.get(id) else return false
    if not scope.covers(change.token_id, change.at) { return false }
    if id == first { return true }
    below = change.previous else return false
    if not (first <= below < id) { return false }
    id = below
  }
}

pub spec fn State.path_of(self, file_id: Text) -> Text? { @files.row(file_id)?.version?.path }

pub spec fn State.has_distinct_paths(self) -> Bool {
  every id: Text {
    every other: Text {
      id == other or @path_of(id) is none or @path_of(id) != @path_of(other)
    }
  }
}

pub proof fn new_state_has_distinct_paths() { claim State {}.has_distinct_paths() }

// Whether no change's version has been copied twice.
pub spec fn State.has_single_copies(self) -> Bool {
  every id: ChangeId {
    every other: ChangeId {
      id == other
        or @changes.row(id)?.copy_of is none
        or @changes.row(id)?.copy_of != @changes.row(other)?.copy_of
    }
  }
}

pub proof fn new_state_has_single_copies() { claim State {}.has_single_copies() }

// Whether each open incident is the one that its token names.
spec fn State.knows_open_incidents(self) -> Bool {
  every id: Text {
    if @incidents.row(id) is some(incident) and incident.closed_at is none {
      @tokens.row(incident.token_id)?.open_incident() == id
    }
  }
}

pub proof fn new_state_knows_open_incidents() { claim State {}.knows_open_incidents() }

pub proof fn no_token_has_two_open_incidents(state: State, id: Text, other: Text) {
  require state.knows_open_incidents() and id != other
  claim if state.incidents.row(id) is some(first) and state.incidents.row(other) is some(second) {
    first.token_id != second.token_id or first.closed_at is not none or second.closed_at is not none
  }
}
