// These break each rule on purpose. The routes never do, so nothing else would notice if one were
// weakened.
import ./history
import ./incidents
import ./samples { state_with_tokens, version }

fn tx_of(user_id: Str, days: Int = 0) -> Tx {
  role = if user_id == "admin" { admin_role } else { member_role }
  saved_state.fake_tx(user_id, Moment.epoch() + 24h * days, role)
}

// Changes 1 and 2 are Bo's and then Ann's to file a. Changes 3 and 4 are Ann's and then Bo's to
// file b. Changes 5 to 7 are Ann's, Bo's and Ann's to file c. Changes 8 to 10 are Ann's to file d,
// and the clock was a day ahead for the second. Ann is frozen, and nobody may delete anything.
fn sample() -> State {
  var state = state_with_tokens(["ann", "bo"])
  for (file, authors) in [
    ("a", "bo ann"),
    ("b", "ann bo"),
    ("c", "ann bo ann"),
    ("d", "ann ann ann"),
  ] {
    for by in authors.words() {
      var tx = tx_of(by, days: if state.last_change_id == 8 { 1 } else { 0 })
      history.change_file(edit state, edit tx, file, version(file, by))
    }
  }

  var tx = tx_of("admin", days: 1)  // Two fakes with the same time would make the same id.
  _ = incidents.freeze(edit state, edit tx, "ann", :by_hand)
  state.limits.max_deleted = 0
  state
}

const new_id = 11  // of the next change to the sample

// Returns the name of the first rule that this edit breaks. It starts from the sample, unless
// it's given another state.
fn broken_rule(
  user_id: Str,
  make_edit: fn(edit State, edit Tx) fails error.Error,
  days: Int = 0,
  before: State? = none,
) -> Text? {
  start = before else sample()
  var after = copy start, tx = tx_of(user_id, days)
  make_edit(edit after, edit tx)
  saved_state.run_rules(start, after, edit tx)
  tx.broken_rule.map(it => "{it.text()}")
}

fn is_allowed(
  user_id: Str,
  make_edit: fn(edit State, edit Tx) fails error.Error,
  days: Int = 0,
  before: State? = none,
) -> Bool {
  broken_rule(user_id, make_edit, days, before) is none
}

// Naming the rule keeps another one from passing the test in its place.
fn breaks(
  rule: Str,
  user_id: Str,
  make_edit: fn(edit State, edit Tx) fails error.Error,
  days: Int = 0,
  before: State? = none,
) -> Bool {
  broken_rule(user_id, make_edit, days, before)?.contains(rule) == true
}

fn overwrite(edit state: State, edit tx: Tx) {
  history.change_file(edit state, edit tx, "a", version("a", "new"))
}

test "only the administrator manages tokens and limits" {
  user_id = each("admin", "bo")
  is_admin = user_id == "admin"
  expect is_allowed(user_id, (state, _) => { state.limits.max_deleted = 9 }) == is_admin
  token = Token { member: "eve", secret_hash: "eve" }
  expect is_allowed(user_id, (state, _) => state.tokens.put("eve", token)) == is_admin
}

test "a change has to keep what it displaces, and go on top of the chain" {
  expect is_allowed("bo", overwrite)
  expect not is_allowed("bo", (state, _) => state.files.remove("a"))
  expect not is_allowed("bo", (state, tx) => {
    overwrite(edit state, edit tx)
    _ = state.changes.update(new_id, change => { change.displaced = none })
  })

  expect not is_allowed("bo", (state, tx) => {
    overwrite(edit state, edit tx)
    _ = state.files.update("a", file => { file.head = 2 })
  })
}

const all_time = Period { from: Moment.epoch(), to: none }

test "a reversal is the administrator's, in an incident, and not from under another's change" {
  expect is_allowed("admin", (state, tx) => history.undo(edit state, tx, all_time, [2]))
  expect not is_allowed("bo", (state, tx) => history.undo(edit state, tx, all_time, [2]))
  expect not is_allowed("admin", (state, tx) => history.undo(edit state, tx, all_time, [3]))
  expect not is_allowed("admin", (state, tx) => history.undo(edit state, tx, all_time, [4]))
  expect not is_allowed("admin", (state, tx) => {
    history.undo(edit state, tx, all_time, [2])
    _ = state.files.update("a", file => { file.version = version("a", "other bytes") })
  })
}

const spares_others = "a reversal undoes only its incident's token's changes in its period"

test "a reversal can't reach past another's change that's between two of its token's" {
  expect is_allowed("admin", (state, tx) => history.undo(edit state, tx, all_time, [7]))
  expect breaks(spares_others, "admin", (state, tx) => history.undo(edit state, tx, all_time, [5]))
}

test "a reversal undoes nothing outside its period, at either end or in the middle" {
  first_day = Period { from: Moment.epoch(), to: Moment.epoch() + 1h }
  second_day = Period { from: Moment.epoch() + 24h, to: none }
  expect is_allowed("admin", (state, tx) => history.undo(edit state, tx, all_time, [8]))
  expect is_allowed("admin", (state, tx) => history.undo(edit state, tx, first_day, [10]))
  for (period, first_id) in [(first_day, 9), (first_day, 8), (second_day, 9)] {
    expect breaks(spares_others, "admin", (state, tx) => history.undo(edit state, tx, period, [
      first_id,
    ]))
  }

  expect breaks(spares_others, "admin", (state, tx) => {
    history.undo(edit state, tx, all_time, [8])
    _ = state.changes.update(new_id, change => { change.period = none })
  })
}

test "a reversal can't restore another path or other bytes, even if the history owns up to it" {
  wrong = each(version("elsewhere", "bo"), version("a", "other bytes"))
  expect breaks("a reversal restores the exact", "admin", (state, tx) => {
    history.undo(edit state, tx, all_time, [2])
    _ = state.files.update("a", file => { file.version = wrong })
    _ = state.changes.update(new_id, change => { change.result = wrong.listing() })
  })
}

// Copies what Ann displaced from file a.
fn copy_a(edit state: State, edit tx: Tx) {
  history.add_copy(edit state, edit tx, all_time, 2, "saved/a")
}

test "a copy is the administrator's, of what an incident's token displaced in the period" {
  expect is_allowed("admin", copy_a)
  expect breaks("only the administrator reverses", "bo", copy_a)
  second_day = Period { from: Moment.epoch() + 24h, to: none }
  for (period, source_id) in [(all_time, 4), (second_day, 2)] {
    expect breaks("a reversal copies only", "admin", (state, tx) => {
      history.add_copy(edit state, edit tx, period, source_id, "saved")
    })
  }

  expect breaks("a reversal copies only", "admin", (state, tx) => {
    history.add_copy(edit state, edit tx, all_time, 4, "saved")
    _ = state.changes.update(new_id, change => { change.token_id = "ann" })
  })
}

test "a copy can't have other bytes, be undone, or take a file's place" {
  rule = "a copy is a new file"
  expect breaks(rule, "admin", (state, tx) => {
    copy_a(edit state, edit tx)
    other = version("saved/a", "other bytes")
    _ = state.files.update(state.change(new_id).file_id, file => { file.version = other })
    _ = state.changes.update(new_id, change => { change.result = other.listing() })
  })

  expect breaks(rule, "admin", (state, tx) => {
    copy_a(edit state, edit tx)
    _ = state.files.update(state.change(new_id).file_id, file => { file.head = new_id })
  })

  expect breaks(rule, "admin", (state, tx) => {
    history.undo(edit state, tx, all_time, [2])
    _ = state.files.update("a", file => { file.head = none })
    _ = state.changes.update(new_id, change => {
      change.undoes_from = none
      change.copy_of = 2
    })
  })
}

test "making a copy counts toward no limit, and is remembered" {
  var state = sample(), tx = tx_of("admin")
  expect state.copying_of(2) is none
  copy_a(edit state, edit tx)
  expect not state.change(new_id).counts_toward(each(Limit.all))
  expect state.copying_of(2)?.result?.path == "saved/a" and state.copying_of(7) is none
}

test "a frozen token changes no file, and keeps its incident while that's open" {
  expect not is_allowed("ann", overwrite)
  expect not is_allowed("admin", (state, _) => { set_anns_standing(edit state, :no_incident) })

  incident = Incident { token_id: "bo", cause: :by_hand, opened_at: Moment.epoch() }
  expect not is_allowed("admin", (state, _) => state.incidents.put("new", incident))
}

fn anns_incident(state: State) -> Text {
  state.tokens.get("ann")?.open_incident() else panic("Ann has an incident")
}

// This skips whatever else a real move does.
fn set_anns_standing(edit state: State, standing: Standing) {
  _ = state.tokens.update("ann", token => { token.standing = standing })
}

fn thaw_ann(edit state: State, edit tx: Tx) {
  incidents.save_thaw(edit state, edit tx, anns_incident(state))
}

test "only the administrator thaws a token, which starts its counts again" {
  expect is_allowed("admin", thaw_ann)
  expect not is_allowed(each("ann", "bo", ""), thaw_ann)
  expect breaks("starts the counts again", "admin", (state, _) => {
    set_anns_standing(edit state, :thawed(anns_incident(state)))
  })
}

fn thawed_sample() -> State {
  var state = sample(), tx = tx_of("admin")
  thaw_ann(edit state, edit tx)
  state
}

test "a thawed token is frozen by crossing a limit, and its counts don't start again by themselves" {
  expect is_allowed("ann", overwrite, before: thawed_sample())
  expect is_allowed("ann", delete, before: thawed_sample())
  expect breaks("crosses a limit is frozen", "ann", (state, tx) => {
    delete(edit state, edit tx)
    set_anns_standing(edit state, :thawed(anns_incident(state)))
  }, before: thawed_sample())

  expect breaks("starts the counts again", "admin", (state, _) => {
    _ = state.tokens.update("ann", token => { token.round += 1 })
  }, before: thawed_sample())
}

test "a thawed token can't get a second incident, or lose the history that its first holds" {
  expect breaks("is its only one", "admin", (state, tx) => {
    set_anns_standing(edit state, :no_incident)
    _ = incidents.freeze(edit state, edit tx, "ann", :by_hand)
  }, before: thawed_sample())

  rule = "while its incident is open"
  expect breaks(rule, "", (state, _) => forget(edit state, 2), days: 9000, before: thawed_sample())
}

test "restoring and copying need an end while the token is thawed, and an incident even with one" {
  first_day = Period { from: Moment.epoch(), to: Moment.epoch() + 1h }
  (period, is_copy) = (each(first_day, all_time), each(false, true))
  rule = broken_rule("admin", (state, tx) => {
    reverse(edit state, edit tx, period, 2, is_copy)
  }, before: thawed_sample())

  expect if period == first_day { rule is none } else { rule?.contains("has an end") == true }
  expect breaks("its incident's token", "admin", (state, tx) => {
    reverse(edit state, edit tx, period, 4, is_copy)
  })
}

test "a second freeze can't forget the thaw, and the reversal still needs an end" {
  expect breaks("forgets a thaw", "admin", (state, _) => {
    set_anns_standing(edit state, :frozen(anns_incident(state)))
  }, before: thawed_sample())

  expect breaks("makes one up", "admin", (state, _) => {
    set_anns_standing(edit state, :refrozen(anns_incident(state)))
  })

  var refrozen = thawed_sample(), admins = tx_of("admin")
  _ = incidents.freeze(edit refrozen, edit admins, "ann", :by_hand)
  is_copy = each(false, true)
  expect breaks("has an end", "admin", (state, tx) => {
    reverse(edit state, edit tx, all_time, 2, is_copy)
  }, before: refrozen)
}

fn reverse(edit state: State, edit tx: Tx, period: Period, id: ChangeId, is_copy: Bool) {
  if is_copy {
    history.add_copy(edit state, edit tx, period, id, "saved")
  } else {
    history.undo(edit state, tx, period, [id])
  }
}

test "the history can't misreport a change, or have one that didn't happen" {
  lie = each(0..3)
  expect breaks("the history says what happened", "bo", (state, tx) => {
    overwrite(edit state, edit tx)
    var change = state.change(new_id)
    match lie {
      0 => change.at = change.at - 1h
      1 => change.result = none
      else => change.file_id = "b"
    }

    state.changes.put(if lie == 2 { new_id + 1 } else { new_id }, change)
  })
}

fn delete(edit state: State, edit tx: Tx) { history.change_file(edit state, edit tx, "a", none) }

test "harm can't be hidden, made up, or counted in another round" {
  rule = "all harm is counted"
  other = each(Harm.emptied, none)
  expect breaks(rule, "bo", (state, tx) => {
    delete(edit state, edit tx)
    _ = state.changes.update(new_id, change => { change.harm = other })
  })

  expect breaks(rule, "bo", (state, tx) => {
    overwrite(edit state, edit tx)
    _ = state.changes.update(new_id, change => { change.harm = :scrambled })
  })

  expect breaks(rule, "bo", (state, tx) => {
    delete(edit state, edit tx)
    _ = state.changes.update(new_id, change => { change.round = 7 })
  })

  expect breaks(rule, "admin", (state, _) => {
    _ = state.tokens.update("bo", token => { token.round += 1 })
  })
}

test "a token is frozen if it crosses a limit, and not otherwise" {
  expect is_allowed("bo", delete)
  expect breaks("a token that crosses a limit is frozen", "bo", (state, tx) => {
    state.limits.max_deleted = 1
    delete(edit state, edit tx)
    state.limits.max_deleted = 0
  })

  expect breaks("only the administrator freezes", "bo", (state, tx) => {
    overwrite(edit state, edit tx)
    _ = incidents.freeze(edit state, edit tx, "bo", :by_hand)
  })
}

test "a change that does no harm can cross a limit too" {
  strict = each(Limits { max_overwritten: 0 }, Limits { max_changed: 0 })
  var before = sample()
  before.limits = strict
  expect breaks("crosses a limit is frozen", "bo", (state, tx) => {
    state.limits = Limits {}
    overwrite(edit state, edit tx)
    state.limits = strict
  }, before: before)
}

type Who = ann | anna
type Round = Int where 0 <= it <= 1
type HalfSeconds = Int where -4 <= it <= 4
data Deed { by: Who, round: Round, harm: Harm?, at: HalfSeconds }

// The rules and the code both count with `burst`, so this counts without its index.
test "a burst is what counts toward a limit, by one token in its round and window" (
  deeds: List<Deed>,
) {
  var state = State { limits: Limits { window_seconds: 1 } }
  for deed in deeds {
    _ = state.record(Change {
      token_id: deed.by.name,
      file_id: "a",
      at: Moment.from_ms(deed.at * 500),
      displaced: none,
      result: none,
      previous: none,
      undoes_from: none,
      harm: deed.harm,
      round: deed.round,
    })
  }

  for position, deed in deeds {
    recent = deeds.filter(it => it.by == deed.by and it.round == deed.round and deed.at - it.at < 2)
    for limit in Limit.all {
      expect state.burst(state.change(position + 1), limit).count()
        == recent.count(it => limit is :changed or it.harm?.name == limit.name)
    }
  }
}

test "an incident isn't edited, or closed while its token stays frozen" {
  edited = each(false, true)
  expect breaks("an incident is only ever closed", "admin", (state, tx) => {
    _ = state.incidents.update(anns_incident(state), incident => {
      if edited { incident.opened_at = tx.now } else { incident.closed_at = tx.now }
    })
  })
}

fn forget(edit state: State, id: ChangeId) {
  change = state.change(id)
  state.changes.remove(id)
  _ = state.tokens.update(change.token_id, token => { token.forgotten_through = change.at })
}

test "a change can't expire without its token's noting that" {
  expect breaks("how much of its history", "", (state, _) => state.changes.remove(1), days: 30)
}

test "a deleted file isn't forgotten while its deletion is kept" {
  var before = sample(), tx = tx_of("bo")
  delete(edit before, edit tx)
  expect breaks(
    "isn't forgotten",
    "",
    (state, _) => state.files.remove("a"),
    days: 9000,
    before: before,
  )
}

test "a change is never edited, nor removed early or while its incident is open" {
  expect is_allowed("", (state, _) => forget(edit state, 1), days: 30)
  expect not is_allowed("", (state, _) => forget(edit state, 1), days: 29)
  expect not is_allowed("admin", (state, _) => forget(edit state, 2), days: 9000)
  expect not is_allowed("bo", (state, _) => {
    _ = state.changes.update(4, change => { change.displaced = none })
  }, days: 30)
}

test "a token that an older build saved has the standing that its three fields meant" (
  saved: TokenV1,
) {
  token = Token.upgrade(copy saved)
  is_open = saved.open_incident is not none
  expect token.open_incident() == saved.open_incident
  expect token.is_frozen() == (is_open and not saved.is_thawed)
  expect token.has_been_thawed() == (is_open and (saved.is_thawed or saved.is_refrozen))
  expect token.member == saved.member and token.secret_hash == saved.secret_hash
  expect token.is_revoked == saved.is_revoked and token.round == saved.round
  expect token.next_sweep == saved.next_sweep and token.forgotten_through == saved.forgotten_through
}
