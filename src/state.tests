// These break each rule on purpose. The routes never do, so nothing else would notice if one were
// weakened.
import ./history
import ./incidents
import ./samples { state_with_tokens, version }

fn tx_of(user_id: Str, days: Int = 0) -> Tx {
  role = if user_id == "admin" { admin_role } else { member_role }
  saved_state.fake_tx(user_id, Moment.epoch() + 24h * days, role)
}

// Changes 1 and 2 are Bo's and then Ann's to file a. Changes 3 and 4 are Ann's and then Bo's to
// file b. Ann is frozen, and nobody may delete anything.
fn sample() -> State {
  var state = state_with_tokens(["ann", "bo"])
  for (by, file) in [("bo", "a"), ("ann", "a"), ("ann", "b"), ("bo", "b")] {
    var tx = tx_of(by)
    history.change_file(edit state, edit tx, file, version(file, by))
  }

  var tx = tx_of("admin", days: 1)  // Two fakes with the same time would make the same id.
  _ = incidents.freeze(edit state, edit tx, "ann", :by_hand)
  state.limits.max_deleted = 0
  state
}

// Returns the name of the first rule that this edit of the sample breaks.
fn broken_rule(
  user_id: Str,
  make_edit: fn(edit State, edit Tx) fails error.Error,
  days: Int = 0,
) -> Text? {
  before = sample()
  var after = copy before, tx = tx_of(user_id, days)
  make_edit(edit after, edit tx)
  saved_state.run_rules(before, after, edit tx)
  tx.broken_rule.map(it => "{it.text()}")
}

fn is_allowed(
  user_id: Str,
  make_edit: fn(edit State, edit Tx) fails error.Error,
  days: Int = 0,
) -> Bool {
  broken_rule(user_id, make_edit, days) is none
}

// Naming the rule keeps another one from passing the test in its place.
fn breaks(
  rule: Str,
  user_id: Str,
  make_edit: fn(edit State, edit Tx) fails error.Error,
  days: Int = 0,
) -> Bool {
  broken_rule(user_id, make_edit, days)?.contains(rule) == true
}

fn overwrite(edit state: State, edit tx: Tx) {
  history.change_file(edit state, edit tx, "a", version("a", "new"))
}

test "only the administrator manages tokens and limits" {
  user_id = each("admin", "bo")
  is_admin = user_id == "admin"
  expect is_allowed(user_id, (state, _) => { state.limits.max_deleted = 9 }) == is_admin
  token = Token { member: "eve", secret_hash: "eve" }
  expect is_allowed(user_id, (state, _) => state.tokens.put("eve", token)) == is_admin
}

test "a change has to keep what it displaces, and go on top of the chain" {
  expect is_allowed("bo", overwrite)
  expect not is_allowed("bo", (state, _) => state.files.remove("a"))
  expect not is_allowed("bo", (state, tx) => {
    overwrite(edit state, edit tx)
    _ = state.changes.update(5, change => { change.displaced = none })
  })

  expect not is_allowed("bo", (state, tx) => {
    overwrite(edit state, edit tx)
    _ = state.files.update("a", file => { file.head = 2 })
  })
}

test "a reversal is the administrator's, of a frozen token, and not from under another's change" {
  expect is_allowed("admin", (state, tx) => history.undo(edit state, tx, [2]))
  expect not is_allowed("bo", (state, tx) => history.undo(edit state, tx, [2]))
  expect not is_allowed("admin", (state, tx) => history.undo(edit state, tx, [3]))
  expect not is_allowed("admin", (state, tx) => history.undo(edit state, tx, [4]))
  expect not is_allowed("admin", (state, tx) => {
    history.undo(edit state, tx, [2])
    _ = state.files.update("a", file => { file.version = version("a", "other bytes") })
  })
}

test "a frozen token changes no file, and stays frozen while its incident is open" {
  expect not is_allowed("ann", overwrite)
  expect not is_allowed("admin", (state, _) => {
    _ = state.tokens.update("ann", token => { token.open_incident = none })
  })

  incident = Incident { token_id: "bo", cause: :by_hand, opened_at: Moment.epoch() }
  expect not is_allowed("admin", (state, _) => state.incidents.put("new", incident))
}

test "the history can't misreport a change, or have one that didn't happen" {
  lie = each(0..3)
  expect breaks("the history says what happened", "bo", (state, tx) => {
    overwrite(edit state, edit tx)
    var change = state.change(5)
    match lie {
      0 => change.at = change.at - 1h
      1 => change.result = none
      else => change.file_id = "b"
    }

    state.changes.put(if lie == 2 { 6 } else { 5 }, change)
  })
}

fn delete(edit state: State, edit tx: Tx) { history.change_file(edit state, edit tx, "a", none) }

test "harm can't be hidden, made up, or counted in another round" {
  rule = "all harm is counted"
  other = each(Harm.emptied, none)
  expect breaks(rule, "bo", (state, tx) => {
    delete(edit state, edit tx)
    _ = state.changes.update(5, change => { change.harm = other })
  })

  expect breaks(rule, "bo", (state, tx) => {
    overwrite(edit state, edit tx)
    _ = state.changes.update(5, change => { change.harm = :scrambled })
  })

  expect breaks(rule, "bo", (state, tx) => {
    delete(edit state, edit tx)
    _ = state.changes.update(5, change => { change.round = 7 })
  })

  expect breaks(rule, "admin", (state, _) => {
    _ = state.tokens.update("bo", token => { token.round += 1 })
  })
}

test "a token is frozen if it crosses a limit, and not otherwise" {
  expect is_allowed("bo", delete)
  expect breaks("a token that crosses a limit is frozen", "bo", (state, tx) => {
    state.limits.max_deleted = 1
    delete(edit state, edit tx)
    state.limits.max_deleted = 0
  })

  expect breaks("only the administrator freezes", "bo", (state, tx) => {
    overwrite(edit state, edit tx)
    _ = incidents.freeze(edit state, edit tx, "bo", :by_hand)
  })
}

type Who = ann | anna
type Round = Int where 0 <= it <= 1
type HalfSeconds = Int where -4 <= it <= 4
data Deed { by: Who, round: Round, harm: Harm?, at: HalfSeconds }

// The rules and the code both count with `burst`, so this counts without its index.
test "a burst is the same harm by the same token in its round and window" (deeds: List<Deed>) {
  var state = State { limits: Limits { window_seconds: 1 } }
  for deed in deeds {
    _ = state.record(Change {
      token_id: deed.by.name,
      file_id: "a",
      at: Moment.from_ms(deed.at * 500),
      displaced: none,
      result: none,
      previous: none,
      undoes_from: none,
      harm: deed.harm,
      round: deed.round,
    })
  }

  for position, deed in deeds {
    harm = deed.harm else continue
    alike = deeds.filter(it => it.by == deed.by and it.round == deed.round and it.harm == harm)
    expect state.burst(state.change(position + 1), harm).count()
      == alike.count(it => deed.at - it.at < 2)
  }
}

test "a change is never edited, nor removed early or while its incident is open" {
  expect is_allowed("", (state, _) => state.changes.remove(1), days: 30)
  expect not is_allowed("", (state, _) => state.changes.remove(1), days: 29)
  expect not is_allowed("admin", (state, _) => state.changes.remove(2), days: 9000)
  expect not is_allowed("bo", (state, _) => {
    _ = state.changes.update(4, change => { change.displaced = none })
  }, days: 30)
}
