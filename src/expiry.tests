import server/saved_state
import server/scenarios { count_files_containing, day, kill, move_clock, start, stored_rows, wait }
import ./history
import ./samples { state_with_tokens, version }
import ./scenes { Member, admin, all_files, close_incident, join, thaw_incident, with_server }

fn pass(time: Duration) {
  move_clock(time)
  wait(1m)
}

fn newest_displaced(member: Member) -> Text {
  id = admin().get("/tokens/{member.token_id}/changes").int_at("items.0.id")
  "/changes/{id}/displaced"
}

test "displaced contents expire after their time, and current ones never do" with scenarios {
  with_server(() => {
    ann = join("ann")
    for path in ["a", "b"] { _ = ann.upload(path, "contents of {path}") }
    _ = ann.rename("a", "c")
    _ = ann.delete("b")
    link = newest_displaced(ann)

    pass(day * 30 - 2h)
    expect admin().get(link).body == "contents of b"
      and count_files_containing("contents of b") == 1
    pass(3h)
    expect admin().get(link).status() == 404 and count_files_containing("contents of b") == 0
    expect all_files() == ["c=contents of a"]
    expect stored_rows("files").size == 1 and stored_rows("changes").is_empty()
  })
}

test "displaced contents outlast their time for as long as their incident is open" with scenarios {
  is_thawed = each(false, true)
  with_server(() => {
    (ann, bo) = (join("ann"), join("bo"))
    _ = bo.upload("a", "bo's work")
    _ = ann.upload("a", "rubbish")
    link = newest_displaced(ann)
    incident = ann.freeze()
    if is_thawed { expect thaw_incident(incident).status() == 200 }
    _ = admin().patch("/limits", `{"retention_days":1}`)
    _ = admin().delete("/tokens/{ann.token_id}")

    pass(day * 4000)
    kill()
    start([])
    pass(day)
    expect admin().get("/tokens/{bo.token_id}/changes").int_at("items.size") == 0
    expect admin().get(link).body == "bo's work"

    _ = close_incident(incident)
    pass(1h)
    expect admin().get(link).status() == 404
  })
}

test "a long history is forgotten a batch at a time" {
  var state = state_with_tokens(["ann"]), tx = saved_state.fake_tx("ann", Moment.epoch())
  for _ in 0..3 {
    history.change_file(edit state, edit tx, "file", version("a", ""))
  }

  later = Moment.epoch() + day * 30
  var job = saved_state.fake_tx("", later)
  sweep(edit state, edit job, "ann", 2)
  expect state.changes.size() == 1 and state.tokens.get("ann")?.next_sweep == later + 1ms
  sweep(edit state, edit job, "ann", 2)
  expect state.changes.size() == 0 and state.tokens.get("ann")?.next_sweep == later + 1h
}
