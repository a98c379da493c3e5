import server/saved_state
import server/scenarios { power_loss, start }
import ./samples { state_with_tokens, version }
import ./scenes { admin, join, with_server }

test "the history has each change, newest first, and what it displaced" with scenarios {
  with_server(() => {
    ann = join("ann")
    _ = ann.upload("a", "one")
    _ = ann.upload("a", "two")
    _ = ann.rename("a", "b")
    _ = ann.delete("b")
    _ = join("bo").upload("c", "another token's")
    power_loss()
    start([])

    route = "/tokens/{ann.token_id}/changes"
    changes = admin().get(route)
    actions = List.filled_by(changes.int_at("items.size"), i => changes.text_at("items.{i}.action"))
    expect actions == ["delete", "rename", "overwrite", "create"]
    expect changes.text_at("items.1.before.path") == "a"
      and changes.text_at("items.1.after.path") == "b"

    links = List.filled_by(4, i => "/changes/{changes.int_at("items.{i}.id")}/displaced")
    expect admin().get(links[0]).body == "two" and admin().get(links[2]).body == "one"
    expect admin().get(links[3]).status() == 404
    expect ann.client.get(links[0]).status() == 403 and ann.client.get(route).status() == 403
  })
}

test "the administrator can't change files, since no history would hold that" with scenarios {
  with_server(() => {
    _ = join("ann").upload("a", "one")
    expect admin().call_with_bytes("PUT", "/files/a", "two").status() == 403
    expect admin().post("/renames", `{"from":"a","to":"b"}`).status() == 403
    expect admin().delete("/files/a").status() == 403
  })
}

test "a token that has used up its quota of changes is refused, and others aren't" {
  var state = state_with_tokens(["ann", "bo"]), tx = saved_state.fake_tx("ann", Moment.epoch())
  for _ in 0..2 {
    check_writer(state, "ann", quota: 2)
    change_file(edit state, edit tx, "file", version("a", ""))
  }

  expect check_writer(state, "ann", quota: 2) fails error.Error { status: 403, .. }
  check_writer(state, "bo", quota: 2)
}
