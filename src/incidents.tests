import tasks
import server/scenarios { kill, start, wait }
import ./scenes { admin, all_files, close_incident, join, with_server }

with scenarios

test "a frozen token can read but not write, until its incident is closed" {
  with_server(() => {
    (ann, bo) = (join("ann"), join("bo"))
    _ = ann.upload("a", "one")
    incident = ann.freeze()
    kill()
    start([])

    expect ann.upload("a", "two").status() == 423
    expect ann.rename("a", "b").status() == 423
    expect ann.delete("a").text_at("error") == "token_frozen"
    expect ann.client.get("/files/a").body == "one"
    expect bo.upload("b", "bo's").status() == 201
    expect admin().get("/tokens").text_at("items.0.open_incident") == incident

    expect ann.client.post("/incidents/{incident}/close", "").status() == 403
    expect close_incident(incident).status() == 200
    expect ann.upload("a", "two").status() == 200
  })
}

test "a token has one open incident at most, and a closed one stays closed" {
  with_server(() => {
    ann = join("ann")
    first = ann.freeze()
    expect admin().post("/incidents", `{"token_id":"` + ann.token_id + `"}`).status() == 409
    expect admin().post("/incidents", `{"token_id":"nobody"}`).status() == 404
    _ = close_incident(first)

    second = ann.freeze()
    expect close_incident(first).status() == 409
    expect ann.upload("a", "one").status() == 423
    listed = admin().get("/incidents")
    expect listed.text_at("items.0.id") == second and listed.json_at("items.0.closed_at") == "null"
    expect listed.text_at("items.1.id") == first and listed.json_at("items.1.closed_at") != "null"
    expect listed.json_at("items.0.is_frozen") == "true"
    expect listed.json_at("items.1.is_frozen") == "false"
    expect admin().get("/incidents/{first}").text_at("cause") == "by_hand"
  })
}

test "an upload that's under way when its token is frozen or revoked saves nothing" {
  is_revoked = each(false, true)
  with_server(() => {
    ann = join("ann")
    (reply, _) = tasks.all(
      () => ann.client.with_slow_body(10s).call_with_bytes("PUT", "/files/a", "a slow body"),
      () => {
        wait(2s)
        if is_revoked { _ = admin().delete("/tokens/{ann.token_id}") } else { _ = ann.freeze() }
      },
    )

    expect reply.status() == if is_revoked { 401 } else { 423 }
    expect all_files().is_empty()
  })
}
