import server/scenarios { anonymous, count_writes_containing, kill, start }
import ./scenes { admin, join, with_server }

with scenarios

test "only the administrator issues tokens, and they outlast a crash" {
  with_server(() => {
    ann = join("ann")
    kill()
    start([])

    body = `{"member":"eve"}`
    expect ann.client.post("/tokens", body).status() == 403
    expect anonymous().post("/tokens", body).status() == 401
    forger = anonymous().with_header("authorization", "Bearer [REDACTED]")
    expect forger.post("/tokens", body).status() == 401
    expect admin().post("/tokens", `{"member":" "}`).status() == 400
  })
}

test "a token's secret is never saved" {
  with_server(() => {
    issued = admin().post("/tokens", `{"member":"annabelle"}`)
    expect count_writes_containing("annabelle") > 0
    expect count_writes_containing(issued.text_at("token")) == 0
  })
}

test "a revoked token no longer signs in, but is still listed" {
  with_server(() => {
    (ann, bo) = (join("ann"), join("bo"))
    expect bo.client.delete("/tokens/{ann.token_id}").status() == 403
    expect admin().delete("/tokens/{ann.token_id}").status() == 204
    expect admin().delete("/tokens/nobody").status() == 404
    expect ann.client.get("/tokens").status() == 401
    expect bo.client.get("/tokens").status() == 403

    first = admin().get("/tokens?limit=1")
    expect first.text_at("items.0.member") == "ann"
      and first.json_at("items.0.is_revoked") == "true"
    second = admin().get("/tokens?limit=1&cursor={first.text_at("next")}")
    expect second.text_at("items.0.member") == "bo" and second.json_at("next") == "null"
  })
}
