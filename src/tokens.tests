import server/scenarios { anonymous, count_writes_containing, kill, start }
import ./scenes { admin, join, with_server }

with scenarios

test "only the administrator issues tokens, and they outlast a crash" {
  with_server(() => {
    ann = join("ann")
    kill()
    start([])

    body = `{"member":"eve"}`
    expect ann.client.post("/tokens", body).status() == 403
    expect anonymous().post("/tokens", body).status() == 401
    forger = anonymous().with_header("authorization", "Bearer [REDACTED]")
    expect forger.post("/tokens", body).status() == 401
    expect admin().post("/tokens", `{"member":" "}`).status() == 400
  })
}

test "a token's secret is never saved" {
  with_server(() => {
    issued = admin().post("/tokens", `{"member":"annabelle"}`)
    expect count_writes_containing("annabelle") > 0
    expect count_writes_containing(issued.text_at("token")) == 0
  })
}
