// These find every route by themselves, including any that's added later.
import server/access_test { Customer }
import server/request_search
import server/scenarios
import ./samples { prose }
import ./scenes {
  admin, apply_from, close_incident, join, now, preview_from, thaw_incident, with_server,
}

with scenarios

const admin_routes: List<Text> = ["/tokens/*", "/changes/*", "/incidents/*", "/limits"]

// Takes a member through an incident, so that each route has a request that works.
fn set_up(name: Str) -> Customer {
  (member, runaway, revoked) = (join(name), join(name), join(name))
  _ = admin().patch("/limits", `{"max_deleted":2}`)
  _ = member.upload(name, prose)
  _ = member.upload("{name}-spare", name)
  _ = member.client.get("/files/{name}")
  began = now()
  _ = runaway.upload(name, "")
  _ = runaway.rename(name, "{name}.locked")
  _ = runaway.delete("{name}-spare")
  _ = member.upload("{name}-spare", name)
  incident = runaway.freeze()
  _ = preview_from(incident, began)
  _ = apply_from(incident, began)

  // This frees a path, so that repeating the reversal has something to save.
  _ = member.delete("{name}-spare")
  _ = thaw_incident(member.freeze())
  _ = close_incident(member.freeze())
  _ = admin().delete("/tokens/{revoked.token_id}")
  Customer { people: [member.client], staff: [admin()], staff_only: admin_routes }
}

test "members share the files, and can't use the administrator's routes" {
  set_time_limit(5m)
  access_test.run(with_server, set_up, [:shared("/files/*"), :shared("/renames")])
}

test "no sequence of requests breaks a rule" (seed: request_search.Seed) {
  request_search.run(with_server, seed, set_up)
}
