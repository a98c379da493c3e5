import tasks
import server/scenarios { Reply, kill, start, wait }
import ./scenes {
  Member, admin, all_files, apply_from, close_incident, join, newest_incident, outline,
  preview_and_apply, preview_from, thaw_incident, with_server, year_2020,
}

with scenarios

test "a frozen token can read but not write, until its incident is closed" {
  with_server(() => {
    (ann, bo) = (join("ann"), join("bo"))
    _ = ann.upload("a", "one")
    incident = ann.freeze()
    kill()
    start([])

    expect ann.upload("a", "two").status() == 423
    expect ann.rename("a", "b").status() == 423
    expect ann.delete("a").text_at("error") == "token_frozen"
    expect ann.client.get("/files/a").body == "one"
    expect bo.upload("b", "bo's").status() == 201
    expect admin().get("/tokens").text_at("items.0.open_incident") == incident

    expect ann.client.post("/incidents/{incident}/close", "").status() == 403
    expect close_incident(incident).status() == 200
    expect ann.upload("a", "two").status() == 200
  })
}

test "a token has one open incident at most, and a closed one stays closed" {
  with_server(() => {
    ann = join("ann")
    first = ann.freeze()
    expect admin().post("/incidents", `{"token_id":"` + ann.token_id + `"}`).status() == 409
    expect admin().post("/incidents", `{"token_id":"nobody"}`).status() == 404
    _ = close_incident(first)

    second = ann.freeze()
    expect close_incident(first).status() == 409
    expect ann.upload("a", "one").status() == 423
    listed = admin().get("/incidents")
    expect listed.text_at("items.0.id") == second and listed.json_at("items.0.closed_at") == "null"
    expect listed.text_at("items.1.id") == first and listed.json_at("items.1.closed_at") != "null"
    expect listed.json_at("items.0.is_frozen") == "true"
    expect listed.json_at("items.1.is_frozen") == "false"
    expect admin().get("/incidents/{first}").text_at("cause") == "by_hand"
  })
}

test "an upload that's under way when its token is frozen or revoked saves nothing" {
  is_revoked = each(false, true)
  with_server(() => {
    ann = join("ann")
    (reply, _) = tasks.all(
      () => ann.client.with_slow_body(10s).call_with_bytes("PUT", "/files/a", "a slow body"),
      () => {
        wait(2s)
        if is_revoked { _ = admin().delete("/tokens/{ann.token_id}") } else { _ = ann.freeze() }
      },
    )

    expect reply.status() == if is_revoked { 401 } else { 423 }
    expect all_files().is_empty()
  })
}

fn is_frozen(incident: Str) -> Bool {
  admin().get("/incidents/{incident}").json_at("is_frozen") == "true"
}

// Runs a scene in which the script was frozen for deleting a and b of Ann's a to d, was thawed, and
// has uploaded n since a restart. The scene is given the script, and its incident before the thaw.
fn with_thawed_script(scene: fn(Member, Reply)) {
  with_server(() => {
    (ann, script) = (join("ann"), join("script"))
    _ = admin().patch("/limits", `{"max_deleted":1}`)
    for path in ["a", "b", "c", "d"] { _ = ann.upload(path, "one") }
    for path in ["a", "b"] { _ = script.delete(path) }
    id = newest_incident()
    frozen = admin().get("/incidents/{id}")
    expect frozen.text_at("cause") == "deleted" and frozen.json_at("is_frozen") == "true"

    thawed = thaw_incident(id)
    expect thawed.status() == 200 and thawed.json_at("closed_at") == "null"
    expect thawed.body == frozen.body.replace(`"is_frozen":true`, `"is_frozen":false`)
    kill()
    start([])
    wait(1s)
    expect script.upload("n", "good").status() == 201
    scene(script, frozen)
  })
}

test "a thawed token can write, even after a restart, and its incident stays open" {
  with_thawed_script((script, frozen) => {
    tokens = admin().get("/tokens")
    expect tokens.text_at("items.1.id") == script.token_id
    expect tokens.text_at("items.1.open_incident") == frozen.text_at("id")
  })
}

test "a thawed token's counts start again, once, and it's frozen again under the same incident" {
  with_thawed_script((script, frozen) => {
    incident = frozen.text_at("id")
    expect script.delete("c").status() == 204 and not is_frozen(incident)
    expect thaw_incident(incident).status() == 200
    expect script.delete("d").status() == 204 and script.upload("m", "good").status() == 423
    expect admin().get("/incidents").json_at("items") == "[{frozen.body}]"
    expect thaw_incident(incident).status() == 200 and script.upload("m", "good").status() == 201
  })
}

test "each of the five limits freezes a thawed token, and its incident keeps its cause" {
  limit = each("deleted", "emptied", "scrambled", "overwritten", "changed")
  with_server(() => {
    script = join("script")
    _ = script.upload("a", "a".repeat(64))
    frozen = script.try_freeze()
    expect frozen.status() == 201 and thaw_incident(frozen.text_at("id")).status() == 200
    _ = admin().patch("/limits", "\{\"max_{limit}\":0}")
    wait(1s)
    reply = match limit {
      "deleted" => script.delete("a")
      "emptied" => script.upload("a", "")
      else => script.upload("a", "b".repeat(64))
    }

    expect reply.status() is 200 | 204 and script.upload("b", "more").status() == 423
    expect admin().get("/incidents").json_at("items") == "[{frozen.body}]"
  })
}

test "a thawed token is frozen by hand under the same incident" {
  with_thawed_script((script, frozen) => {
    again = script.try_freeze()
    expect again.status() == 200 and again.body == frozen.body
    refused = script.try_freeze()
    expect refused.status() == 409 and refused.text_at("error") == "already_frozen"
    expect script.upload("m", "good").status() == 423

    // Its reversal still needs an end.
    expect apply_from(frozen.text_at("id"), year_2020).text_at("error") == "to_needed"
    expect all_files() == ["c=one", "d=one", "n=good"]
  })
}

test "a thawed token's reversal needs an end, and leaves it working" {
  copying = each("", "&recover_into=saved")
  with_thawed_script((script, frozen) => {
    incident = frozen.text_at("id")
    for refused in preview_and_apply(incident, year_2020, copying) {
      expect refused.status() == 400 and refused.text_at("error") == "to_needed"
    }

    expect all_files() == ["c=one", "d=one", "n=good"] and script.change_count() == 3

    end = script.history().text_at("items.1.at")
    for report in preview_and_apply(incident, year_2020, "{copying}&to={end}") {
      expect outline(report).sorted() == [">a", ">b"]
    }

    expect all_files() == ["a=one", "b=one", "c=one", "d=one", "n=good"]
    expect script.upload("m", "good").status() == 201
  })
}

test "once a token has been thawed, reversals need an end until the next incident" {
  with_server(() => {
    (ann, script) = (join("ann"), join("script"))
    _ = admin().patch("/limits", `{"max_deleted":0}`)
    for path in ["a", "b"] { _ = ann.upload(path, "one") }
    _ = script.delete("a")
    first = thaw_incident(newest_incident()).text_at("id")
    wait(1s)
    _ = script.upload("report", "good")
    _ = script.delete("b")
    expect is_frozen(first)

    for _ in 0..2 {
      for refused in preview_and_apply(first, year_2020) {
        expect refused.status() == 400 and refused.text_at("error") == "to_needed"
      }

      expect all_files() == ["report=good"]
      kill()
      start([])
    }

    end = script.history().text_at("items.2.at")
    expect apply_from(first, year_2020, "&to={end}").int_at("restores.size") == 1
    expect all_files() == ["a=one", "report=good"]
    expect apply_from(first, year_2020, "&to=2099-01-01T00:00:00Z").int_at("restores.size") == 2
    expect all_files() == ["a=one", "b=one"]

    _ = close_incident(first)
    _ = script.delete("a")
    second = newest_incident()
    expect second != first
    expect apply_from(second, Moment.epoch()).int_at("restores.size") == 1
    expect all_files() == ["a=one", "b=one"]
  })
}

test "a thawed token's incident can be closed, and then can't be thawed" {
  with_thawed_script((script, frozen) => {
    first = frozen.text_at("id")
    closed = close_incident(first)
    expect closed.status() == 200 and closed.json_at("is_frozen") == "false"
    refused = thaw_incident(first)
    expect refused.status() == 409 and refused.text_at("error") == "incident_closed"
    expect thaw_incident("unknown").status() == 404

    for path in ["c", "d"] { expect script.delete(path).status() == 204 }
    listed = admin().get("/incidents")
    expect listed.int_at("items.size") == 2 and listed.text_at("items.1.id") == first
    expect listed.json_at("items.0.is_frozen") == "true"
    expect listed.json_at("items.1.is_frozen") == "false"
    expect thaw_incident(first).status() == 409 and script.upload("m", "good").status() == 423
  })
}

test "no member can thaw a token, and a revoked one stays revoked" {
  with_server(() => {
    (ann, script) = (join("ann"), join("script"))
    incident = script.freeze()
    for member in [script, ann] {
      expect member.client.post("/incidents/{incident}/thaw", "").status() == 403
    }

    expect is_frozen(incident) and script.upload("a", "one").status() == 423
    _ = admin().delete("/tokens/{script.token_id}")
    expect thaw_incident(incident).status() == 200 and script.upload("a", "one").status() == 401
  })
}

type Step = upload | freeze | thaw | close | reverse | restart
type Steps = List<Step> where it.size <= 30
type Phase = working | frozen | thawed

// The model is the phase, whether there has been a thaw under the latest incident, the number of
// incidents, and the changes since the counts last started.
test "a token's freezes and thaws agree with a model, in any order" (steps: Steps) {
  set_time_limit(120s)
  with_server(() => {
    script = join("script")
    _ = admin().patch("/limits", `{"max_changed":1}`)
    _ = script.freeze()
    var phase = Phase.frozen, has_had_thaw = false, opened = 1, count = 0
    for at, step in steps {
      incident = newest_incident()
      was = phase
      match step {
        :upload => {
          expect script.upload("{at}", "").status() == if was is :frozen { 423 } else { 201 }
          count += 1
          if count > 1 { phase = :frozen }
        }
        :freeze => {
          expect script.try_freeze().status() == match was {
            :working => 201
            :thawed => 200
            :frozen => 409
          }

          phase = :frozen
        }
        :thaw => {
          expect thaw_incident(incident).status() == if was is :working { 409 } else { 200 }
          if was is :frozen { (phase, has_had_thaw, count) = (:thawed, true, 0) }
        }
        :close => {
          expect close_incident(incident).status() == if was is :working { 409 } else { 200 }
          if was is not :working { (phase, has_had_thaw, count) = (:working, false, 0) }
        }
        :reverse => expect apply_from(incident, Moment.epoch()).status() == match was {
          :working => 409
          else => if has_had_thaw { 400 } else { 200 }
        }
        :restart => {
          kill()
          start([])
        }
      }

      if was is :working and phase is :frozen { opened += 1 }
      listed = admin().get("/incidents")
      expect listed.int_at("items.size") == opened
      expect listed.body.count(`"closed_at":null`) == if phase is :working { 0 } else { 1 }
      expect listed.body.count(`"is_frozen":true`) == if phase is :frozen { 1 } else { 0 }
      if phase is not :working {
        preview = preview_from(newest_incident(), Moment.epoch())
        expect preview.status() == if has_had_thaw { 400 } else { 200 }
      }
    }
  })
}
