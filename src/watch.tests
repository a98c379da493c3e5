import tasks
import server/scenarios { Reply, kill, move_clock, start, wait }
import ./samples { noise, other_prose, prose }
import ./scenes {
  Member, admin, all_files, close_incident, join, newest_incident, reversal_url, with_server,
}

with scenarios

// Runs a scene in which Ann may do each kind of harm twice a minute, to files 0 to 7.
fn with_limits_of_two(scene: fn(Member)) {
  with_server(() => {
    limits = `{"window_seconds":60,"max_deleted":2,"max_emptied":2,"max_scrambled":2}`
    expect admin().patch("/limits", limits).status() == 200
    ann = join("ann")
    for file in 0..8 { _ = ann.upload("{file}", prose) }
    scene(ann)
  })
}

fn damage(member: Member, harm: Harm, file: Int) -> Bool {
  reply = match harm {
    :deleted => member.delete("{file}")
    :emptied => member.upload("{file}", "")
    :scrambled => member.client.call_with_bytes("PUT", "/files/{file}", noise(500))
  }

  expect reply.status() is 200 | 204 | 423
  reply.status() != 423
}

fn incident_count() -> Int { admin().get("/incidents").int_at("items.size") }

test "the change that crosses a limit freezes its token, and nobody else's" {
  harm = each(Harm.all)
  with_limits_of_two(ann => {
    bo = join("bo")
    expect damage(ann, harm, 0) and damage(ann, harm, 1) and damage(bo, harm, 2)
    expect incident_count() == 0

    // A restart doesn't reset the count.
    kill()
    start([])
    expect damage(ann, harm, 3)
    expect not damage(ann, harm, 4) and damage(bo, harm, 4)

    expect newest_incident("token_id") == ann.token_id and newest_incident("cause") == harm.name
    changes = admin().get("/tokens/{ann.token_id}/changes")
    expect changes.text_at("items.0.harm") == harm.name
    expect newest_incident("burst_began_at") == changes.text_at("items.2.at")
  })
}

test "each kind of harm has its own limit" {
  (strict, harm) = (each(Harm.all), each(Harm.all))
  with_limits_of_two(ann => {
    _ = admin().patch("/limits", "\{\"max_{strict}\":0}")
    expect damage(ann, harm, 0)
    expect incident_count() == if harm == strict { 1 } else { 0 }
  })
}

test "an overwrite is scrambled from the administrator's percentage on" {
  changed = each(29, 30)
  with_limits_of_two(ann => {
    _ = admin().patch("/limits", `{"max_scrambled":0,"scramble_percent":30}`)
    _ = ann.upload("letters", "a".repeat(100))
    _ = ann.upload("letters", "a".repeat(100 - changed) + "b".repeat(changed))
    expect incident_count() == if changed == 30 { 1 } else { 0 }
  })
}

test "the window slides" {
  with_limits_of_two(ann => {
    for file in 0..5 {
      wait(31s)
      expect damage(ann, :deleted, file)
    }

    expect incident_count() == 0
    wait(28s)
    expect damage(ann, :deleted, 5) and incident_count() == 1
  })
}

test "a clock that's set back hides no harm" {
  with_limits_of_two(ann => {
    expect damage(ann, :deleted, 0) and damage(ann, :deleted, 1)
    move_clock(-2h)
    expect damage(ann, :deleted, 2) and incident_count() == 1
  })
}

test "ordinary work isn't counted" {
  with_limits_of_two(ann => {
    _ = admin().patch("/limits", `{"max_deleted":0,"max_emptied":0,"max_scrambled":0}`)
    _ = ann.upload("0", other_prose)
    _ = ann.rename("1", "one")
    for _ in 0..2 { _ = ann.upload("lock", "") }
    for count in ["1", "2".repeat(63), "3".repeat(64)] { _ = ann.upload("lock", count) }
    expect incident_count() == 0
    _ = ann.upload("lock", "4")
    expect incident_count() == 1
  })
}

test "closing an incident starts the count again" {
  with_limits_of_two(ann => {
    for file in 0..3 { expect damage(ann, :deleted, file) }
    _ = close_incident(newest_incident())
    for file in 3..6 { expect damage(ann, :deleted, file) }
    expect not damage(ann, :deleted, 6) and incident_count() == 2
  })
}

test "requests at the same time can't get past a limit" {
  harm = each(Harm.deleted, Harm.emptied)
  with_limits_of_two(ann => {
    were_saved = simulate(only: [], () => tasks.map_index(6, file => damage(ann, harm, file)))
    expect were_saved.count(it => it) == 3 and incident_count() == 1
    expect all_files().count(file => file.ends_with(prose)) == 5
  })
}

test "only the administrator sets limits, and only valid ones" {
  with_limits_of_two(ann => {
    expect ann.client.patch("/limits", `{"max_deleted":9}`).status() == 403
    for body in [
      `{"max_deleted":-1}`,
      `{"max_overwritten":-1}`,
      `{"max_changed":-1}`,
      `{"window_seconds":0}`,
      `{"scramble_percent":101}`,
      `{"x":1}`,
    ] {
      expect admin().patch("/limits", body).status() == 400
    }

    expect admin().get("/limits").int_at("max_deleted") == 2
  })
}

fn reverse_burst() -> Reply {
  admin().post(reversal_url(newest_incident(), "from={newest_incident("burst_began_at")}"), "")
}

test "a script that encrypts compressed files is frozen by default, and reversed" {
  set_time_limit(5m)
  with_server(() => {
    (ann, script) = (join("ann"), join("script"))
    expect admin().get("/limits").int_at("max_changed") == 10_000
    for file in 0..1000 {
      _ = ann.client.call_with_bytes("PUT", "/files/{file}", noise(4096, u64(file)))
    }

    originals = admin().get("/files?limit=1000").body
    for file in 0..1000 {
      reply = script.client.call_with_bytes("PUT", "/files/{file}", noise(4096, u64(1000 + file)))
      expect reply.status() == if file < 501 { 200 } else { 423 }
    }

    expect newest_incident("cause") == "overwritten"
    expect script.history().body.count(`"harm":null`) == 501
    expect reverse_burst().int_at("restores.size") == 501
    expect admin().get("/files?limit=1000").body == originals
  })
}

test "every saved change counts, but not a refusal, a repeat or a reversal's" {
  with_server(() => {
    _ = admin().patch("/limits", `{"max_changed":3}`)
    script = join("script")
    for _ in 0..2 {
      expect script.with_header("idempotency-key", "k1").upload("a", "a").status() == 201
    }

    expect script.rename("a", "b").status() == 200 and script.delete("a").status() == 404
    expect script.with_header("if-none-match", "*").upload("b", "b").status() == 412
    expect script.upload("c", "c").status() == 201 and incident_count() == 0
    expect script.delete("c").status() == 204 and newest_incident("cause") == "changed"
    expect newest_incident("burst_began_at") == script.history().text_at("items.3.at")

    expect reverse_burst().status() == 200 and all_files().is_empty()
    _ = close_incident(newest_incident())
    for file in 0..4 {
      expect incident_count() == 1 and script.upload("{file}", "new").status() == 201
    }

    expect incident_count() == 2
  })
}

test "a change that crosses several limits is put down to its harm, and then to overwriting" {
  with_server(() => {
    _ = join("ann").upload("a", "one")
    _ = admin().patch("/limits", `{"max_emptied":0,"max_overwritten":0,"max_changed":0}`)
    expect join("bo").upload("a", "one").status() == 200
      and newest_incident("cause") == "overwritten"
    expect join("cy").upload("a", "").status() == 200 and newest_incident("cause") == "emptied"
    expect join("di").delete("a").status() == 204 and newest_incident("cause") == "changed"
  })
}

test "changes that have left the window no longer count" {
  with_server(() => {
    _ = admin().patch("/limits", `{"window_seconds":1,"max_changed":2}`)
    ann = join("ann")
    for path in ["a", "b"] { _ = ann.upload(path, path) }
    wait(2s)
    for path in ["c", "d"] { _ = ann.upload(path, path) }
    expect incident_count() == 0
    expect ann.upload("e", "e").status() == 201 and incident_count() == 1
    expect newest_incident("burst_began_at") == ann.history().text_at("items.2.at")
  })
}

table Deed  | counts_toward: Str {
  create    | "changed"
  rename    | "changed"
  overwrite | "overwritten changed"
  empty     | "emptied overwritten changed"
  scramble  | "scrambled overwritten changed"
  delete    | "deleted changed"
}

test "each kind of change counts toward its own limits, and a burst begins with the first that did" {
  (deed, strict) = (each(Deed.all), each(Limit.all))
  with_server(() => {
    (ann, bo) = (join("ann"), join("bo"))
    for file in 0..2 { _ = bo.upload("{file}", prose) }
    _ = ann.upload("earlier", prose)
    most = if strict is :changed { 2 } else { 1 }
    _ = admin().patch("/limits", "\{\"max_{strict}\":{most}}")
    for file in 0..2 {
      expect incident_count() == 0
      expect match deed {
        :create => ann.upload("new{file}", prose).status() == 201
        :rename => ann.rename("{file}", "new{file}").status() == 200
        :overwrite => ann.upload("{file}", prose).status() == 200
        :empty => damage(ann, :emptied, file)
        :scramble => damage(ann, :scrambled, file)
        :delete => damage(ann, :deleted, file)
      }
    }

    if deed.counts_toward.contains(strict.name) {
      expect newest_incident("cause") == strict.name
      expect newest_incident("burst_began_at") == ann.history().text_at("items.{most}.at")
    } else {
      expect incident_count() == 0
    }
  })
}
