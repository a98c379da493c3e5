// Races, crashes and failing disks. `simulate` runs each test many times. full_disk.tests has the
// reversals on a full disk.
import runtime
import tasks
import server/scenarios { kill, set_disk_fault, start, wait }
import ./scenes {
  admin, all_files, apply_from, close_incident, join, newest_incident, now, outline, thaw_incident,
  with_server,
}

with scenarios

test "work that's saved during a reversal is kept" {
  with_server(() => {
    (ann, bo) = (join("ann"), join("bo"))
    for path in ["a", "b", "c"] { _ = bo.upload(path, path) }
    began = now()
    _ = ann.upload("a", "rubbish")
    _ = ann.delete("b")
    _ = ann.rename("c", "locked")
    incident = ann.freeze()

    replies = simulate(only: [], () => tasks.map_index(4, i => match i {
      0 => apply_from(incident, began)
      1 => bo.upload("a", "new a")
      2 => bo.upload("b", "new b")
      else => bo.rename("locked", "mine")
    }))

    expect replies[0].status() == 200 and outline(replies[0]).size == 3
    last = if replies[3].status() == 200 { "mine=c" } else { "c=c" }
    expect all_files() == ["a=new a", "b=new b", last]
  })
}

test "a deletion that races a reversal is kept" {
  with_server(() => {
    (ann, bo) = (join("ann"), join("bo"))
    _ = bo.upload("a", "a")
    _ = ann.upload("a", "rubbish")
    incident = ann.freeze()
    (report, deletion) = simulate(
      only: [],
      () => tasks.all(() => apply_from(incident, Moment.epoch()), () => bo.delete("a")),
    )
    expect deletion.status() == 204 and outline(report).size == 1
    expect all_files().is_empty()
  })
}

test "two reversals at once restore each file once" {
  with_server(() => {
    ann = join("ann")
    for path in ["a", "b"] { _ = ann.upload(path, path) }
    began = now()
    for (from, to) in [("a", "spare"), ("b", "a"), ("spare", "b")] { _ = ann.rename(from, to) }
    incident = ann.freeze()

    reports = simulate(only: [], () => tasks.map_index(2, _ => apply_from(incident, began)))
    expect reports.flat_map(report => outline(report)).sorted() == ["a>b", "b>a"]
    expect all_files() == ["a=a", "b=b"]
  })
}

test "what a thawed token saves during its reversal is kept" {
  with_server(() => {
    (ann, bo) = (join("ann"), join("bo"))
    _ = bo.upload("a", "a")
    _ = ann.upload("a", "rubbish")
    incident = ann.freeze()
    end = now()

    // The reversal that has no end can only come before the thaw, or be refused.
    query = each("", "&to={end}")
    (report, _) = simulate(
      only: [],
      () => tasks.all(
        () => apply_from(incident, Moment.epoch(), query),
        () => {
          expect thaw_incident(incident).status() == 200
          expect ann.upload("a", "good").status() == 200
        },
      ),
    )

    expect report.status() == 200 or (query == "" and report.text_at("error") == "to_needed")
    expect all_files() == ["a=good"]
  })
}

test "a thawed token has one open incident, however a freeze, a close and its own change race" {
  with_server(() => {
    ann = join("ann")
    _ = admin().patch("/limits", `{"max_changed":0}`)
    incident = ann.freeze()
    _ = thaw_incident(incident)
    replies = simulate(only: [], () => tasks.map_index(4, i => match i {
      0 => ann.upload("a", "a")
      1 => ann.try_freeze()
      2 => thaw_incident(incident)
      else => close_incident(incident)
    }))

    expect replies.all(it => it.status() < 500) and replies[3].status() == 200
    listed = admin().get("/incidents")
    open = listed.body.count(`"closed_at":null`)
    expect open <= 1 and listed.int_at("items.size") == 1 + open
    expect ann.upload("b", "b").status() == if open == 1 { 423 } else { 201 }
  })
}

test "whatever fails during a thaw, it's saved with the new counts or not at all" {
  set_time_limit(5m)
  with_server(() => {
    ann = join("ann")
    _ = admin().patch("/limits", `{"max_changed":1}`)
    _ = ann.upload("a", "a")
    incident = ann.freeze()
    reply = simulate(() => thaw_incident(incident))

    is_frozen = admin().get("/incidents/{incident}").json_at("is_frozen") == "true"
    if reply.end is :status(200) { expect not is_frozen }
    for path in ["b", "c"] {
      expect ann.upload(path, path).status() == if is_frozen { 423 } else { 201 }
    }

    expect ann.upload("d", "d").status() == 423
  })
}

test "whatever fails during the damage, it's counted, kept and reversed" {
  set_time_limit(5m)
  with_server(() => {
    (ann, bo) = (join("ann"), join("bo"))
    _ = admin().patch("/limits", `{"max_deleted":0}`)
    for path in ["a", "b"] { _ = bo.upload(path, path) }
    began = now()
    (upload, deletion) = simulate(() => (ann.upload("a", "rubbish"), ann.delete("b")))

    files = all_files()
    if upload.end is :status(200) { expect files.has("a=rubbish") }
    if deletion.end is :status(204) { expect not files.has("b=b") }

    // The deletion and the freeze are saved together, or not at all.
    expect admin().get("/incidents").int_at("items.size") == if files.has("b=b") { 0 } else { 1 }
    incident = if files.has("b=b") { ann.freeze() } else { newest_incident() }
    expect apply_from(incident, began).status() == 200
    expect all_files() == ["a=a", "b=b"]
  })
}

test "whatever fails during a reversal, a repeat finishes it" {
  set_time_limit(5m)
  with_server(() => {
    ann = join("ann")
    for path in ["a", "b"] { _ = ann.upload(path, path) }
    began = now()
    _ = ann.delete("a")
    _ = ann.rename("b", "a")
    _ = ann.upload("a", "rubbish")
    incident = ann.freeze()

    reply = simulate(() => apply_from(incident, began))
    if reply.end is :status(200) { expect all_files() == ["a=a", "b=b"] }
    expect apply_from(incident, began).status() == 200
    expect all_files() == ["a=a", "b=b"]
  })
}

test "a reversal of several batches keeps work that's saved between them, and survives a crash" {
  set_time_limit(120s)
  is_killed = each(false, true)
  with_server(() => {
    (ann, bo) = (join("ann"), join("bo"))
    _ = admin().patch("/limits", `{"max_deleted":1000}`)
    for file in 0..260 { _ = bo.upload("{file}", "original") }
    began = now()
    for file in 0..260 { _ = ann.delete("{file}") }
    incident = ann.freeze()

    // Bo's rename arrives while the first batch is being saved, and takes a path from the second.
    _ = bo.upload("mine", "bo's")
    set_disk_fault(:slow(2s))
    (reply, _) = tasks.all(
      () => apply_from(incident, began),
      () => {
        wait(500ms)
        if is_killed { kill() } else { expect bo.rename("mine", "259").status() is 200 }
      },
    )

    set_disk_fault(:ok)
    if is_killed {
      start([])
      expect admin().get("/files?limit=1000").int_at("items.size") == 251
      expect bo.rename("mine", "259").status() == 200
      expect apply_from(incident, began).int_at("restores.size") == 9
    } else {
      expect reply.int_at("restores.size") == 259 and reply.int_at("conflicts.size") == 1
    }

    expect admin().get("/files?limit=1000").int_at("items.size") == 260
    expect bo.client.get("/files/259").body == "bo's"
  })
}

test "a thaw stops a reversal that has no end, even if the token is frozen again at once" {
  set_time_limit(120s)
  is_frozen_again = each(false, true)
  with_server(() => {
    (ann, bo) = (join("ann"), join("bo"))
    for file in 0..260 { _ = bo.upload("{file}", "original") }
    for file in 0..260 { _ = ann.rename("{file}", "locked/{file}") }
    end = now()
    incident = ann.freeze()

    // These arrive while the first batch is being saved, and the rename is of a file in the second.
    set_disk_fault(:slow(2s))
    replies = tasks.map_index(if is_frozen_again { 4 } else { 3 }, i => {
      wait(300ms * i)
      match i {
        0 => apply_from(incident, Moment.epoch())
        1 => thaw_incident(incident)
        2 => ann.rename("locked/259", "mended")
        else => ann.try_freeze()
      }
    })

    set_disk_fault(:ok)
    expect replies[0].status() == 400 and replies[0].text_at("error") == "to_needed"
    expect replies[1..].all(it => it.status() == 200)
    repeat = apply_from(incident, Moment.epoch(), "&to={end}")
    expect repeat.int_at("restores.size") == 9
    expect outline(repeat).last() == "changed_after_period mended>259"
  })
}

test "when memory is short, members can't write, but whole batches can still be reversed" {
  set_time_limit(120s)
  with_server(() => {
    (ann, bo) = (join("ann"), join("bo"))
    for file in 0..260 { _ = ann.upload(file.zero_pad(1024), "") }
    _ = bo.upload("a", "a")
    runtime.simulate_memory_shortage(true)
    for reply in [bo.upload("a", "b"), bo.rename("a", "b"), bo.delete("a")] {
      expect reply.status() == 507
    }

    expect admin().patch("/limits", `{"retention_days":1}`).status() == 200
    expect apply_from(ann.freeze(), Moment.epoch()).int_at("restores.size") == 260
    expect all_files() == ["a=a"]
  })
}
