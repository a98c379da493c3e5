import server/scenarios { day, move_clock, wait }
import ./scenes {
  Member, admin, all_files, close_incident, join, now, outline, preview_from, with_server,
}

with scenarios

// Runs a scene in which Bo has uploaded files a to d, each holding its own name, and Ann's client
// is about to go wrong. The scene is given Ann, Bo and the time.
fn with_files(scene: fn(Member, Member, Moment)) {
  with_server(() => {
    (ann, bo) = (join("ann"), join("bo"))
    for path in ["a", "b", "c", "d"] { _ = bo.upload(path, path) }
    scene(ann, bo, now())
  })
}

test "a preview lists restores and conflicts, and changes nothing" {
  with_files((ann, bo, began) => {
    _ = ann.upload("a", "rubbish")
    _ = ann.rename("b", "b.locked")
    _ = ann.delete("c")
    _ = ann.upload("d", "rubbish")
    _ = ann.upload("ransom", "pay up")
    _ = ann.upload("temporary", "")
    _ = ann.delete("temporary")
    _ = bo.upload("c", "a new c")
    _ = bo.upload("d", "mended")

    before = all_files()
    report = preview_from(ann.freeze(), began)
    expect outline(report)
      == ["a>a", "b.locked>b", "ransom>", "changed_by_others d>d", "path_taken >c"]
    expect all_files() == before

    // The administrator can still fetch what a conflict's file held.
    expect admin().get("/changes/{report.int_at("conflicts.0.change_id")}/displaced").body == "d"
    expect admin().get("/changes/{report.int_at("conflicts.1.change_id")}/displaced").body == "c"
  })
}

test "a preview takes the administrator, an open incident and a real period" {
  with_files((ann, _, began) => {
    incident = ann.freeze()
    route = "/incidents/{incident}/reversal"
    expect ann.client.get("{route}?from={began}").status() == 403
    for query in ["", "from=yesterday", "from={began}&to={began - 1s}", "from={began}&to="] {
      expect admin().get("{route}?{query}").status() == 400
    }

    expect preview_from("unknown", began).status() == 404
    _ = close_incident(incident)
    expect preview_from(incident, began).status() == 409
  })
}

test "someone else's change is still a conflict once it has expired" {
  with_files((ann, bo, began) => {
    for path in ["a", "b"] { _ = ann.upload(path, "rubbish") }
    incident = ann.freeze()
    _ = bo.upload("a", "mended")
    _ = bo.delete("b")
    move_clock(day * 40)
    wait(1m)

    expect admin().get("/tokens/{bo.token_id}/changes").int_at("items.size") == 0
    expect outline(preview_from(incident, began))
      == ["changed_by_others a>a", "changed_by_others >b"]
  })
}

test "a report says so if changes in the period had expired before the incident" {
  with_files((ann, _, began) => {
    _ = ann.delete("a")
    move_clock(day * 40)
    wait(1m)
    later = now()
    _ = ann.delete("b")

    incident = ann.freeze()
    expect outline(preview_from(incident, began)) == [">b"]
    expect preview_from(incident, began).json_at("is_history_complete") == "false"
    expect preview_from(incident, later).json_at("is_history_complete") == "true"
  })
}
