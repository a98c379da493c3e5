import json
import server/scenarios { Reply, day, move_clock, wait }
import ./scenes {
  Member, admin, all_files, apply_from, close_incident, join, now, outline, preview_and_apply,
  preview_from, reversal_url, thaw_incident, with_server, year_2020,
}

with scenarios

// Runs a scene in which Bo has uploaded files a to d, each holding its own name, and Ann's client
// is about to go wrong. The scene is given Ann, Bo and the time.
fn with_files(scene: fn(Member, Member, Moment)) {
  with_server(() => {
    (ann, bo) = (join("ann"), join("bo"))
    for path in ["a", "b", "c", "d"] { _ = bo.upload(path, path) }
    scene(ann, bo, now())
  })
}

test "a preview lists restores and conflicts, and changes nothing" {
  with_files((ann, bo, began) => {
    _ = ann.upload("a", "rubbish")
    _ = ann.rename("b", "b.locked")
    _ = ann.delete("c")
    _ = ann.upload("d", "rubbish")
    _ = ann.upload("ransom", "pay up")
    _ = ann.upload("temporary", "")
    _ = ann.delete("temporary")
    _ = bo.upload("c", "a new c")
    _ = bo.upload("d", "mended")

    before = all_files()
    report = preview_from(ann.freeze(), began)
    expect outline(report)
      == ["a>a", "b.locked>b", "ransom>", "changed_by_others d>d", "path_taken >c"]
    expect all_files() == before

    // The administrator can still fetch what a conflict's file held.
    expect admin().get("/changes/{report.int_at("conflicts.0.change_id")}/displaced").body == "d"
    expect admin().get("/changes/{report.int_at("conflicts.1.change_id")}/displaced").body == "c"
  })
}

test "a preview takes the administrator, an open incident and a real period" {
  with_files((ann, _, began) => {
    incident = ann.freeze()
    expect ann.client.get(reversal_url(incident, "from={began}")).status() == 403
    for query in ["", "from=yesterday", "from={began}&to={began - 1s}", "from={began}&to="] {
      expect admin().get(reversal_url(incident, query)).status() == 400
    }

    expect preview_from("unknown", began).status() == 404
    _ = close_incident(incident)
    expect preview_from(incident, began).status() == 409
  })
}

test "someone else's change is still a conflict once it has expired" {
  with_files((ann, bo, began) => {
    for path in ["a", "b"] { _ = ann.upload(path, "rubbish") }
    incident = ann.freeze()
    _ = bo.upload("a", "mended")
    _ = bo.delete("b")
    move_clock(day * 40)
    wait(1m)

    expect admin().get("/tokens/{bo.token_id}/changes").int_at("items.size") == 0
    expect outline(preview_from(incident, began))
      == ["changed_by_others a>a", "changed_by_others >b"]
  })
}

test "a report says so if changes in the period had expired before the incident" {
  with_files((ann, _, began) => {
    _ = ann.delete("a")
    move_clock(day * 40)
    wait(1m)
    later = now()
    _ = ann.delete("b")

    incident = ann.freeze()
    expect outline(preview_from(incident, began)) == [">b"]
    expect preview_from(incident, began).json_at("is_history_complete") == "false"
    expect preview_from(incident, later).json_at("is_history_complete") == "true"
  })
}

const originals: List<Text> = ["a=a", "b=b", "c=c", "d=d"]

test "a reversal does what its preview said, and keeps everyone else's later work" {
  with_files((ann, bo, began) => {
    for path in ["a", "b"] { _ = ann.upload(path, "rubbish") }
    _ = ann.rename("a", "a.locked")
    _ = ann.delete("c")
    _ = ann.rename("d", "d.locked")
    _ = ann.upload("ransom", "pay up")
    _ = bo.rename("b", "moved")
    _ = bo.upload("d", "a new d")

    incident = ann.freeze()
    previewed = preview_from(incident, began)
    expect ann.client.post(reversal_url(incident, "from={began}"), "").status() == 403
    expect apply_from(incident, began).body == previewed.body
    expect all_files() == ["a=a", "c=c", "d=a new d", "d.locked=d", "moved=rubbish"]

    // What the reversal displaced is kept too.
    newest = admin().get("/tokens/{ann.token_id}/changes?limit=1")
    expect newest.text_at("items.0.action") == "reversal"
    expect admin().get("/changes/{newest.int_at("items.0.id")}/displaced").body == "pay up"

    expect outline(apply_from(incident, began))
      == ["changed_by_others moved>b", "path_taken d.locked>d"]
    _ = bo.delete("d")
    expect outline(apply_from(incident, began)) == ["d.locked>d", "changed_by_others moved>b"]
  })
}

test "a reversal ignores an idempotency key" {
  with_server(() => {
    (ann, script) = (join("ann"), join("script"))
    _ = ann.upload("a", "one")
    _ = script.upload("a", "bad")
    url = reversal_url(script.freeze(), "from={year_2020}")
    for restores in [1, 0] {
      report = admin().with_header("idempotency-key", "k1").post(url, "")
      expect report.status() == 200 and report.int_at("restores.size") == restores
    }

    expect all_files() == ["a=one"]
  })
}

test "work that's saved after the preview is kept" {
  with_files((ann, bo, began) => {
    _ = ann.upload("a", "rubbish")
    incident = ann.freeze()
    expect outline(preview_from(incident, began)) == ["a>a"]
    _ = bo.upload("a", "mended")
    expect outline(apply_from(incident, began)) == ["changed_by_others a>a"]
    expect bo.client.get("/files/a").body == "mended"
  })
}

test "swapped and replaced files go back to their own paths" {
  with_files((ann, bo, began) => {
    for (from, to) in [("a", "spare"), ("b", "a"), ("spare", "b")] { _ = ann.rename(from, to) }
    _ = ann.delete("c")
    _ = ann.upload("c", "rubbish")
    _ = bo.upload("spare", "new")
    _ = apply_from(ann.freeze(), began)
    expect all_files() == originals + ["spare=new"]
  })
}

test "a file that was damaged, saved by someone else and damaged again goes back to their version" {
  with_files((ann, bo, began) => {
    _ = ann.upload("a", "rubbish")
    _ = bo.upload("a", "mended")
    _ = ann.delete("a")
    expect outline(apply_from(ann.freeze(), began)) == ["partial >a", "changed_by_others a>a"]
    expect bo.client.get("/files/a").body == "mended"
  })
}

test "damage that stays under someone else's change is a conflict, even if later damage is undone" {
  with_files((ann, bo, began) => {
    _ = ann.upload("a", "rubbish")
    _ = bo.rename("a", "moved")
    _ = ann.delete("moved")

    incident = ann.freeze()
    previewed = preview_from(incident, began)
    report = apply_from(incident, began)
    expect bo.client.get("/files/moved").body == "rubbish"
    expect outline(report) == ["partial >moved", "changed_by_others moved>a"]
    expect previewed.body == report.body
    expect admin().get("/changes/{report.int_at("conflicts.0.change_id")}/displaced").body == "a"
  })
}

test "a path goes to the file whose undone changes began last, even if another had it since" {
  with_server(() => {
    (ann, bo, script) = (join("ann"), join("bo"), join("script"))
    _ = ann.upload("a", "ann")
    _ = script.rename("a", "x")
    _ = bo.upload("a", "bo")
    _ = script.delete("a")
    _ = script.rename("x", "a")
    _ = script.delete("a")

    report = apply_from(script.freeze(), year_2020)
    expect outline(report) == [">a", "path_taken >a"]
    expect report.int_at("conflicts.0.change_id") == 2
    expect all_files() == ["a=bo"] and admin().get("/changes/2/displaced").body == "ann"
  })
}

test "a path goes to the file whose undone changes began last, even if its damage began first" {
  with_files((ann, bo, began) => {
    _ = ann.upload("a", "rubbish")
    _ = ann.delete("b")
    _ = bo.upload("a", "mended")
    _ = bo.rename("a", "b")
    _ = ann.delete("b")
    expect outline(apply_from(ann.freeze(), began))
      == ["partial >b", "path_taken >b", "changed_by_others b>a"]
    expect all_files() == ["b=mended", "c=c", "d=d"]
  })
}

test "changes outside the period stay, and can be reversed later" {
  with_files((ann, _, began) => {
    _ = ann.upload("a", "early")
    from = now()
    for path in ["a", "b"] { _ = ann.upload(path, "during") }
    to = now()
    for path in ["b", "c"] { _ = ann.upload(path, "late") }

    incident = ann.freeze()
    previewed = preview_from(incident, from, "&to={to}")
    report = apply_from(incident, from, "&to={to}")
    expect previewed.body == report.body
    expect outline(report) == ["a>a", "changed_after_period b>b"]
    expect all_files() == ["a=early", "b=late", "c=late", "d=d"]
    _ = apply_from(incident, began)
    expect all_files() == originals
  })
}

test "two runaways are reversed one after the other, however long that takes" {
  with_files((ann, _, began) => {
    cy = join("cy")
    _ = ann.upload("a", "ann's rubbish")
    _ = cy.delete("a")
    (anns, cys) = (ann.freeze(), cy.freeze())
    move_clock(day * 400)
    wait(1m)

    expect outline(apply_from(anns, began)) == ["changed_by_others >a"]
    expect outline(apply_from(cys, began)) == [">a"]
    expect outline(apply_from(anns, began)) == ["a>a"]
    for incident in [anns, cys] { _ = close_incident(incident) }
    move_clock(day * 400)
    wait(1m)
    expect all_files() == originals
  })
}

test "a file that was made and deleted in a reversed period doesn't come back in a shorter one" {
  with_files((ann, _, began) => {
    _ = ann.upload("temporary", "rubbish")
    later = now()
    _ = ann.delete("temporary")
    incident = ann.freeze()
    for from in [began, later] { expect outline(apply_from(incident, from)).is_empty() }
    expect all_files() == originals
  })
}

test "swapped files go back, even if a deleted file had one of their paths in between" {
  with_files((ann, bo, began) => {
    _ = ann.rename("a", "spare")
    _ = bo.upload("a", "a new a")
    _ = ann.delete("a")
    for (from, to) in [("b", "a"), ("spare", "b")] { _ = ann.rename(from, to) }
    expect outline(apply_from(ann.freeze(), began)) == ["b>a", "a>b", "path_taken >a"]
    expect all_files() == originals
  })
}

test "a reversal whose end is misspelled, or is in its body, is refused" {
  with_server(() => {
    script = join("script")
    _ = script.upload("junk", "junk")
    end = script.history().text_at("items.0.at")
    wait(1s)
    _ = script.upload("report", "good")
    incident = script.freeze()

    misspelled = preview_and_apply(incident, year_2020, "&too={end}")
    body = json.object().put("to", end).finish()
    in_body = admin().post(reversal_url(incident, "from={year_2020}"), body)
    expect all_files() == ["junk=junk", "report=good"]
    for reply in misspelled {
      expect reply.status() == 400 and reply.text_at("message").starts_with("too: ")
    }

    expect in_body.status() == 400 and in_body.text_at("message").contains("body")
    expect apply_from(incident, year_2020, "&to={end}").status() == 200
    expect all_files() == ["report=good"]
  })
}

test "a reversal's request is checked for its names, its body, its incident, and then its period" {
  with_server(() => {
    script = join("script")
    incident = script.freeze()
    _ = thaw_incident(incident)
    _ = script.freeze()
    from = year_2020 + day * 366
    endings = ["&too=x", "", "&to={year_2020}"]
    expect endings.map(it => refusal_in(preview_from(incident, from, it)))
      == ["400 unknown_name", "400 to_needed", "400 bad_period"]
    with_body = admin().post(reversal_url(incident, "from={from}"), "\{}")
    expect refusal_in(with_body) == "400 unexpected_body"

    _ = close_incident(incident)
    expect endings.map(it => refusal_in(preview_from(incident, from, it)))
      == ["400 unknown_name", "409 incident_closed", "409 incident_closed"]
  })
}

fn refusal_in(reply: Reply) -> Text { "{reply.status()} {reply.text_at("error")}" }

// The ways in which a client might try to say where a period ends.
type End = named(Text) | bare(Text) | after_to(Text) | twice | escaped | in_body(List<u8>)

test "no part of a reversal's request is ignored" (end: End) {
  with_files((ann, _, began) => {
    _ = ann.delete("a")
    to = now()
    _ = ann.delete("b")
    (query, is_understood) = match end {
      :named(name) => ("{name.percent_encode()}={to}", name == "to")
      :bare(name) => ("t{name.percent_encode()}", false)
      :after_to(name) => ("to={to}&{name.percent_encode()}={began}", false)
      :twice => ("to={to}&to={to + 1h}", false)
      :escaped => ("%74o={to}&", true)
      :in_body(bytes) => ("to={to}", bytes.is_empty())
    }

    route = reversal_url(ann.freeze(), "from={began}&{query}")
    status = if is_understood { 200 } else { 400 }
    if end is :in_body(bytes) {
      expect admin().call_with_bytes("POST", route, bytes).status() == status
    } else {
      expect admin().get(route).status() == status and admin().post(route, "").status() == status
    }

    expect all_files().join(" ") == if is_understood { "a=a c=c d=d" } else { "c=c d=d" }
  })
}
