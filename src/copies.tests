import runtime
import tasks
import server/scenarios {
  set_disk_fault, Reply, count_files_containing, day, kill, move_clock, start, stored_rows, wait,
}
import ./scenes {
  Member, admin, all_files, apply_from, close_incident, join, now, outline, preview_and_apply,
  preview_from, thaw_incident, with_server, year_2020,
}

with scenarios

// Runs a scene with Ann, Bo and the script.
fn with_members(scene: fn(Member, Member, Member)) {
  with_server(() => scene(join("ann"), join("bo"), join("script")))
}

fn preview_into(incident: Str, folder: Str = "saved") -> Reply {
  preview_from(incident, year_2020, "&recover_into={folder}")
}

fn recover_into(incident: Str, folder: Str = "saved") -> Reply {
  apply_from(incident, year_2020, "&recover_into={folder}")
}

// Returns each copy's change, path and reason for being skipped, leaving out those that are null.
fn copies_in(report: Reply) -> List<Text> {
  List.filled_by(report.int_at("copies.size"), i => {
    fields = ["copies.{i}.change_id", "copies.{i}.path", "copies.{i}.skipped"]
    fields.filter(it => report.json_at(it) != "null").map(it => report.text_at(it)).join(" ")
  })
}

// The script overwrites two of Ann's files, and she renames one. Returns the incident.
fn damage_docs(ann: Member, script: Member) -> Text {
  _ = ann.upload("docs/a", "one")
  _ = ann.upload("docs/b", "two")
  for path in ["docs/a", "docs/b"] { _ = script.upload(path, "bad") }
  _ = ann.rename("docs/a", "done/a")
  script.freeze()
}

const hash_of_one = "7692c3ad3540bb803c020b3aee66cd8887123234ea0c6e7143c0add73ff431ed"

test "a preview shows where a conflict's lost version would be copied, and changes nothing" {
  with_members((ann, _, script) => {
    incident = damage_docs(ann, script)
    previewed = preview_into(incident)
    expect outline(previewed) == ["docs/b>docs/b", "changed_by_others done/a>docs/a"]
    expect copies_in(previewed) == ["3 saved/docs/a"]
    expect previewed.json_at("copies.0.earlier")
      == json.encode(Listing { path: "docs/a", size: 3, sha256: hash_of_one })
    expect all_files() == ["docs/b=bad", "done/a=bad"] and script.change_count() == 2

    plain = preview_from(incident, year_2020)
    expect plain.body == previewed.body.replace(previewed.json_at("copies"), "[]")
  })
}

test "a reversal copies a conflict's lost version, as its preview said" {
  with_members((ann, _, script) => {
    incident = damage_docs(ann, script)
    previewed = preview_into(incident)
    expect recover_into(incident).body == previewed.body
    expect all_files() == ["docs/b=two", "done/a=bad", "saved/docs/a=one"]
    expect ann.client.get("/files/saved/docs/a").body == "one"
    expect ann.client.get("/changes/3/displaced").status() == 403

    changes = script.history()
    expect List.filled_by(changes.int_at("items.size"), i => changes.text_at("items.{i}.action"))
      == ["reversal", "reversal", "overwrite", "overwrite"]
  })
}

test "each run of damage has a copy, unless it's undone" {
  is_renamed = each(true, false)
  with_members((ann, bo, script) => {
    _ = ann.upload("a", "one")
    _ = script.upload("a", "bad")
    _ = bo.upload("a", "newer")
    for contents in ["bad", "worse"] { _ = script.upload("a", contents) }
    if is_renamed { _ = ann.rename("a", "b") }

    incident = script.freeze()
    (previewed, report) = (preview_into(incident), recover_into(incident))
    expect report.body == previewed.body
    if is_renamed {
      expect outline(report) == ["changed_by_others b>a"]
      expect copies_in(report) == ["2 saved/a", "4 saved-2/a"]
      expect all_files() == ["b=worse", "saved-2/a=newer", "saved/a=one"]
    } else {
      expect outline(report) == ["partial a>a", "changed_by_others a>a"]
      expect copies_in(report) == ["2 saved/a"]
      expect all_files() == ["a=newer", "saved/a=one"]
    }
  })
}

test "a deleted file is copied, but not one that's only renamed or that the script made" {
  with_members((ann, bo, script) => {
    _ = ann.upload("a", "one")
    _ = ann.upload("b", "two")
    _ = script.delete("a")
    _ = script.rename("b", "c")
    _ = script.upload("d", "junk")
    _ = bo.upload("a", "new")
    _ = bo.rename("c", "e")
    _ = bo.upload("d", "bo's")

    report = recover_into(script.freeze())
    expect report.int_at("conflicts.size") == 3
    expect copies_in(report) == ["3 saved/a", "4 same_contents"]
    expect all_files() == ["a=new", "d=bo's", "e=two", "saved/a=one"]
  })
}

test "a copy takes the first path that's free once the restores are done" {
  with_members((ann, bo, script) => {
    _ = ann.upload("a", "one")
    _ = ann.upload("saved/a", "two")
    _ = script.upload("a", "bad")
    _ = script.delete("saved/a")
    _ = script.upload("saved-2/a", "junk")
    _ = bo.upload("a", "new")

    incident = script.freeze()
    for report in [preview_into(incident), recover_into(incident)] {
      expect report.int_at("restores.size") == 2 and copies_in(report) == ["3 saved-2/a"]
    }

    expect all_files() == ["a=new", "saved-2/a=one", "saved/a=two"]
  })
}

test "a version isn't copied again, even into another folder once its copy is gone" {
  with_members((ann, _, script) => {
    incident = damage_docs(ann, script)
    _ = recover_into(incident)
    _ = ann.delete("saved/docs/a")
    _ = close_incident(incident)
    kill()
    start([])

    report = recover_into(script.freeze(), "other")
    expect outline(report) == ["changed_by_others done/a>docs/a"]
    expect copies_in(report) == ["3 saved/docs/a already_copied"]
    expect all_files() == ["docs/b=two", "done/a=bad"]
  })
}

test "damage to a copy is reversed, and no reversal removes it" {
  with_members((ann, _, script) => {
    first = damage_docs(ann, script)
    _ = recover_into(first)
    _ = close_incident(first)
    _ = script.upload("saved/docs/a", "bad")

    incident = script.freeze()
    for restores in ["saved/docs/a>saved/docs/a, ", ""] {
      report = recover_into(incident)
      expect outline(report).join(", ") == "{restores}changed_by_others done/a>docs/a"
      expect copies_in(report) == ["3 saved/docs/a already_copied"]
      expect all_files() == ["docs/b=two", "done/a=bad", "saved/docs/a=one"]
    }
  })
}

test "a version whose path would be too long can be copied into a shorter folder" {
  with_members((ann, bo, script) => {
    (fitting, longer) = ("a".repeat(1018), "b".repeat(1019))
    for (member, contents) in [(ann, "one"), (script, "bad"), (bo, "new")] {
      for path in [fitting, longer] { _ = member.upload(path, contents) }
    }

    incident = script.freeze()
    expect copies_in(recover_into(incident)) == ["3 saved/{fitting}", "4 path_too_long"]
    expect copies_in(recover_into(incident, "s"))
      == ["3 saved/{fitting} already_copied", "4 s/{longer}"]
    expect all_files() == ["{fitting}=new", "{longer}=new", "s/{longer}=one", "saved/{fitting}=one"]
  })
}

test "a folder's number counts toward the length of a path" {
  with_members((ann, bo, script) => {
    path = "a".repeat(1017)
    for (member, contents) in [(ann, "one"), (script, "bad"), (bo, "two"), (script, "bad")] {
      _ = member.upload(path, contents)
    }

    _ = bo.upload(path, "three")
    expect copies_in(recover_into(script.freeze())) == ["2 saved/{path}", "4 path_too_long"]
  })
}

test "a copy shares its contents on the disk, and outlasts the history" {
  with_members((ann, bo, script) => {
    _ = ann.upload("a", "the lost contents")
    _ = script.upload("a", "bad")
    _ = bo.delete("a")
    incident = script.freeze()
    _ = recover_into(incident)
    expect count_files_containing("the lost contents") == 1

    _ = close_incident(incident)
    move_clock(day * 40)
    wait(1m)
    expect stored_rows("changes").is_empty() and all_files() == ["saved/a=the lost contents"]
    expect bo.rename("saved/a", "a").status() == 200 and bo.upload("a", "new").status() == 200
  })
}

test "a folder has to be one valid path" {
  with_members((ann, _, script) => {
    incident = damage_docs(ann, script)
    for folder in ["", "saved/", "/saved", "a/../b", "%FF", "a".repeat(1025), "a&recover_into=b"] {
      expect preview_into(incident, folder).status() == 400
      expect recover_into(incident, folder).status() == 400
    }

    expect all_files() == ["docs/b=bad", "done/a=bad"] and script.change_count() == 2
    expect preview_from(incident, year_2020, "&recover_into").status() == 400
    expect copies_in(preview_into(incident, "caf%C3%A9%2Fold")) == ["3 café/old/docs/a"]
  })
}

test "a version is copied though the change above it has expired" {
  with_members((ann, bo, script) => {
    for path in ["a", "b"] {
      _ = ann.upload(path, "old {path}")
      _ = script.upload(path, "bad")
    }

    incident = script.freeze()
    _ = bo.upload("a", "new")
    _ = bo.delete("b")
    move_clock(day * 40)
    wait(1m)
    expect copies_in(recover_into(incident)) == ["2 saved/a", "4 saved/b"]
    expect all_files() == ["a=new", "saved/a=old a", "saved/b=old b"]
  })
}

test "nothing is lost from a file that was reversed in two steps" {
  with_members((ann, _, script) => {
    _ = ann.upload("a", "one")
    _ = script.upload("a", "bad")
    later = now()
    _ = script.upload("a", "worse")
    incident = script.freeze()
    _ = apply_from(incident, later)
    for report in [preview_into(incident), recover_into(incident)] {
      expect copies_in(report).is_empty()
    }

    expect all_files() == ["a=one"]
  })
}

test "reversals at once copy a version once, and replace nobody's file" {
  with_members((ann, bo, script) => {
    incident = damage_docs(ann, script)
    replies = simulate(only: [], () => tasks.map_index(4, i => match i {
      0 | 1 => recover_into(incident)
      2 => recover_into(incident, "other")
      else => bo.with_header("if-none-match", "*").upload("saved/docs/a", "bo's")
    }))

    path = replies[0].text_at("copies.0.path")
    expect replies[..3].flat_map(it => copies_in(it)).sorted()
      == ["3 {path}", "3 {path} already_copied", "3 {path} already_copied"]

    var files: List<Text> = ["docs/b=two", "done/a=bad", "{path}=one"]
    if path != "saved/docs/a" { files.push("saved/docs/a=bo's") }
    expect replies[3].status() == if path == "saved/docs/a" { 412 } else { 201 }
    expect all_files() == files.sorted()
  })
}

test "a file that becomes a conflict during the reversal is copied too" {
  with_members((ann, bo, script) => {
    _ = ann.upload("a", "one")
    _ = script.upload("a", "bad")
    incident = script.freeze()
    (report, _) =
      simulate(only: [], () => tasks.all(() => recover_into(incident), () => bo.upload("a", "new")))
    if report.int_at("restores.size") == 1 {
      expect copies_in(report).is_empty() and all_files() == ["a=new"]
    } else {
      expect copies_in(report) == ["2 saved/a"] and all_files() == ["a=new", "saved/a=one"]
    }
  })
}

test "whatever fails while copying, a repeat finishes it with one copy" {
  set_time_limit(5m)
  with_members((ann, _, script) => {
    incident = damage_docs(ann, script)
    reply = simulate(() => recover_into(incident))
    finished: List<Text> = ["docs/b=two", "done/a=bad", "saved/docs/a=one"]
    if reply.end is :status(200) { expect all_files() == finished }
    expect recover_into(incident).text_at("copies.0.path") == "saved/docs/a"
    expect all_files() == finished and script.change_count() == 4
  })
}

test "copies of one path go on from a batch to the next, and after a crash" {
  set_time_limit(120s)
  is_killed = each(false, true)
  with_members((_, bo, script) => {
    for round in 0..260 {
      _ = bo.upload("a", "{round}")
      _ = script.upload("a", "bad")
    }

    _ = bo.delete("a")
    incident = script.freeze()
    if is_killed {
      set_disk_fault(:slow(2s))
      _ = tasks.all(
        () => recover_into(incident),
        () => {
          wait(500ms)
          kill()
        },
      )

      set_disk_fault(:ok)
      start([])
      expect admin().get("/files?limit=1000").int_at("items.size") == 250
    }

    expect copies_in(recover_into(incident)) == List.filled_by(260, round => {
      folder = if round == 0 { "saved" } else { "saved-{round + 1}" }
      "{2 * round + 2} {folder}/a{if is_killed and round < 250 { " already_copied" } else { "" }}"
    })

    expect admin().get("/files?limit=1000").int_at("items.size") == 260
    expect bo.client.get("/files/saved-260/a").body == "259"
  })
}

test "when memory is short, the restores stand and a repeat makes the copies" {
  with_members((ann, _, script) => {
    incident = damage_docs(ann, script)
    runtime.simulate_memory_shortage(true)
    expect recover_into(incident).status() == 507
    expect all_files() == ["docs/b=two", "done/a=bad"]
    runtime.simulate_memory_shortage(false)
    expect copies_in(recover_into(incident)) == ["3 saved/docs/a"]
  })
}

test "what a thawed token's new work lies on is copied, and that doesn't freeze it" {
  with_members((ann, _, script) => {
    _ = ann.upload("a", "one")
    _ = script.upload("a", "bad")
    end = script.history().text_at("items.0.at")
    incident = script.freeze()
    _ = thaw_incident(incident)
    wait(1s)
    expect script.upload("a", "good").status() == 200

    _ = admin().patch("/limits", `{"max_changed":0}`)
    for report in preview_and_apply(incident, year_2020, "&recover_into=saved&to={end}") {
      expect outline(report) == ["changed_after_period a>a"] and copies_in(report) == ["2 saved/a"]
    }

    expect all_files() == ["a=good", "saved/a=one"]
    expect admin().get("/incidents/{incident}").json_at("is_frozen") == "false"
  })
}
