import server/scenarios { Reply }
import ./scenes { Member, admin, all_files, join, outline, with_server }

with scenarios

// Runs a scene with Ann, Bo and the script.
fn with_members(scene: fn(Member, Member, Member)) {
  with_server(() => scene(join("ann"), join("bo"), join("script")))
}

fn route(incident: Str, folder: Str) -> Text {
  "/incidents/{incident}/reversal?from=2020-01-01T00:00:00Z&recover_into={folder}"
}

fn preview_into(incident: Str, folder: Str = "saved") -> Reply {
  admin().get(route(incident, folder))
}

// Returns each copy's change, path and reason for being skipped, leaving out those that are null.
fn copies_in(report: Reply) -> List<Text> {
  List.filled_by(report.int_at("copies.size"), i => {
    fields = ["copies.{i}.change_id", "copies.{i}.path", "copies.{i}.skipped"]
    fields.filter(it => report.json_at(it) != "null").map(it => report.text_at(it)).join(" ")
  })
}

// The script overwrites two of Ann's files, and she renames one. Returns the incident.
fn damage_docs(ann: Member, script: Member) -> Text {
  _ = ann.upload("docs/a", "one")
  _ = ann.upload("docs/b", "two")
  for path in ["docs/a", "docs/b"] { _ = script.upload(path, "bad") }
  _ = ann.rename("docs/a", "done/a")
  script.freeze()
}

const hash_of_one = "7692c3ad3540bb803c020b3aee66cd8887123234ea0c6e7143c0add73ff431ed"

test "a preview shows where a conflict's lost version would be copied, and changes nothing" {
  with_members((ann, _, script) => {
    incident = damage_docs(ann, script)
    previewed = preview_into(incident)
    expect outline(previewed) == ["docs/b>docs/b", "changed_by_others done/a>docs/a"]
    expect copies_in(previewed) == ["3 saved/docs/a"]
    expect previewed.json_at("copies.0.earlier")
      == json.encode(Listing { path: "docs/a", size: 3, sha256: hash_of_one })
    expect all_files() == ["docs/b=bad", "done/a=bad"] and script.change_count() == 2

    plain = admin().get("/incidents/{incident}/reversal?from=2020-01-01T00:00:00Z")
    expect plain.body == previewed.body.replace(previewed.json_at("copies"), "[]")
  })
}

test "a preview takes its restores as done" {
  with_members((ann, bo, script) => {
    _ = ann.upload("a", "one")
    _ = ann.upload("saved/a", "two")
    _ = script.upload("a", "bad")
    _ = script.delete("saved/a")
    _ = script.upload("saved-2/a", "junk")
    _ = bo.upload("a", "new")
    previewed = preview_into(script.freeze())
    expect previewed.int_at("restores.size") == 2 and copies_in(previewed) == ["3 saved-2/a"]
  })
}

test "a folder has to be one valid path" {
  with_members((ann, _, script) => {
    incident = damage_docs(ann, script)
    for folder in ["", "saved/", "/saved", "a/../b", "%FF", "a".repeat(1025), "a&recover_into=b"] {
      expect preview_into(incident, folder).status() == 400
    }

    expect admin().get(route(incident, "").trim_suffix("=")).status() == 400
    expect copies_in(preview_into(incident, "caf%C3%A9%2Fold")) == ["3 café/old/docs/a"]
  })
}
