import tasks
import server/scenarios
import ./scenes { admin, all_files, join, with_server }

with scenarios

fn etag_of(path: Str) -> Text { admin().get("/files/{path}").header("etag") }

test "a write whose condition fails doesn't replace a colleague's work" {
  with_server(() => {
    (ann, bo) = (join("ann"), join("bo"))
    (anns, stale) = (ann.upload("b", "one"), etag_of("b"))
    (bos, fresh) = (bo.upload("b", "two"), etag_of("b"))
    refused = [
      ann.with_header("if-match", stale).upload("b", "three"),
      ann.with_header("if-none-match", "*").upload("b", "three"),
      ann.with_header("if-match", stale).delete("b"),
    ]

    expect all_files() == ["b=two"] and ann.change_count() == 1
    for reply in refused {
      expect reply.status() == 412 and reply.text_at("error") == "precondition_failed"
    }

    expect anns.header("etag") == stale and bos.header("etag") == fresh
    expect ann.with_header("if-match", "{stale}, {fresh}").upload("b", "three").status() == 200
    expect ann.with_header("if-match", "*").delete("c").status() == 404
    expect ann.with_header("if-match", "*").upload("c", "new").status() == 412
    expect ann.with_header("if-none-match", "*").upload("c", "new").status() == 201
  })
}

test "of two uploads at once over the same version, one is saved" {
  has_keys = each(false, true)
  with_server(() => {
    _ = join("cy").upload("a", "first")
    members = ["ann", "bo"].map(name => {
      member = join(name).with_header("if-match", etag_of("a"))
      if has_keys { member.with_header("idempotency-key", "k1") } else { member }
    })

    statuses =
      simulate(only: [], () => tasks.map_index(2, i => members[i].upload("a", "{i}").status()))
    expect statuses.sorted() == [200, 412]
    expect all_files() == if statuses[0] == 200 { ["a=0"] } else { ["a=1"] }
    expect scenarios.stored_rows("staged").is_empty()
  })
}
