import tasks
import server/scenarios
import ./scenes { admin, all_files, join, with_server }

with scenarios

fn etag_of(path: Str) -> Text {
  "\"{admin().get("/files?prefix={path}").text_at("items.0.sha256")}\""
}

test "a write whose condition fails doesn't replace a colleague's work" {
  with_server(() => {
    (ann, bo) = (join("ann"), join("bo"))
    (anns, stale) = (ann.upload("b", "one"), etag_of("b"))
    (bos, fresh) = (bo.upload("b", "two"), etag_of("b"))
    refused = [
      ann.with_header("if-match", stale).upload("b", "three"),
      ann.with_header("if-none-match", "*").upload("b", "three"),
      ann.with_header("if-match", stale).delete("b"),
    ]

    expect all_files() == ["b=two"] and ann.change_count() == 1
    for reply in refused {
      expect reply.status() == 412 and reply.text_at("error") == "precondition_failed"
    }

    expect anns.header("etag") == stale and bos.header("etag") == fresh
    expect ann.with_header("if-match", "{stale}, {fresh}").upload("b", "three").status() == 200
    expect ann.with_header("if-match", "*").delete("c").status() == 404
    expect ann.with_header("if-match", "*").upload("c", "new").status() == 412
    expect ann.with_header("if-none-match", "*").upload("c", "new").status() == 201
  })
}

test "a rename ignores conditions but can't keep its path, and an upload ignores dates" {
  with_server(() => {
    ann = join("ann")
    _ = ann.upload("a", "one")
    in_place = ann.rename("a", "a")
    expect in_place.status() == 409 and in_place.text_at("error") == "path_taken"
    expect ann.with_header("if-match", `"wrong"`).rename("a", "b").status() == 200
    dated = ann.with_header("if-unmodified-since", "Sat, 29 Oct 1994 19:43:31 GMT")
    expect dated.upload("b", "two").status() == 200
    expect all_files() == ["b=two"] and ann.change_count() == 3
  })
}

test "of two uploads at once over the same version, one is saved" {
  has_keys = each(false, true)
  with_server(() => {
    _ = join("cy").upload("a", "first")
    members = ["ann", "bo"].map(name => {
      member = join(name).with_header("if-match", etag_of("a"))
      if has_keys { member.with_header("idempotency-key", "k1") } else { member }
    })

    statuses =
      simulate(only: [], () => tasks.map_index(2, i => members[i].upload("a", "{i}").status()))
    expect statuses.sorted() == [200, 412]
    expect all_files() == if statuses[0] == 200 { ["a=0"] } else { ["a=1"] }
    expect scenarios.stored_rows("staged").is_empty()
  })
}

// What a client may list: the file's tag, its weak form, an earlier version's, a tag that has
// commas and a star in it, a hundred tags of other files, or an empty element.
type Tag = present | weak | stale | odd | many | blank
type Tags = List<Tag> where it.size <= 5  // so that two lists fit in a request's 32 KB of headers
type Header = star | tags(Tags)

fn Header.spelled(self, present: Str, stale: Str) -> Text {
  :tags(tags) = self else return "*"
  if tags.is_empty() or tags == [:blank] { return "," }  // The test's client drops an empty header.
  tags
    .map(tag => match tag {
      :present => "{present}"
      :weak => "W/{present}"
      :stale => "{stale}"
      :odd => "\"a,*,b\""
      :many => List.filled_by(100, i => "\"{i.zero_pad(24)}\"").join(",")
      :blank => ""
    })
    .join(" , ")
    .trim()
}

type Fate = kept | renamed | deleted

test "a write is saved just when HTTP says that its conditions hold" (
  if_match: Header?,
  if_none_match: Header?,
  fate: Fate,
  is_deletion: Bool,
) {
  with_server(() => {
    (ann, bo) = (join("ann"), join("bo"))
    (_, stale) = (bo.upload("a", "one"), etag_of("a"))
    (_, present) = (bo.upload("a", "two"), etag_of("a"))
    if fate is :renamed { _ = bo.rename("a", "b") }
    if fate is :deleted { _ = bo.delete("a") }
    exists = fate is :kept

    var sender = copy ann, holds = true
    if if_match is some(header) {
      sender = sender.with_header("if-match", header.spelled(present, stale))
      holds = exists and (header is not :tags(tags) or tags.has(:present))
    }

    if if_none_match is some(header) {
      sender = sender.with_header("if-none-match", header.spelled(present, stale))
      if exists and (header is not :tags(tags) or tags.has(:present) or tags.has(:weak)) {
        holds = false
      }
    }

    before = all_files()
    reply = if is_deletion { sender.delete("a") } else { sender.upload("a", "three") }
    expect reply.status() == match (is_deletion, exists, holds) {
      (true, false, _) => 404
      (_, _, false) => 412
      (true, true, true) => 204
      (false, true, true) => 200
      (false, false, true) => 201
    }

    is_refused = reply.status() >= 400
    expect (all_files() == before) == is_refused and (ann.change_count() == 0) == is_refused

    _ = ann.freeze()
    expect sender.upload("a", "four").status() == 423 and sender.delete("a").status() == 423
  })
}
