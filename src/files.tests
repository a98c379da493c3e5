import codec
import tasks
import server/scenarios { anonymous, power_loss, start }
import ./scenes { admin, all_files, join, with_server }

with scenarios

test "members share files, which outlast a power failure" {
  with_server(() => {
    (ann, bo) = (join("ann"), join("bo"))
    expect ann.upload("docs/a", "one").status() == 201
    expect bo.upload("docs/a", "two").status() == 200
    every_byte = List.filled_by(256, i => u8(i))
    expect ann.client.call_with_bytes("PUT", "/files/b", every_byte).status() == 201
    expect ann.upload("empty", "").status() == 201

    power_loss()
    start([])
    expect ann.client.get("/files/docs/a").body == "two"
    expect bo.client.get("/files/b").bytes() == every_byte
    expect admin().get("/files/empty").status() == 200
    expect ann.client.get("/files/docs").status() == 404
    expect anonymous().get("/files/b").status() == 401
  })
}

test "files are listed in order of path" {
  with_server(() => {
    ann = join("ann")
    for path in ["b/2", "c", "b/1", "a"] { _ = ann.upload(path, "abc") }
    first = ann.client.get("/files?prefix=b/&limit=1")
    expect first.text_at("items.0.path") == "b/1" and first.int_at("items.0.size") == 3
    expect first.text_at("items.0.sha256").starts_with("ba7816bf")
    second = ann.client.get("/files?prefix=b/&cursor={first.text_at("next")}")
    expect second.text_at("items.0.path") == "b/2" and second.int_at("items.size") == 1
  })
}

test "paths differ by case, and aren't folders" {
  with_server(() => {
    ann = join("ann")
    for path in ["a", "a/b", "A"] { expect ann.upload(path, path).status() == 201 }
    expect all_files() == ["A=A", "a=a", "a/b=a/b"]
    expect ann.delete("a").status() == 204 and all_files() == ["A=A", "a/b=a/b"]
  })
}

test "an upload's Content-Encoding is ignored" {
  gzipped = codec.from_hex("1f8b0800000000000203cbcf4b0500f1866c7a03000000") else panic("it's hex")
  with_server(() => {
    ann = join("ann").with_header("content-encoding", "gzip")
    saved = ann.client.call_with_bytes("PUT", "/files/z", gzipped)
    expect saved.status() == 201 and saved.int_at("size") == gzipped.size
    download = admin().get("/files/z")
    expect download.bytes() == gzipped and download.header("content-length") == "{gzipped.size}"
    expect download.contains("content-length") and not download.contains("content-encoding")
  })
}

test "a path is percent-decoded, and a bad one is refused" {
  with_server(() => {
    ann = join("ann")
    expect ann.upload("caf%C3%A9%20100%25", "x").text_at("path") == "café 100%"
    expect ann.client.get("/files/caf%C3%A9%20100%25").body == "x"
    for path in ["a//b", "a/", "a/%2E%2E/b", "a%0Ab", "a".repeat(1025)] {
      expect ann.upload(path, "x").status() == 400
    }

    expect ann.client.get("/files").int_at("items.size") == 1
  })
}

test "a resumed upload is refused, and doesn't replace the file with its last part" {
  with_server(() => {
    ann = join("ann")
    _ = ann.upload("a", "0123456789")
    resumed = ann.client.with_header("content-range", "bytes 8-9/10")
    reply = resumed.call_with_bytes("PUT", "/files/a", "89")
    expect all_files() == ["a=0123456789"]
    expect reply.status() == 400
  })
}

test "files are renamed and deleted, and a rename never replaces one" {
  with_server(() => {
    ann = join("ann")
    for path in ["a", "b", "c"] { _ = ann.upload(path, path) }
    expect ann.rename("a", "old/a").status() == 200
    expect ann.rename("a", "x").status() == 404
    expect ann.rename("b", "c").status() == 409
    expect ann.rename("b", "../c").status() == 400
    expect ann.delete("c").status() == 204
    expect ann.delete("c").status() == 404
    expect all_files() == ["b=b", "old/a=a"]
  })
}

test "when two members rename files to one path, only one succeeds" {
  with_server(() => {
    members = [join("ann"), join("bo")]
    for i, member in members { _ = member.upload("{i}", "{i}") }
    statuses =
      simulate(only: [], () => tasks.map_index(2, i => members[i].rename("{i}", "x").status()))
    expect statuses.sorted() == [200, 409]
    expect all_files() == if statuses[0] == 200 { ["1=1", "x=0"] } else { ["0=0", "x=1"] }
  })
}

test "any path that a rename accepts can be downloaded" {
  pieces = ["", "a", ".", "..", ";", " ", "/", "%2e", "%2F", "%00", "?#", "\u{85}"]
  first = each(0..pieces.size)
  with_server(() => {
    ann = join("ann")
    _ = ann.upload("start", "kept")
    for second in pieces {
      for last in ["", ".", "/a"] {
        path = "{pieces[first]}{second}{last}"
        if FilePath.of(path) is none { continue }
        expect ann.rename("start", path).status() == 200
        encoded = path.split('/').map(part => part.percent_encode()).join("/")
        expect ann.client.get("/files/{encoded}").body == "kept"
        expect ann.rename(path, "start").status() == 200
      }
    }
  })
}

test "a download isn't cached or run, and is resumed only from the same version" {
  with_server(() => {
    ann = join("ann")
    _ = ann.upload("docs/a", "0123456789")
    whole = ann.client.get("/files/docs/a")
    etag = whole.header("etag")
    expect whole.header("cache-control") == "private, no-store"
    expect whole.header("content-disposition").starts_with(`attachment; filename="a"`)
    expect whole.header("content-security-policy") == "sandbox; default-src 'none'"
    expect ann.client.with_header("if-none-match", etag).get("/files/docs/a").status() == 304

    ranged = ann.client.with_header("range", "bytes=8-")
    expect ranged.get("/files/docs/a").body == "0123456789"
    expect ranged.with_header("if-range", etag).get("/files/docs/a").body == "89"
    expect ranged.with_header("if-match", etag).get("/files/docs/a").status() == 206
    beyond = ann.client.with_header("range", "bytes=10-").with_header("if-range", etag)
    expect beyond.get("/files/docs/a").status() == 416

    _ = ann.upload("docs/a", "abcdefghij")
    expect ranged.with_header("if-range", etag).get("/files/docs/a").body == "abcdefghij"
    expect ranged.with_header("if-match", etag).get("/files/docs/a").status() == 412
  })
}
