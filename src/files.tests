import server/scenarios { anonymous, power_loss, start }
import ./scenes { admin, join, with_server }

with scenarios

test "members share files, which outlast a power failure" {
  with_server(() => {
    (ann, bo) = (join("ann"), join("bo"))
    expect ann.upload("docs/a", "one").status() == 201
    expect bo.upload("docs/a", "two").status() == 200
    every_byte = List.filled_by(256, i => u8(i))
    expect ann.client.call_with_bytes("PUT", "/files/b", every_byte).status() == 201
    expect ann.upload("empty", "").status() == 201

    power_loss()
    start([])
    expect ann.client.get("/files/docs/a").body == "two"
    expect bo.client.get("/files/b").bytes() == every_byte
    expect admin().get("/files/empty").status() == 200
    expect ann.client.get("/files/docs").status() == 404
    expect anonymous().get("/files/b").status() == 401
  })
}

test "files are listed in order of path" {
  with_server(() => {
    ann = join("ann")
    for path in ["b/2", "c", "b/1", "a"] { _ = ann.upload(path, "abc") }
    first = ann.client.get("/files?prefix=b/&limit=1")
    expect first.text_at("items.0.path") == "b/1" and first.int_at("items.0.size") == 3
    expect first.text_at("items.0.sha256").starts_with("ba7816bf")
    second = ann.client.get("/files?prefix=b/&cursor={first.text_at("next")}")
    expect second.text_at("items.0.path") == "b/2" and second.int_at("items.size") == 1
  })
}

test "a path is percent-decoded, and a bad one is refused" {
  with_server(() => {
    ann = join("ann")
    expect ann.upload("caf%C3%A9%20100%25", "x").text_at("path") == "café 100%"
    expect ann.client.get("/files/caf%C3%A9%20100%25").body == "x"
    for path in ["a//b", "a/", "a/%2E%2E/b", "a%0Ab", "a".repeat(1025)] {
      expect ann.upload(path, "x").status() == 400
    }

    expect ann.client.get("/files").int_at("items.size") == 1
  })
}
