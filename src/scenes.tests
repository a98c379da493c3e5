// Helpers for the tests that run the real server on a simulated network, disk and clock.
import json
import server/scenarios { Reply, TestClient, as_user }
import ./main

const admin_token = "the-administrators-long-token"

pub fn with_server(scene: fn()) {
  scenarios.run(main.main, settings: ["ADMIN_TOKEN={admin_token}"], scene)
}

pub fn admin() -> TestClient {
  as_user("admin").with_header("authorization", "Bearer {admin_token}")
}

pub data Member { token_id: Text, client: TestClient }

pub fn join(name: Str) -> Member {
  issued = admin().post("/tokens", json.object().put("member", name).finish())
  Member { token_id: issued.text_at("id"), client: as_user(name).with_login(issued) }
}

pub fn Member.upload(self, path: Str, contents: Str) -> Reply {
  @client.call_with_bytes("PUT", "/files/{path}", contents)
}

pub fn Member.rename(self, from: Str, to: Str) -> Reply {
  @client.post("/renames", json.object().put("from", from).put("to", to).finish())
}

pub fn Member.delete(self, path: Str) -> Reply { @client.delete("/files/{path}") }

// Downloads every file, and returns them as "path=contents", in order of path.
pub fn all_files() -> List<Text> {
  listed = admin().get("/files")
  List.filled_by(listed.int_at("items.size"), i => {
    path = listed.text_at("items.{i}.path")
    "{path}={admin().get("/files/{path}").body}"
  })
}

// Opens an incident by hand, and returns its id.
pub fn Member.freeze(self) -> Text {
  admin().post("/incidents", json.object().put("token_id", @token_id).finish()).text_at("id")
}

pub fn close_incident(incident: Str) -> Reply { admin().post("/incidents/{incident}/close", "") }
