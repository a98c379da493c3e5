// Helpers for the tests that run the real server on a simulated network, disk and clock.
import json
import server/scenarios { Reply, TestClient, as_user, checkpoint, wait }
import ./main

const admin_token = "the-administrators-long-token"

pub fn with_server(scene: fn()) {
  scenarios.run(main.main, settings: ["ADMIN_TOKEN={admin_token}"], scene)
}

pub fn admin() -> TestClient {
  as_user("admin").with_header("authorization", "Bearer {admin_token}")
}

pub data Member { token_id: Text, client: TestClient }

pub fn join(name: Str) -> Member {
  issued = admin().post("/tokens", json.object().put("member", name).finish())
  Member { token_id: issued.text_at("id"), client: as_user(name).with_login(issued) }
}

pub fn Member.with_header(self, name: Str, value: Str) -> Member {
  Member { ..self, client: @client.with_header(name, value) }
}

pub fn Member.upload(self, path: Str, contents: Str) -> Reply {
  @client.call_with_bytes("PUT", "/files/{path}", contents)
}

pub fn Member.rename(self, from: Str, to: Str) -> Reply {
  @client.post("/renames", json.object().put("from", from).put("to", to).finish())
}

pub fn Member.delete(self, path: Str) -> Reply { @client.delete("/files/{path}") }

pub fn Member.history(self) -> Reply { admin().get("/tokens/{@token_id}/changes?limit=1000") }
pub fn Member.change_count(self) -> Int { @history().int_at("items.size") }

// Downloads every file, and returns them as "path=contents", in order of path.
pub fn all_files() -> List<Text> {
  listed = admin().get("/files")
  List.filled_by(listed.int_at("items.size"), i => {
    path = listed.text_at("items.{i}.path")
    "{path}={admin().get("/files/{path}").body}"
  })
}

pub fn Member.try_freeze(self) -> Reply {
  admin().post("/incidents", json.object().put("token_id", @token_id).finish())
}

// Freezes the token by hand, and returns its incident's id.
pub fn Member.freeze(self) -> Text { @try_freeze().text_at("id") }

pub fn newest_incident(field: Str = "id") -> Text {
  admin().get("/incidents").text_at("items.0.{field}")
}

pub fn thaw_incident(incident: Str) -> Reply { admin().post("/incidents/{incident}/thaw", "") }

pub fn close_incident(incident: Str) -> Reply { admin().post("/incidents/{incident}/close", "") }

// Returns a time that's after every change so far, and before any to come.
pub fn now() -> Moment {
  wait(1s)
  time = Moment.from_ms(checkpoint().at)
  wait(1s)
  time
}

pub const year_2020 = Moment.from_seconds(1_577_836_800)  // Scenes take place in 2027.

pub fn reversal_url(incident: Str, query: Str) -> Text { "/incidents/{incident}/reversal?{query}" }

// `more` is the rest of the query, such as "&recover_into=saved".
pub fn preview_from(incident: Str, from: Moment, more: Str = "") -> Reply {
  admin().get(reversal_url(incident, "from={from}{more}"))
}

pub fn apply_from(incident: Str, from: Moment, more: Str = "") -> Reply {
  admin().post(reversal_url(incident, "from={from}{more}"), "")
}

pub fn preview_and_apply(incident: Str, from: Moment, more: Str = "") -> List<Reply> {
  [preview_from(incident, from, more), apply_from(incident, from, more)]
}

// Returns a line for each entry of a report. "a>b" is a file that's at a and used to be at b.
pub fn outline(report: Reply) -> List<Text> {
  restores = List.filled_by(report.int_at("restores.size"), i => {
    is_partial = report.json_at("restores.{i}.is_partial") == "true"
    "{if is_partial { "partial " } else { "" }}{paths_at(report, "restores.{i}")}"
  })

  conflicts = List.filled_by(report.int_at("conflicts.size"), i => {
    "{report.text_at("conflicts.{i}.reason")} {paths_at(report, "conflicts.{i}")}"
  })

  restores + conflicts
}

fn paths_at(report: Reply, entry: Str) -> Text {
  paths = ["{entry}.current", "{entry}.earlier"].map(field => {
    if report.json_at(field) == "null" { "" } else { report.text_at("{field}.path") }
  })

  paths.join(">")
}
