// Helpers for the tests that run the real server on a simulated network, disk and clock.
import json
import server/scenarios { Reply, TestClient, anonymous, as_user }

pub const admin_settings: List<Text> = ["ADMIN_NAME=admin", "ADMIN_PASSWORD=admin's long password"]

pub fn log_in(name: Str) -> TestClient {
  login = json.object().put("name", name).put("password", "{name}'s long password").finish()
  as_user(name).with_login(anonymous().post("/login", login))
}

pub fn new_member(name: Str, role: Str) -> Text {
  json.object()
    .put("name", name)
    .put("password", "{name}'s long password")
    .put("role", role)
    .finish()
}

pub fn hire(admin: TestClient, name: Str, role: Str) -> TestClient {
  expect admin.post("/members", new_member(name, role)).status() == 201
  log_in(name)
}

// The status and the code of an error, as in "409 retired".
pub fn refusal(reply: Reply) -> Text { "{reply.status()} {reply.text_at("error")}" }

pub const money = `{"type":"amount","places":2}`
pub const text = `{"type":"text"}`

pub fn definition(kind: Str, on_split: Str, on_merge: Str, follows_land: Bool = false) -> Text {
  behaviors = "\"on_split\":\"{on_split}\",\"on_merge\":\"{on_merge}\""
  "\{\"label\":\"A field\",\"kind\":{kind},{behaviors},\"follows_land\":{follows_land}}"
}
