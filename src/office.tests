// Helpers for the tests that run the real server on a simulated network, disk and clock.
import json
import server/scenarios { Reply, TestClient, anonymous, as_user }
import ./main

pub fn with_server(scene: fn()) {
  scenarios.run(
    main.main,
    settings: ["ADMIN_NAME=admin", "ADMIN_PASSWORD=admin's long password"],
    scene,
  )
}

pub fn log_in(name: Str) -> TestClient {
  login = json.object().put("name", name).put("password", "{name}'s long password").finish()
  as_user(name).with_login(anonymous().post("/login", login))
}

pub fn new_member(name: Str, role: Str) -> Text {
  json.object()
    .put("name", name)
    .put("password", "{name}'s long password")
    .put("role", role)
    .finish()
}

pub fn hire(admin: TestClient, name: Str, role: Str) -> TestClient {
  expect admin.post("/members", new_member(name, role)).status() == 201
  log_in(name)
}

// The status and the code of an error, as in "409 retired".
pub fn refusal(reply: Reply) -> Text { "{reply.status()} {reply.text_at("error")}" }

pub const money = `{"type":"amount","places":2}`
pub const text = `{"type":"text"}`

pub fn definition(kind: Str, on_split: Str, on_merge: Str, follows_land: Bool = false) -> Text {
  behaviors = "\"on_split\":\"{on_split}\",\"on_merge\":\"{on_merge}\""
  "\{\"label\":\"A field\",\"kind\":{kind},{behaviors},\"follows_land\":{follows_land}}"
}

// A member in each role.
pub data Office { admin: TestClient, registrar: TestClient, notary: TestClient }

pub fn with_office(scene: fn(Office)) {
  with_server(() => {
    admin = log_in("admin")
    scene(Office {
      admin,
      registrar: hire(admin, "rosa", "registrar"),
      notary: hire(admin, "nico", "notary"),
    })
  })
}

// The members of a JSON object for a parcel that has one owner.
fn parcel_members(number: Str, area: Str) -> Text {
  owners = `[{"id":"40123456","name":"Ana Quispe","share":"1"}]`
  "\"number\":\"{number}\",\"area\":{area},\"owners\":{owners}"
}

pub fn Office.register(self, number: Str, area: Str) -> Reply {
  @registrar.post("/parcels", "\{{parcel_members(number, area)},\"document\":\"Title\"}")
}
