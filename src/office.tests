// Helpers for the tests that run the real server on a simulated network, disk and clock.
import json
import server/scenarios { Reply, TestClient, anonymous, as_user }
import ./deeds { Plot }
import ./main

pub fn with_server(scene: fn()) {
  scenarios.run(
    main.main,
    settings: ["ADMIN_NAME=admin", "ADMIN_PASSWORD=admin's long password"],
    scene,
  )
}

pub fn log_in(name: Str) -> TestClient {
  login = json.object().put("name", name).put("password", "{name}'s long password").finish()
  as_user(name).with_login(anonymous().post("/login", login))
}

pub fn new_member(name: Str, role: Str) -> Text {
  json.object()
    .put("name", name)
    .put("password", "{name}'s long password")
    .put("role", role)
    .finish()
}

pub fn hire(admin: TestClient, name: Str, role: Str) -> TestClient {
  expect admin.post("/members", new_member(name, role)).status() == 201
  log_in(name)
}

// The status and the code of an error, as in "409 retired".
pub fn refusal(reply: Reply) -> Text { "{reply.status()} {reply.text_at("error")}" }

pub const money = `{"type":"amount","places":2}`
pub const text = `{"type":"text"}`

pub fn definition(kind: Str, on_split: Str, on_merge: Str, follows_land: Bool = false) -> Text {
  behaviors = "\"on_split\":\"{on_split}\",\"on_merge\":\"{on_merge}\""
  "\{\"label\":\"A field\",\"kind\":{kind},{behaviors},\"follows_land\":{follows_land}}"
}

// A member in each role.
pub data Office { admin: TestClient, registrar: TestClient, notary: TestClient }

pub fn with_office(scene: fn(Office)) {
  with_server(() => {
    admin = log_in("admin")
    scene(Office {
      admin,
      registrar: hire(admin, "rosa", "registrar"),
      notary: hire(admin, "nico", "notary"),
    })
  })
}

pub fn Office.define(self, key: Str, body: Str) {
  expect @admin.put("/fields/{key}", body).status() == 201
}

// The fields that the spec speaks of.
pub fn Office.define_usual_fields(self) {
  @define("value", definition(money, "by_area", "sum"))
  @define("mortgage", definition(text, "every_piece", "keep_all", follows_land: true))
  @define("well", definition(text, "one_piece", "keep_all"))
  @define("district", definition(text, "every_piece", "must_match"))
}

pub fn Office.try_register(self, new: Plot) -> Reply {
  @registrar.post("/parcels", deeds.registration(new))
}

pub fn Office.register(self, new: Plot) { expect @try_register(new).status() == 201 }

pub fn Office.try_record(self, number: Str, field: Str, value: Str) -> Reply {
  body = json.object().put("field", field).put("value", value).put("document", "Deed of {field}")
  @registrar.post("/parcels/{number}/entries", body.finish())
}

// Returns the new entry's id.
pub fn Office.record(self, number: Str, field: Str, value: Str) -> Text {
  @try_record(number, field, value).text_at("id")
}

// One member of each item in a reply's list.
pub fn column(reply: Reply, list: Str, member: Str) -> List<Text> {
  List.filled_by(reply.int_at("{list}.size"), i => reply.text_at("{list}.{i}.{member}"))
}

// One member of each of a parcel's open entries in a field.
pub fn Office.values(self, number: Str, field: Str, member: Str = "value") -> List<Text> {
  parcel = @notary.get("/parcels/{number}")
  (keys, members) = (column(parcel, "entries", "field"), column(parcel, "entries", member))
  var found = List<Text>()
  for i, key in keys {
    if key == field { found.push(members[i]) }
  }

  found
}

pub fn Office.divide(self, number: Str, pieces: [Plot], givers: Str = "") -> Reply {
  @registrar.post("/divisions", deeds.division(number, pieces, givers))
}

pub fn Office.merge(self, numbers: [Str], into: Plot, givers: Str = "") -> Reply {
  @registrar.post("/mergers", deeds.merger(numbers, into, givers))
}

// The answers are JSON, in the order of the operation's questions.
pub fn Office.answer(self, operation: Reply, answers: [Str]) -> Reply {
  ids = column(operation, "questions", "id")
  listed = List.filled_by(answers.size, i => "\"{ids[i]}\":{answers[i]}").join(",")
  @registrar.post("/operations/{operation.text_at("id")}/answers", "\{\"answers\":\{{listed}}}")
}

pub fn Office.withdraw(self, operation: Reply) -> Reply {
  @registrar.post("/operations/{operation.text_at("id")}/withdraw", "")
}

pub fn Office.release(self, id: Str, scope: Str) -> Reply {
  @registrar.post(
    "/entries/{id}/release",
    "\{\"scope\":\"{scope}\",\"document\":\"Deed of release\"}",
  )
}

pub fn Office.cancel(self, id: Str) -> Reply {
  @registrar.post("/entries/{id}/cancel", `{"document":"Inspection"}`)
}
