// Helpers for the tests that run the real server on a simulated network, disk and clock. An Office
// sends each request, and deeds.tests writes the bodies that list owners.
import json
import server/scenarios { Reply, TestClient, anonymous, as_user }
import ./deeds { Plot, ana, mistyped }
import ./main

pub fn with_server(scene: fn()) {
  scenarios.run(
    main.main,
    settings: ["ADMIN_NAME=admin", "ADMIN_PASSWORD=admin's long password"],
    scene,
  )
}

pub fn log_in(name: Str) -> TestClient {
  login = json.object().put("name", name).put("password", "{name}'s long password").finish()
  as_user(name).with_login(anonymous().post("/login", login))
}

pub fn new_member(name: Str, role: Str) -> Text {
  json.object()
    .put("name", name)
    .put("password", "{name}'s long password")
    .put("role", role)
    .finish()
}

pub fn hire(admin: TestClient, name: Str, role: Str) -> TestClient {
  expect admin.post("/members", new_member(name, role)).status() == 201
  log_in(name)
}

pub const money = `{"type":"amount","places":2}`
pub const text = `{"type":"text"}`

pub fn definition(kind: Str, on_split: Str, on_merge: Str, follows_land: Bool = false) -> Text {
  behaviors = "\"on_split\":\"{on_split}\",\"on_merge\":\"{on_merge}\""
  "\{\"label\":\"A field\",\"kind\":{kind},{behaviors},\"follows_land\":{follows_land}}"
}

// A member in each role.
pub data Office { admin: TestClient, registrar: TestClient, notary: TestClient }

pub fn with_office(scene: fn(Office)) {
  with_server(() => {
    admin = log_in("admin")
    scene(Office {
      admin,
      registrar: hire(admin, "rosa", "registrar"),
      notary: hire(admin, "nico", "notary"),
    })
  })
}

// It has the usual fields, and a parcel A of 300 m² on which Luis's id and name both have a slip.
pub fn with_mistyped_owner(scene: fn(Office)) {
  with_office(office => {
    office.define_usual_fields()
    owners = [deeds.owner(ana, "1/3", "Ana Quispe"), deeds.owner(mistyped, "4/6", "Luis Mamami")]
    office.register(deeds.plot_of("A", "300", owners))
    scene(office)
  })
}

// ## Changing the register

pub fn Office.define(self, key: Str, body: Str) {
  expect @admin.put("/fields/{key}", body).status() == 201
}

// The fields that the spec speaks of.
pub fn Office.define_usual_fields(self) {
  @define("value", definition(money, "by_area", "sum"))
  @define("mortgage", definition(text, "every_piece", "keep_all", follows_land: true))
  @define("well", definition(text, "one_piece", "keep_all"))
  @define("district", definition(text, "every_piece", "must_match"))
}

pub fn Office.try_register(self, new: Plot) -> Reply {
  @registrar.post("/parcels", deeds.registration(new))
}

pub fn Office.register(self, new: Plot) { expect @try_register(new).status() == 201 }

pub fn Office.try_record(self, number: Str, field: Str, value: Str) -> Reply {
  body = json.object().put("field", field).put("value", value).put("document", "Deed of {field}")
  @registrar.post("/parcels/{number}/entries", body.finish())
}

// Returns the new entry's id.
pub fn Office.record(self, number: Str, field: Str, value: Str) -> Text {
  @try_record(number, field, value).text_at("id")
}

pub fn Office.divide(self, number: Str, pieces: [Plot], givers: Str = "") -> Reply {
  @registrar.post("/divisions", deeds.division(number, pieces, givers))
}

pub fn Office.merge(self, numbers: [Str], into: Plot, givers: Str = "") -> Reply {
  @registrar.post("/mergers", deeds.merger(numbers, into, givers))
}

// The answers are JSON, in the order of the operation's questions.
pub fn Office.answer(self, operation: Reply, answers: [Str]) -> Reply {
  ids = column(operation, "questions", "id")
  listed = List.filled_by(answers.size, i => "\"{ids[i]}\":{answers[i]}").join(",")
  @registrar.post("/operations/{operation.text_at("id")}/answers", "\{\"answers\":\{{listed}}}")
}

pub fn Office.withdraw(self, operation: Reply) -> Reply {
  @registrar.post("/operations/{operation.text_at("id")}/withdraw", "")
}

pub fn Office.release(self, id: Str, scope: Str) -> Reply {
  @registrar.post(
    "/entries/{id}/release",
    "\{\"scope\":\"{scope}\",\"document\":\"Deed of release\"}",
  )
}

pub fn Office.cancel(self, id: Str) -> Reply {
  @registrar.post("/entries/{id}/cancel", `{"document":"Inspection"}`)
}

pub fn Office.transfer(self, number: Str, from: Str, to: Str) -> Reply {
  @registrar.post("/parcels/{number}/transfers", deeds.sale(from, to))
}

pub fn Office.correct(
  self,
  number: Str,
  owner: Str,
  new_id: Str? = none,
  new_name: Str? = none,
) -> Reply {
  @registrar.post("/parcels/{number}/corrections", deeds.correction(owner, new_id, new_name))
}

// ## Reading the register

pub fn Office.read_again(self, operation: Reply) -> Reply {
  @notary.get("/operations/{operation.text_at("id")}")
}

// One member of each of a parcel's open entries in a field.
pub fn Office.values(self, number: Str, field: Str, member: Str = "value") -> List<Text> {
  parcel = @notary.get("/parcels/{number}")
  (keys, members) = (column(parcel, "entries", "field"), column(parcel, "entries", member))
  var found = List<Text>()
  for i, key in keys {
    if key == field { found.push(members[i]) }
  }

  found
}

// As in "40123456=1/3 H1=2/3".
pub fn Office.owners_of(self, number: Str) -> Text {
  shares(@notary.get("/parcels/{number}"), "owners")
}

// The parcels that a search for this id finds, as in "A=1/2 B=1/1".
pub fn Office.holdings_of(self, id: Str) -> Text {
  shares(@notary.get("/parcels?limit=200&owner={id.percent_encode()}"), "items", "number")
}

// Each item of a chain of title as JSON, from all of its pages.
pub fn Office.chain_of(self, number: Str, limit: Int = 200) -> List<Text> {
  var items = List<Text>(), from = ""
  loop {
    page = @notary.get("/parcels/{number}/title?limit={limit}&from={from}")
    expect page.int_at("items.size") <= limit
    items.append(List.filled_by(page.int_at("items.size"), i => page.json_at("items.{i}")))
    if page.json_at("next") == "null" { return items }
    from = page.text_at("next")
  }
}

// ## Reading a reply

// The status and the code of an error, as in "409 retired".
pub fn refusal(reply: Reply) -> Text { "{reply.status()} {reply.text_at("error")}" }

// The same with its field, as in "409 not_an_owner 99".
pub fn blame(reply: Reply) -> Text { "{refusal(reply)} {reply.text_at("field")}" }

// One member of each item in a reply's list.
pub fn column(reply: Reply, list: Str, member: Str) -> List<Text> {
  List.filled_by(reply.int_at("{list}.size"), i => reply.text_at("{list}.{i}.{member}"))
}

// The list at this path, with each item's share, as in "40123456=1/3 H1=2/3".
pub fn shares(reply: Reply, list: Str, named_by: Str = "id") -> Text {
  (names, parts) = (column(reply, list, named_by), column(reply, list, "share"))
  List.filled_by(names.size, i => "{names[i]}={parts[i]}").join(" ")
}
