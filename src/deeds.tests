// Helpers for the tests of who owns what. A list of owners is written as in "40123456=1/3 H1=2/3".
import json
import server/scenarios { Reply }
import ./office { Office, column }

pub const ana = "40123456"
pub const luis = "40654321"
pub const eva = "70000001"

fn members(word: Str) -> Text {
  (id, share) = word.cut('=')
  "\"id\":{json.quote(id)},\"share\":\"{share else "1"}\""
}

// Each is named after their id, as it's spelled here. A share that's left out is the whole.
fn owners_json(owners: Str) -> Text {
  listed = owners.words().map(word => "\{{members(word)},\"name\":\"Name {word.cut('=').0}\"}")
  "[{listed.join(",")}]"
}

pub fn plot(number: Str, area: Str, owners: Str) -> Text {
  "\{\"number\":\"{number}\",\"area\":{area},\"owners\":{owners_json(owners)}}"
}

pub fn register(office: Office, number: Str, area: Str, owners: Str) {
  body = "{plot(number, area, owners).trim_suffix("}")},\"document\":\"Title\"}"
  expect office.registrar.post("/parcels", body).status() == 201
}

// The ticket's parcel.
pub fn register_a(office: Office) { register(office, "A", "300", "{ana}=1/3 {luis}=2/3") }

pub fn sale(from: Str, to: Str) -> Text {
  givers = from.words().map(word => "\{{members(word)}}").join(",")
  "\{\"from\":[{givers}],\"to\":{owners_json(to)},\"document\":\"Deed of sale\"}"
}

pub fn transfer(office: Office, number: Str, from: Str, to: Str) -> Reply {
  office.registrar.post("/parcels/{number}/transfers", sale(from, to))
}

// A value that's none is left out.
pub fn correction(owner: Str, new_id: Str? = none, new_name: Str? = none) -> Text {
  var body = json.object().put("owner", owner)
  if new_id is some(id) { body = body.put("new_id", id) }
  if new_name is some(name) { body = body.put("new_name", name) }
  body.put("document", "Deed of correction").finish()
}

pub fn correct(
  office: Office,
  number: Str,
  owner: Str,
  new_id: Str? = none,
  new_name: Str? = none,
) -> Reply {
  office.registrar.post("/parcels/{number}/corrections", correction(owner, new_id, new_name))
}

fn words_json(words: Str) -> Text { json.encode(words.words().map(word => Text(word))) }

// `givers` is left out if it's empty.
fn deed(parcels: Str, givers: Str) -> Text {
  named = if givers.is_empty() { "" } else { "\"givers\":{words_json(givers)}," }
  "\{{parcels},{named}\"document\":\"Deed\"}"
}

// Each piece is a `plot`.
pub fn divide(office: Office, number: Str, pieces: [Text], givers: Str = "") -> Reply {
  parcels = "\"parcel\":\"{number}\",\"pieces\":[{pieces.join(",")}]"
  office.registrar.post("/divisions", deed(parcels, givers))
}

pub fn merge(office: Office, numbers: Str, into: Str, givers: Str = "") -> Reply {
  office.registrar.post(
    "/mergers",
    deed("\"parcels\":{words_json(numbers)},\"into\":{into}", givers),
  )
}

// The list at this path in a reply.
pub fn shares(reply: Reply, list: Str, named_by: Str = "id") -> Text {
  (names, parts) = (column(reply, list, named_by), column(reply, list, "share"))
  List.filled_by(names.size, i => "{names[i]}={parts[i]}").join(" ")
}

pub fn owners_of(office: Office, number: Str) -> Text {
  shares(office.notary.get("/parcels/{number}"), "owners")
}

// The parcels that a search for this id finds, as in "A=1/2 B=1/1".
pub fn holdings_of(office: Office, id: Str) -> Text {
  shares(office.notary.get("/parcels?limit=200&owner={id.percent_encode()}"), "items", "number")
}

// Each item of a chain of title as JSON, from all of its pages.
pub fn chain_of(office: Office, number: Str, limit: Int = 200) -> List<Text> {
  var items = List<Text>(), from = ""
  loop {
    page = office.notary.get("/parcels/{number}/title?limit={limit}&from={from}")
    expect page.int_at("items.size") <= limit
    items.append(List.filled_by(page.int_at("items.size"), i => page.json_at("items.{i}")))
    if page.json_at("next") == "null" { return items }
    from = page.text_at("next")
  }
}

// The status, the code and the field of an error, as in "409 not_an_owner 99".
pub fn blame(reply: Reply) -> Text { "{office.refusal(reply)} {reply.text_at("field")}" }
