// Corrections of an owner's id or name, through the server.
import json
import tasks
import server/scenarios { Reply, kill, start }
import ./deeds { ana, correction, eva, luis, owner, plot, plot_of }
import ./office { Office, blame, column, definition, refusal, shares, text, with_office }

with scenarios

const mistyped = "40654312"
const first_owners = `[{"id":"40123456","name":"Ana Quispe","share":"1/3"},{"id":"40654312","name":"Luis Mamami","share":"4/6"}]`

// Luis's id and his name both have a slip.
fn with_parcel_a(scene: fn(Office)) {
  with_office(office => {
    office.define_usual_fields()
    owners = [owner(ana, "1/3", "Ana Quispe"), owner(mistyped, "4/6", "Luis Mamami")]
    office.register(plot_of("A", "300", owners))
    scene(office)
  })
}

test "a name is corrected, and the share, the mortgage and the registration stay" {
  with_parcel_a(office => {
    _ = office.record("A", "mortgage", "Agrobanco")
    (before, registration) = (office.notary.get("/parcels/A"), office.chain_of("A"))
    item = office.correct("A", "40.654.312", new_name: "Luis Mamani")
    expect item.status() == 201
    expect json.decode<Map<Text, json.RawJson>>(item.body).keys().join(" ")
      == "kind parcel act owners was now"
    expect item.text_at("kind") == "correction" and item.text_at("parcel") == "A"
    expect item.text_at("act.by") == "rosa" and item.text_at("act.document") == "Deed of correction"
    expect item.json_at("was") == `{"id":"40654312","name":"Luis Mamami"}`
    expect item.json_at("now") == `{"id":"40654312","name":"Luis Mamani"}`
    expect item.json_at("owners") == first_owners.replace("Mamami", "Mamani")

    expect office.notary.get("/parcels/A").body == before.body.replace("Mamami", "Mamani")
    expect office.chain_of("A") == [item.body, registration[0]]
    expect registration[0].contains(first_owners)
  })
}

test "searches and transfers go by a corrected id, and other parcels keep the old one" {
  with_parcel_a(office => {
    office.register(plot("E", "1", mistyped))
    item = office.correct("A", mistyped, new_id: luis)
    expect item.status() == 201
    expect item.json_at("now") == `{"id":"40654321","name":"Luis Mamami"}`
    expect office.holdings_of("40.654.321") == "A=4/6" and office.holdings_of(mistyped) == "E=1/1"
    expect blame(office.transfer("A", "{mistyped}=1/6", "{eva}=1/6"))
      == "409 not_an_owner {mistyped}"
    expect office.transfer("A", "{luis}=1/6", "{eva}=1/6").status() == 201
  })
}

test "a correction that's refused changes nothing" {
  with_parcel_a(office => {
    (before, chain) = (office.notary.get("/parcels/A").body, office.chain_of("A"))
    expect blame(office.correct("A", "99", luis)) == "409 not_an_owner 99"
    expect refusal(office.correct("A", mistyped)) == "400 bad_request"
    expect blame(office.correct("A", mistyped, "40/654")) == "400 bad_request new_id"
    expect blame(office.correct("A", mistyped, luis, " ")) == "400 bad_request new_name"
    expect blame(office.correct("A", mistyped, "40.123.456")) == "409 repeated_owner 40.123.456"
    expect office.correct("X", mistyped, luis).status() == 404

    (path, good) = ("/parcels/A/corrections", correction(mistyped, luis))
    expect blame(office.registrar.post(path, good.replace("Deed of correction", "—")))
      == "400 bad_request document"
    expect office.registrar.post(path, good.replace("\"{luis}\"", "null")).status() == 400
    for member in [office.notary, office.admin] { expect member.post(path, good).status() == 403 }

    expect office.notary.get("/parcels/A").body == before and office.chain_of("A") == chain
  })
}

test "a correction is recorded even if nothing differs" {
  with_parcel_a(office => {
    item = office.correct("A", ana, ana, "Ana Quispe")
    expect item.json_at("was") == item.json_at("now") and item.json_at("owners") == first_owners
    expect office.chain_of("A")[0] == item.body
  })
}

test "a correction takes its turn in the chain of each descendant" {
  with_parcel_a(office => {
    sale = office.transfer("A", "{ana}=1/6", "{eva}=1/6")
    earlier = office.chain_of("A")
    item = office.correct("A", mistyped, luis, "Luis Mamani")
    halves = plot("B", "100", "{ana}=1/2 {eva}=1/2")
    expect blame(office.divide("A", [halves, plot("C", "200", mistyped)]))
      == "409 owner_loses_land {luis}"
    expect office.divide("A", [halves, plot("C", "200", luis)]).status() == 201

    title = office.notary.get("/parcels/C/title")
    expect column(title, "items", "kind") == ["division", "correction", "transfer", "registration"]
    expect shares(title, "items.1.owners") == "{ana}=1/6 {luis}=4/6 {eva}=1/6"
    expect shares(title, "items.2.owners") == "{ana}=1/6 {mistyped}=4/6 {eva}=1/6"
    expect title.json_at("items.3.owners") == first_owners

    items = office.chain_of("C")
    expect items[1] == item.body and items[2] == sale.body and items[2..] == earlier
    expect office.chain_of("B")[1..] == items[1..] and office.chain_of("C", limit: 1) == items

    kill()
    start([])
    expect office.chain_of("C") == items
    expect blame(office.correct("A", luis, new_name: "Luis")) == "409 retired A"
  })
}

const well_to_b: List<Str> = [`{"piece":"B"}`]

// Ana gets B, and `heir` gets C. It waits to be told which has the well.
fn pending_division(
  office: Office,
  heir: Str,
  givers: Str = "",
  name: Str = "Luis Mamani",
) -> Reply {
  _ = office.record("A", "well", "North well")
  piece = plot_of("C", "200", [owner(heir, name: name)])
  pending = office.divide("A", [plot("B", "100", ana), piece], givers)
  expect pending.status() == 202
  pending
}

test "a held parcel is corrected, and its operation stays as it was" {
  with_parcel_a(office => {
    pending = pending_division(office, mistyped)
    respelled: Str? = each(none, some("40.654.312"))
    expect office.correct("A", mistyped, respelled, "Luis Mamani").status() == 201
    expect office.read_again(pending).body == pending.body
    expect office.correct("C", mistyped, luis).status() == 404

    expect office.answer(pending, well_to_b).status() == 200
    expect office.owners_of("C") == "{mistyped}=1/1"
    expect column(office.notary.get("/parcels/C/title"), "items", "kind")
      == ["division", "correction", "registration"]
  })
}

test "a pending division doesn't give a corrected owner's land to the mistyped id" {
  with_parcel_a(office => {
    pending = pending_division(office, mistyped, givers: each("", mistyped))
    expect office.correct("A", mistyped, luis).status() == 201
    expect office.correct("A", ana, new_name: "Ana Quispe Rojas").status() == 201

    refused = office.answer(pending, well_to_b)
    expect blame(refused) == "409 owner_loses_land {luis}"
    expect office.read_again(pending).body
      == pending.body.replace(`"blocked":null`, "\"blocked\":{refused.body}")
    expect office.holdings_of(luis) == "A=4/6" and office.holdings_of(mistyped) == ""

    if each(true, false) {
      expect office.withdraw(pending).json_at("blocked") == "null"
      expect office.divide("A", [plot("B", "100", ana), plot("C", "200", luis)]).status() == 202
    } else {
      expect office.correct("A", luis, mistyped).status() == 201
      expect office.read_again(pending).body == pending.body
      expect office.answer(pending, well_to_b).status() == 200
    }
  })
}

test "a pending division that already has the right id isn't blocked by its correction" {
  with_parcel_a(office => {
    pending = pending_division(office, luis, givers: mistyped)
    expect office.correct("A", mistyped, luis).status() == 201
    expect office.read_again(pending).body == pending.body
    expect office.answer(pending, well_to_b).status() == 200
    expect office.holdings_of(luis) == "C=1/1"
  })
}

test "a pending merger is blocked by a correction on any of its parcels" {
  with_parcel_a(office => {
    office.define("address", definition(text, "ask", "ask"))
    office.register(plot("E", "100", mistyped))
    _ = office.record("A", "address", "Av. Sol 100")
    pending = office.merge(["A", "E"], plot("D", "400", "{ana}=1/4 {mistyped}=3/4"))
    expect office.correct(each("A", "E"), mistyped, luis).status() == 201
    expect office.read_again(pending).text_at("blocked.error") == "owner_loses_land"
    expect blame(office.answer(pending, [`{"values":{"D":null}}`])) == "409 owner_loses_land {luis}"
  })
}

// Checks that `blocked` and the reply to an answer are the same error, which changes nothing.
fn blocked_by(office: Office, pending: Reply) -> Text {
  refused = office.answer(pending, well_to_b)
  expect refused.status() == 409
  expect office.read_again(pending).body
    == pending.body.replace(`"blocked":null`, "\"blocked\":{refused.body}")
  blame(refused)
}

test "a pending division doesn't put Luis's piece under Ana's id once they're swapped" {
  with_office(office => {
    office.define_usual_fields()
    office.register(plot("A", "300", "2=1/2 1=1/2"))
    _ = office.record("A", "well", "North well")
    pending = office.divide("A", [plot("B", "150", eva), plot("C", "150", "1")], givers: "2")
    for (was, now) in [("2", "9"), ("1", "2"), ("9", "1")] {
      expect office.correct("A", was, now).status() == 201
    }

    expect blocked_by(office, pending) == "409 owner_corrected 1"
    kill()
    start([])
    expect blocked_by(office, pending) == "409 owner_corrected 1"
    expect office.holdings_of("2") == "A=1/2"

    expect office.withdraw(pending).status() == 200
    luis_piece = plot_of("C", "150", [owner("2", name: "Name 1")])
    again = office.divide("A", [plot("B", "150", eva), luis_piece], givers: "1")
    expect again.json_at("blocked") == "null" and office.answer(again, well_to_b).status() == 200
    expect office.holdings_of("2") == "C=1/1"
  })
}

test "a pending division doesn't bring back a misspelled name" {
  with_parcel_a(office => {
    pending = pending_division(office, "40.654.312", name: "Luis Mamami")
    _ = office.correct("A", mistyped, new_name: "Luis Mamani")
    expect blocked_by(office, pending) == "409 owner_corrected 40.654.312"
    _ = office.correct("A", mistyped, new_name: "Luis Mamami")
    expect office.read_again(pending).body == pending.body

    _ = office.correct("A", mistyped, luis)
    expect blocked_by(office, pending) == "409 owner_loses_land {luis}"
    _ = office.correct("A", luis, "40-654-312")
    expect office.read_again(pending).body == pending.body
    expect office.answer(pending, well_to_b).status() == 200
  })
}

test "a name isn't brought back under a corrected id, or from between two corrections" {
  with_parcel_a(office => {
    name = each("Luis Mamami", "Luis Mamani")
    pending = pending_division(office, luis, givers: mistyped, name)
    _ = office.correct("A", mistyped, luis, "Luis Mamani")
    _ = office.correct("A", luis, new_name: "Luis Mamani Soto")
    expect blocked_by(office, pending) == "409 owner_corrected {luis}"

    _ = office.correct("A", luis, mistyped, "Luis Mamami")
    expect office.read_again(pending).body == pending.body
  })
}

test "a spare id that was used for a swap doesn't block a sale to its real holder" {
  with_office(office => {
    office.define_usual_fields()
    office.register(plot("A", "300", "2=1/2 1=1/2"))
    _ = office.record("A", "well", "North well")
    pending = office.divide("A", [plot("B", "150", eva), plot("C", "150", "9")], givers: "1 2")
    for (was, now) in [("2", "9"), ("1", "2"), ("9", "1")] { _ = office.correct("A", was, now) }

    expect office.answer(pending, well_to_b).status() == 200
  })
}

test "entries that block a merger come before a corrected name" {
  with_parcel_a(office => {
    office.define("address", definition(text, "ask", "ask"))
    office.register(plot("E", "100"))
    _ = office.record("A", "address", "Av. Sol 100")
    pending = office.merge(["A", "E"], plot("D", "400", "{ana}=1/2 {mistyped}=1/2"))
    _ = office.correct("E", ana, new_name: "Ana Quispe")
    district = office.record("A", "district", "Junín")
    for reason in ["409 must_match district", "409 owner_corrected {ana}"] {
      refused = office.answer(pending, [`{"values":{"D":null}}`])
      expect blame(refused) == reason
        and office.read_again(pending).json_at("blocked") == refused.body
      _ = office.cancel(district)
    }
  })
}

// `simulate` runs each of these many times. With `only: []`, just the order of the tasks changes.
test "when a correction races with an answer, only one of them is saved" {
  with_parcel_a(office => {
    pending = pending_division(office, mistyped)
    statuses = simulate(only: [], () => tasks.map_index(2, i => match i {
      0 => office.correct("A", mistyped, luis).status()
      else => office.answer(pending, well_to_b).status()
    }))

    expect statuses == [201, 409] or statuses == [409, 200]
    expect (office.holdings_of(luis), office.holdings_of(mistyped))
      == if statuses[0] == 201 { ("A=4/6", "") } else { ("", "C=1/1") }
  })
}

test "when a corrected name races with an answer, it's never undone" {
  with_parcel_a(office => {
    pending = pending_division(office, mistyped, name: "Luis Mamami")
    statuses = simulate(only: [], () => tasks.map_index(2, i => match i {
      0 => office.correct("A", mistyped, new_name: "Luis Mamani").status()
      else => office.answer(pending, well_to_b).status()
    }))

    expect statuses == [201, 409] or statuses == [409, 200]
  })
}

test "when two owners are given one id at once, only one gets it, and a sale isn't lost" {
  with_parcel_a(office => {
    office.register(plot("E", "1", "1=1/4 2=1/4 3=1/2"))
    statuses = simulate(only: [], () => tasks.map_index(3, i => match i {
      2 => office.transfer("E", "3=1/2", "4=1/2").status()
      else => office.correct("E", "{i + 1}", "9").status()
    }))

    expect statuses == [201, 409, 201] or statuses == [409, 201, 201]
    expect office.owners_of("E")
      == if statuses[0] == 201 { "9=1/4 2=1/4 4=1/2" } else { "1=1/4 9=1/4 4=1/2" }
    expect office.chain_of("E").size == 3
  })
}

// This tries a crash, a power loss, a full disk and a failed sync at each write in turn.
test "whatever fails, a correction is saved whole or not at all, and a retry doesn't repeat it" {
  with_parcel_a(office => {
    registrar = office.registrar.with_header("idempotency-key", "k")
    body = correction(mistyped, luis)
    reply = simulate(() => registrar.post("/parcels/A/corrections", body))

    is_saved = office.holdings_of(luis) != ""
    if reply.end is :status(201) { expect is_saved }
    expect office.chain_of("A").size == if is_saved { 2 } else { 1 }

    expect registrar.post("/parcels/A/corrections", body).status() == 201
    expect office.owners_of("A") == "{ana}=1/3 {luis}=4/6" and office.chain_of("A").size == 2
  })
}

test "entries come first in `blocked`, but a loss of land comes first for an answer" {
  with_office(office => {
    office.define_usual_fields()
    office.define("address", definition(text, "ask", "ask"))
    for number in ["A", "B"] { office.register(plot(number, "300", mistyped)) }
    _ = office.record("A", "address", "Av. Sol 100")
    pending = office.merge(["A", "B"], plot("M", "600", mistyped))
    district = office.record("A", "district", "Junín")
    expect office.correct("A", mistyped, luis).status() == 201

    shown = office.read_again(pending)
    expect shown.text_at("blocked.error") == "must_match"
    expect shown.text_at("blocked.field") == "district"
    refused = office.answer(pending, [`{"values":{"M":null}}`])
    expect blame(refused) == "409 owner_loses_land {luis}"

    expect office.cancel(district).status() == 200
    expect office.read_again(pending).json_at("blocked") == refused.body
  })
}

test "a corrected name is refused before anything that's wrong with the answers" {
  with_office(office => {
    office.define_usual_fields()
    office.register(plot("A", "300"))
    _ = office.record("A", "well", "North well")
    pending = office.divide("A", [plot("B", "100", ana), plot("C", "200", ana)])
    path = "/operations/{pending.text_at("id")}/answers"
    for (name, refusals) in [
      ("Ana Rojas", ["409 owner_corrected", "409 owner_corrected", "409 owner_corrected"]),
      (
        pending.text_at("results.0.owners.0.name")[..],
        ["409 unanswered", "409 unknown_question", "400 bad_answer"],
      ),
    ] {
      expect office.correct("A", ana, new_name: name).status() == 201
      expect refusal(office.answer(pending, [])) == refusals[0]
      expect refusal(office.registrar.post(path, `{"answers":{"x":{"piece":"B"}}}`)) == refusals[1]
      expect refusal(office.answer(pending, [`{"piece":"Z"}`])) == refusals[2]
    }
  })
}
