// Transfers and corrections, through the server. blocking.tests has corrections of a held parcel.
import json
import tasks
import server/scenarios { kill, start }
import ./deeds { ana, ana_and_luis, correction, eva, luis, mistyped, plot, sale }
import ./office { blame, column, refusal, shares, with_mistyped_owner, with_office }

with scenarios

// ## Transfers

const luis_sells = `{"from":[{"id":"40.654.321","share":"1/2"}],"to":[{"id":"70000001","name":"Eva","share":"1/3"},{"id":"40-123-456","name":"A. Q.","share":"1/6"}],"document":"Escritura 7"}`

test "a sale changes the owners, and leaves the mortgage in force" {
  with_office(office => {
    office.define_usual_fields()
    office.register(plot("A", "300", ana_and_luis))
    loan = office.record("A", "mortgage", "Agrobanco")
    for member in [office.notary, office.admin] {
      expect member.post("/parcels/A/transfers", luis_sells).status() == 403
    }

    item = office.registrar.post("/parcels/A/transfers", luis_sells)
    expect item.status() == 201
    expect item.text_at("kind") == "transfer" and item.text_at("parcel") == "A"
    expect item.text_at("act.by") == "rosa" and item.text_at("act.document") == "Escritura 7"
    expect luis_sells.starts_with("\{\"from\":{item.json_at("from")},\"to\":{item.json_at("to")},")

    parcel = office.notary.get("/parcels/A")
    expect shares(parcel, "owners") == "{ana}=1/2 {luis}=1/6 {eva}=1/3"
    expect column(parcel, "owners", "name") == ["Name {ana}", "Name {luis}", "Eva"]
    expect item.json_at("owners") == parcel.json_at("owners")
    expect parcel.json_at("area") == "300.00" and parcel.text_at("created.document") == "Title"
    expect column(office.notary.get("/entries/{loan}/copies"), "items", "id") == [loan]
  })
}

test "a transfer that's refused changes nothing, and heirs share what's left" {
  with_office(office => {
    office.register(plot("A", "300", ana_and_luis))
    _ = office.registrar.post("/parcels/A/transfers", luis_sells)
    before = office.notary.get("/parcels/A").body
    expect blame(office.transfer("A", "{luis}=1/5", "{eva}=1/5")) == "409 share_too_large {luis}"
    expect blame(office.transfer("A", "99=1/6", "{eva}=1/6")) == "409 not_an_owner 99"
    expect refusal(office.transfer("A", "{luis}=1/6", "{eva}=1/7")) == "400 shares_dont_add_up"
    expect refusal(office.transfer("A", "{luis}=1/6", "40.654.321=1/6")) == "400 repeated_owner"
    expect blame(office.transfer("A", "{luis}=1/6", "40/1=1/6")) == "400 bad_request to[0].id"
    expect blame(office.transfer("A", "", "{eva}=1/6")) == "400 bad_request from"
    expect blame(office.transfer("A", "{luis}=1/6", "")) == "400 bad_request to"
    expect office.transfer("X", "{luis}=1/6", "{eva}=1/6").status() == 404
    expect office.notary.get("/parcels/A").body == before

    inherited = office.transfer("A", "{luis}=1/6", "H1=2/24 H2=2/24")
    expect shares(inherited, "to") == "H1=2/24 H2=2/24"
    expect office.owners_of("A") == "{ana}=1/2 {eva}=1/3 H1=1/12 H2=1/12"
    expect office.holdings_of(luis) == "" and office.holdings_of("40.123.456") == "A=1/2"
  })
}

test "a parcel isn't transferred while it's held, or once it's retired" {
  with_office(office => {
    office.define_usual_fields()
    office.register(plot("A", "300", ana_and_luis))
    _ = office.record("A", "well", "North well")
    pending = office.divide("A", [plot("B", "100", ana), plot("C", "200", luis)])
    expect blame(office.transfer("A", "{luis}=2/3", "{eva}=2/3")) == "409 held A"
    expect office.transfer("C", luis, eva).status() == 404

    expect office.withdraw(pending).status() == 200
    expect office.transfer("A", "{luis}=2/3", "{eva}=2/3").status() == 201
    again = office.divide("A", [plot("B", "100", ana), plot("C", "200", eva)])
    expect office.answer(again, [`{"piece":"B"}`]).status() == 200
    expect blame(office.transfer("A", "{eva}=2/3", "{luis}=2/3")) == "409 retired A"
    expect office.holdings_of(ana) == "B=1/1" and office.holdings_of(eva) == "C=1/1"
  })
}

test "a share isn't rounded to fit" {
  with_office(office => {
    office.register(plot("Q", "1"))
    expect office.transfer("Q", "{ana}=1/4294967311", "{eva}=1/4294967311").status() == 201
    expect refusal(office.transfer("Q", "{ana}=1/4294967357", "{luis}=1/4294967357"))
      == "409 share_too_fine"
  })
}

fn crowd(series: Str, count: Int) -> Text {
  List.filled_by(count, i => "{series}{i}=1/{count}").join(" ")
}

test "a parcel has at most 500 owners, and a transfer's lists as many" {
  with_office(office => {
    office.register(plot("R", "1", crowd("R", 500)))
    expect refusal(office.transfer("R", "R0=1/1000", "N=1/1000")) == "409 too_many_owners"
    expect blame(office.transfer("R", crowd("R", 501), "N")) == "400 bad_request from"
    expect blame(office.transfer("R", "R0", crowd("N", 501))) == "400 bad_request to"
    expect office.transfer("R", "R0=1/500", "N=1/500").int_at("owners.size") == 500
  })
}

// `simulate` runs each of these many times. With `only: []`, just the order of the tasks changes.
test "when a share is sold twice at once, and its parcel divided, only one deed has it" {
  with_office(office => {
    office.define_usual_fields()
    office.register(plot("A", "300", ana_and_luis))
    if each(false, true) { _ = office.record("A", "well", "North well") }
    accepted = simulate(only: [], () => tasks.map_index(3, i => {
      reply = match i {
        0 => office.transfer("A", "{luis}=1/2", "{eva}=1/2")
        1 => office.transfer("A", "{luis}=1/2", "H1=1/2")
        else => office.divide("A", [plot("B", "100", ana), plot("C", "200", luis)], luis)
      }

      expect reply.status() is 201 | 202 | 409
      reply.status() != 409
    }))

    expect accepted.count(it => it) == 1
    buyer = if accepted[0] { eva } else { "H1" }
    expect office.owners_of("A")
      == if accepted[2] { "{ana}=1/3 {luis}=2/3" } else { "{ana}=1/3 {luis}=1/6 {buyer}=1/2" }
  })
}

// This tries a crash, a power loss, a full disk and a failed sync at each write in turn.
test "whatever fails, a transfer is saved whole or not at all, and a retry doesn't repeat it" {
  with_office(office => {
    office.register(plot("A", "300", ana_and_luis))
    registrar = office.registrar.with_header("idempotency-key", "k")
    body = sale("{luis}=1/6", "{eva}=1/6")
    reply = simulate(() => registrar.post("/parcels/A/transfers", body))

    is_sold = office.holdings_of(eva) != ""
    if reply.end is :status(201) { expect is_sold }
    expect office.chain_of("A").size == if is_sold { 2 } else { 1 }

    expect registrar.post("/parcels/A/transfers", body).status() == 201
    expect office.owners_of("A") == "{ana}=1/3 {luis}=1/2 {eva}=1/6"
    expect office.chain_of("A").size == 2
  })
}

// ## Corrections

// As a reply shows the owners that `with_mistyped_owner` registers.
const first_owners = `[{"id":"40123456","name":"Ana Quispe","share":"1/3"},{"id":"40654312","name":"Luis Mamami","share":"4/6"}]`

test "a name is corrected, and the share, the mortgage and the registration stay" {
  with_mistyped_owner(office => {
    _ = office.record("A", "mortgage", "Agrobanco")
    (before, registration) = (office.notary.get("/parcels/A"), office.chain_of("A"))
    item = office.correct("A", "40.654.312", new_name: "Luis Mamani")
    expect item.status() == 201
    expect json.decode<Map<Text, json.RawJson>>(item.body).keys().join(" ")
      == "kind parcel act owners was now"
    expect item.text_at("kind") == "correction" and item.text_at("parcel") == "A"
    expect item.text_at("act.by") == "rosa" and item.text_at("act.document") == "Deed of correction"
    expect item.json_at("was") == `{"id":"40654312","name":"Luis Mamami"}`
    expect item.json_at("now") == `{"id":"40654312","name":"Luis Mamani"}`
    expect item.json_at("owners") == first_owners.replace("Mamami", "Mamani")

    expect office.notary.get("/parcels/A").body == before.body.replace("Mamami", "Mamani")
    expect office.chain_of("A") == [item.body, registration[0]]
    expect registration[0].contains(first_owners)
  })
}

test "searches and transfers go by a corrected id, and other parcels keep the old one" {
  with_mistyped_owner(office => {
    office.register(plot("E", "1", mistyped))
    item = office.correct("A", mistyped, new_id: luis)
    expect item.status() == 201
    expect item.json_at("now") == `{"id":"40654321","name":"Luis Mamami"}`
    expect office.holdings_of("40.654.321") == "A=4/6" and office.holdings_of(mistyped) == "E=1/1"
    expect blame(office.transfer("A", "{mistyped}=1/6", "{eva}=1/6"))
      == "409 not_an_owner {mistyped}"
    expect office.transfer("A", "{luis}=1/6", "{eva}=1/6").status() == 201
  })
}

test "a correction that's refused changes nothing" {
  with_mistyped_owner(office => {
    (before, chain) = (office.notary.get("/parcels/A").body, office.chain_of("A"))
    expect blame(office.correct("A", "99", luis)) == "409 not_an_owner 99"
    expect refusal(office.correct("A", mistyped)) == "400 bad_request"
    expect blame(office.correct("A", mistyped, "40/654")) == "400 bad_request new_id"
    expect blame(office.correct("A", mistyped, luis, " ")) == "400 bad_request new_name"
    expect blame(office.correct("A", mistyped, "40.123.456")) == "409 repeated_owner 40.123.456"
    expect office.correct("X", mistyped, luis).status() == 404

    (path, good) = ("/parcels/A/corrections", correction(mistyped, luis))
    expect blame(office.registrar.post(path, good.replace("Deed of correction", "—")))
      == "400 bad_request document"
    expect office.registrar.post(path, good.replace("\"{luis}\"", "null")).status() == 400
    for member in [office.notary, office.admin] { expect member.post(path, good).status() == 403 }

    expect office.notary.get("/parcels/A").body == before and office.chain_of("A") == chain
  })
}

test "a correction is recorded even if nothing differs" {
  with_mistyped_owner(office => {
    item = office.correct("A", ana, ana, "Ana Quispe")
    expect item.json_at("was") == item.json_at("now") and item.json_at("owners") == first_owners
    expect office.chain_of("A")[0] == item.body
  })
}

test "a correction takes its turn in the chain of each descendant" {
  with_mistyped_owner(office => {
    sale = office.transfer("A", "{ana}=1/6", "{eva}=1/6")
    earlier = office.chain_of("A")
    item = office.correct("A", mistyped, luis, "Luis Mamani")
    halves = plot("B", "100", "{ana}=1/2 {eva}=1/2")
    expect blame(office.divide("A", [halves, plot("C", "200", mistyped)]))
      == "409 owner_loses_land {luis}"
    expect office.divide("A", [halves, plot("C", "200", luis)]).status() == 201

    title = office.notary.get("/parcels/C/title")
    expect column(title, "items", "kind") == ["division", "correction", "transfer", "registration"]
    expect shares(title, "items.1.owners") == "{ana}=1/6 {luis}=4/6 {eva}=1/6"
    expect shares(title, "items.2.owners") == "{ana}=1/6 {mistyped}=4/6 {eva}=1/6"
    expect title.json_at("items.3.owners") == first_owners

    items = office.chain_of("C")
    expect items[1] == item.body and items[2] == sale.body and items[2..] == earlier
    expect office.chain_of("B")[1..] == items[1..] and office.chain_of("C", limit: 1) == items

    kill()
    start([])
    expect office.chain_of("C") == items
    expect blame(office.correct("A", luis, new_name: "Luis")) == "409 retired A"
  })
}

test "when two owners are given one id at once, only one gets it, and a sale isn't lost" {
  with_mistyped_owner(office => {
    office.register(plot("E", "1", "1=1/4 2=1/4 3=1/2"))
    statuses = simulate(only: [], () => tasks.map_index(3, i => match i {
      2 => office.transfer("E", "3=1/2", "4=1/2").status()
      else => office.correct("E", "{i + 1}", "9").status()
    }))

    expect statuses == [201, 409, 201] or statuses == [409, 201, 201]
    expect office.owners_of("E")
      == if statuses[0] == 201 { "9=1/4 2=1/4 4=1/2" } else { "1=1/4 9=1/4 4=1/2" }
    expect office.chain_of("E").size == 3
  })
}

// This tries a crash, a power loss, a full disk and a failed sync at each write in turn.
test "whatever fails, a correction is saved whole or not at all, and a retry doesn't repeat it" {
  with_mistyped_owner(office => {
    registrar = office.registrar.with_header("idempotency-key", "k")
    body = correction(mistyped, luis)
    reply = simulate(() => registrar.post("/parcels/A/corrections", body))

    is_saved = office.holdings_of(luis) != ""
    if reply.end is :status(201) { expect is_saved }
    expect office.chain_of("A").size == if is_saved { 2 } else { 1 }

    expect registrar.post("/parcels/A/corrections", body).status() == 201
    expect office.owners_of("A") == "{ana}=1/3 {luis}=4/6" and office.chain_of("A").size == 2
  })
}
