// What corrections do to a pending operation, and the order of the reasons that block it.
// questions.tests and plan.tests block one by its entries, and outdated.tests generates
// corrections.
import tasks
import server/scenarios { Reply, kill, start }
import ./deeds { ana, eva, luis, mistyped, owner, plot, plot_of }
import ./office {
  Office, blame, column, definition, refusal, text, with_mistyped_owner, with_office,
}

with scenarios

const well_to_b: List<Str> = [`{"piece":"B"}`]

// Ana gets B, and `heir` gets C. It waits to be told which has the well.
fn pending_division(
  office: Office,
  heir: Str,
  givers: Str = "",
  name: Str = "Luis Mamani",
) -> Reply {
  _ = office.record("A", "well", "North well")
  piece = plot_of("C", "200", [owner(heir, name: name)])
  pending = office.divide("A", [plot("B", "100", ana), piece], givers)
  expect pending.status() == 202
  pending
}

test "a held parcel is corrected, and its operation stays as it was" {
  with_mistyped_owner(office => {
    pending = pending_division(office, mistyped)
    respelled: Str? = each(none, some("40.654.312"))
    expect office.correct("A", mistyped, respelled, "Luis Mamani").status() == 201
    expect office.read_again(pending).body == pending.body
    expect office.correct("C", mistyped, luis).status() == 404

    expect office.answer(pending, well_to_b).status() == 200
    expect office.owners_of("C") == "{mistyped}=1/1"
    expect column(office.notary.get("/parcels/C/title"), "items", "kind")
      == ["division", "correction", "registration"]
  })
}

test "a pending division doesn't give a corrected owner's land to the mistyped id" {
  with_mistyped_owner(office => {
    pending = pending_division(office, mistyped, givers: each("", mistyped))
    expect office.correct("A", mistyped, luis).status() == 201
    expect office.correct("A", ana, new_name: "Ana Quispe Rojas").status() == 201

    refused = office.answer(pending, well_to_b)
    expect blame(refused) == "409 owner_loses_land {luis}"
    expect office.read_again(pending).body
      == pending.body.replace(`"blocked":null`, "\"blocked\":{refused.body}")
    expect office.holdings_of(luis) == "A=4/6" and office.holdings_of(mistyped) == ""

    if each(true, false) {
      expect office.withdraw(pending).json_at("blocked") == "null"
      expect office.divide("A", [plot("B", "100", ana), plot("C", "200", luis)]).status() == 202
    } else {
      expect office.correct("A", luis, mistyped).status() == 201
      expect office.read_again(pending).body == pending.body
      expect office.answer(pending, well_to_b).status() == 200
    }
  })
}

test "a pending division that already has the right id isn't blocked by its correction" {
  with_mistyped_owner(office => {
    pending = pending_division(office, luis, givers: mistyped)
    expect office.correct("A", mistyped, luis).status() == 201
    expect office.read_again(pending).body == pending.body
    expect office.answer(pending, well_to_b).status() == 200
    expect office.holdings_of(luis) == "C=1/1"
  })
}

test "a pending merger is blocked by a correction on any of its parcels" {
  with_mistyped_owner(office => {
    office.define("address", definition(text, "ask", "ask"))
    office.register(plot("E", "100", mistyped))
    _ = office.record("A", "address", "Av. Sol 100")
    pending = office.merge(["A", "E"], plot("D", "400", "{ana}=1/4 {mistyped}=3/4"))
    expect office.correct(each("A", "E"), mistyped, luis).status() == 201
    expect office.read_again(pending).text_at("blocked.error") == "owner_loses_land"
    expect blame(office.answer(pending, [`{"values":{"D":null}}`])) == "409 owner_loses_land {luis}"
  })
}

// Checks that `blocked` and the reply to an answer are the same error, which changes nothing.
fn blocked_by(office: Office, pending: Reply) -> Text {
  refused = office.answer(pending, well_to_b)
  expect refused.status() == 409
  expect office.read_again(pending).body
    == pending.body.replace(`"blocked":null`, "\"blocked\":{refused.body}")
  blame(refused)
}

test "a pending division doesn't put Luis's piece under Ana's id once they're swapped" {
  with_office(office => {
    office.define_usual_fields()
    office.register(plot("A", "300", "2=1/2 1=1/2"))
    _ = office.record("A", "well", "North well")
    pending = office.divide("A", [plot("B", "150", eva), plot("C", "150", "1")], givers: "2")
    for (was, now) in [("2", "9"), ("1", "2"), ("9", "1")] {
      expect office.correct("A", was, now).status() == 201
    }

    expect blocked_by(office, pending) == "409 owner_corrected 1"
    kill()
    start([])
    expect blocked_by(office, pending) == "409 owner_corrected 1"
    expect office.holdings_of("2") == "A=1/2"

    expect office.withdraw(pending).status() == 200
    luis_piece = plot_of("C", "150", [owner("2", name: "Name 1")])
    again = office.divide("A", [plot("B", "150", eva), luis_piece], givers: "1")
    expect again.json_at("blocked") == "null" and office.answer(again, well_to_b).status() == 200
    expect office.holdings_of("2") == "C=1/1"
  })
}

test "a pending division doesn't bring back a misspelled name" {
  with_mistyped_owner(office => {
    pending = pending_division(office, "40.654.312", name: "Luis Mamami")
    _ = office.correct("A", mistyped, new_name: "Luis Mamani")
    expect blocked_by(office, pending) == "409 owner_corrected 40.654.312"
    _ = office.correct("A", mistyped, new_name: "Luis Mamami")
    expect office.read_again(pending).body == pending.body

    _ = office.correct("A", mistyped, luis)
    expect blocked_by(office, pending) == "409 owner_loses_land {luis}"
    _ = office.correct("A", luis, "40-654-312")
    expect office.read_again(pending).body == pending.body
    expect office.answer(pending, well_to_b).status() == 200
  })
}

test "a name isn't brought back under a corrected id, or from between two corrections" {
  with_mistyped_owner(office => {
    name = each("Luis Mamami", "Luis Mamani")
    pending = pending_division(office, luis, givers: mistyped, name)
    _ = office.correct("A", mistyped, luis, "Luis Mamani")
    _ = office.correct("A", luis, new_name: "Luis Mamani Soto")
    expect blocked_by(office, pending) == "409 owner_corrected {luis}"

    _ = office.correct("A", luis, mistyped, "Luis Mamami")
    expect office.read_again(pending).body == pending.body
  })
}

test "a spare id that was used for a swap doesn't block a sale to its real holder" {
  with_office(office => {
    office.define_usual_fields()
    office.register(plot("A", "300", "2=1/2 1=1/2"))
    _ = office.record("A", "well", "North well")
    pending = office.divide("A", [plot("B", "150", eva), plot("C", "150", "9")], givers: "1 2")
    for (was, now) in [("2", "9"), ("1", "2"), ("9", "1")] { _ = office.correct("A", was, now) }

    expect office.answer(pending, well_to_b).status() == 200
  })
}

test "entries that block a merger come before a corrected name" {
  with_mistyped_owner(office => {
    office.define("address", definition(text, "ask", "ask"))
    office.register(plot("E", "100"))
    _ = office.record("A", "address", "Av. Sol 100")
    pending = office.merge(["A", "E"], plot("D", "400", "{ana}=1/2 {mistyped}=1/2"))
    _ = office.correct("E", ana, new_name: "Ana Quispe")
    district = office.record("A", "district", "Junín")
    for reason in ["409 must_match district", "409 owner_corrected {ana}"] {
      refused = office.answer(pending, [`{"values":{"D":null}}`])
      expect blame(refused) == reason
        and office.read_again(pending).json_at("blocked") == refused.body
      _ = office.cancel(district)
    }
  })
}

// `simulate` runs each of these many times. With `only: []`, just the order of the tasks changes.
test "when a correction races with an answer, only one of them is saved" {
  with_mistyped_owner(office => {
    pending = pending_division(office, mistyped)
    statuses = simulate(only: [], () => tasks.map_index(2, i => match i {
      0 => office.correct("A", mistyped, luis).status()
      else => office.answer(pending, well_to_b).status()
    }))

    expect statuses == [201, 409] or statuses == [409, 200]
    expect (office.holdings_of(luis), office.holdings_of(mistyped))
      == if statuses[0] == 201 { ("A=4/6", "") } else { ("", "C=1/1") }
  })
}

test "when a corrected name races with an answer, it's never undone" {
  with_mistyped_owner(office => {
    pending = pending_division(office, mistyped, name: "Luis Mamami")
    statuses = simulate(only: [], () => tasks.map_index(2, i => match i {
      0 => office.correct("A", mistyped, new_name: "Luis Mamani").status()
      else => office.answer(pending, well_to_b).status()
    }))

    expect statuses == [201, 409] or statuses == [409, 200]
  })
}

test "entries come first in `blocked`, but a loss of land comes first for an answer" {
  with_office(office => {
    office.define_usual_fields()
    office.define("address", definition(text, "ask", "ask"))
    for number in ["A", "B"] { office.register(plot(number, "300", mistyped)) }
    _ = office.record("A", "address", "Av. Sol 100")
    pending = office.merge(["A", "B"], plot("M", "600", mistyped))
    district = office.record("A", "district", "Junín")
    expect office.correct("A", mistyped, luis).status() == 201

    shown = office.read_again(pending)
    expect shown.text_at("blocked.error") == "must_match"
    expect shown.text_at("blocked.field") == "district"
    refused = office.answer(pending, [`{"values":{"M":null}}`])
    expect blame(refused) == "409 owner_loses_land {luis}"

    expect office.cancel(district).status() == 200
    expect office.read_again(pending).json_at("blocked") == refused.body
  })
}

test "a corrected name is refused before anything that's wrong with the answers" {
  with_office(office => {
    office.define_usual_fields()
    office.register(plot("A", "300"))
    _ = office.record("A", "well", "North well")
    pending = office.divide("A", [plot("B", "100", ana), plot("C", "200", ana)])
    path = "/operations/{pending.text_at("id")}/answers"
    for (name, refusals) in [
      ("Ana Rojas", ["409 owner_corrected", "409 owner_corrected", "409 owner_corrected"]),
      (
        pending.text_at("results.0.owners.0.name")[..],
        ["409 unanswered", "409 unknown_question", "400 bad_answer"],
      ),
    ] {
      expect office.correct("A", ana, new_name: name).status() == 201
      expect refusal(office.answer(pending, [])) == refusals[0]
      expect refusal(office.registrar.post(path, `{"answers":{"x":{"piece":"B"}}}`)) == refusals[1]
      expect refusal(office.answer(pending, [`{"piece":"Z"}`])) == refusals[2]
    }
  })
}
