import server/scenarios { Reply }
import ./deeds
import ./office { Office, column, refusal, with_office }

with scenarios

test "a division shares out the value, and notes the mortgage on every piece" {
  with_office(office => {
    office.define_usual_fields()
    _ = office.register("A", "300")
    _ = office.record("A", "value", "1000")
    _ = office.record("A", "mortgage", "Agrobanco")

    id = office.divide("A", [("B", "100"), ("C", "200")]).text_at("id")
    expect office.values("B", "value") == ["333.33"] and office.values("C", "value") == ["666.67"]
    for piece in ["B", "C"] {
      expect office.values(piece, "mortgage") == ["Agrobanco"]
      expect office.notary.get("/parcels/{piece}").text_at("made_by") == id
    }

    expect office.notary.get("/parcels/A").text_at("retired_by") == id
    expect office.notary.get("/operations/{id}").text_at("results.1.number") == "C"
  })
}

test "a division has to account for all of the land, under new numbers" {
  with_office(office => {
    for number in ["A", "Z"] { _ = office.register(number, "300") }
    for area in ["199.99", "200.01"] {
      expect refusal(office.divide("A", [("B", "100"), ("C", area)])) == "409 areas_dont_add_up"
    }

    expect refusal(office.divide("A", [("B", "100"), ("B", "200")])) == "400 repeated_parcel"
    expect refusal(office.divide("A", [("B", "100"), ("Z", "200")])) == "409 number_taken"
    expect office.divide("A", [("B", "300")]).status() == 400
    expect office.divide("X", [("B", "100"), ("C", "200")]).status() == 404
    expect office.notary.get("/parcels").int_at("items.size") == 2
  })
}

test "a parcel that has been divided can't be changed again" {
  with_office(office => {
    office.define_usual_fields()
    _ = office.register("A", "2")
    expect office.divide("A", [("B", "1"), ("C", "1")]).status() == 201
    expect refusal(office.divide("A", [("D", "1"), ("E", "1")])) == "409 retired"
    expect refusal(office.try_record("A", "mortgage", "Agrobanco")) == "409 retired"
    expect refusal(office.register("A", "2")) == "409 number_taken"
  })
}

test "a merger adds up the value, and keeps each mortgage and well once" {
  with_office(office => {
    office.define_usual_fields()
    for number in ["A", "Z"] {
      _ = office.register(number, "3")
      _ = office.record(number, "value", "100")
      _ = office.record(number, "mortgage", "Loan on {number}")
      _ = office.record(number, "district", "Calca")
    }

    _ = office.record("Z", "well", "North well")
    expect office.divide("A", [("B", "1"), ("C", "2")]).status() == 201
    expect office.merge(["B", "C", "Z"], "M", "6").status() == 201

    expect office.values("M", "value") == ["200.00"]
    expect office.values("M", "mortgage") == ["Loan on A", "Loan on Z"]
    expect office.values("M", "well") == ["North well"]
    expect office.values("M", "district") == ["Calca"]
  })
}

test "a merger counts each current parcel's area once" {
  with_office(office => {
    for number in ["A", "B", "C"] { _ = office.register(number, "1") }
    expect refusal(office.merge(["A", "B"], "M", "2.01")) == "409 areas_dont_add_up"
    expect refusal(office.merge(["A", "A"], "M", "2")) == "400 repeated_parcel"
    expect office.merge(["A", "B"], "M", "2").status() == 201
    expect refusal(office.merge(["C", "A"], "N", "2")) == "409 retired"
  })
}

test "parcels that disagree on a must-match field aren't joined" {
  with_office(office => {
    office.define_usual_fields()
    for number in ["A", "B"] { _ = office.register(number, "1") }
    _ = office.record("B", "district", "Calca")
    expect refusal(office.merge(["A", "B"], "M", "2")) == "409 must_match"

    _ = office.record("A", "district", "Urubamba")
    refused = office.merge(["A", "B"], "M", "2")
    expect refusal(refused) == "409 must_match" and refused.text_at("field") == "district"

    _ = office.record("A", "district", "Calca")
    expect office.merge(["A", "B"], "M", "2").status() == 201
  })
}

test "a merger is refused if its sum wouldn't fit" {
  with_office(office => {
    office.define_usual_fields()
    for number in ["A", "B"] {
      _ = office.register(number, "1")
      _ = office.record(number, "value", "5000000000000")
    }

    expect refusal(office.merge(["A", "B"], "M", "2")) == "409 amount_too_large"
  })
}

// Each owner is an id and a share.
fn owned(number: Str, area: Int, owners: [(Str, Str)]) -> Text {
  listed =
    owners.map(((id, share)) => "\{\"id\":\"{id}\",\"name\":\"Heir {id}\",\"share\":\"{share}\"}")
  "\{\"number\":\"{number}\",\"area\":{area},\"owners\":[{listed.join(",")}]}"
}

fn divide_a(office: Office, pieces: [Text]) -> Reply {
  deeds.divide(office, "A", pieces, givers: deeds.ana)
}

fn merge_b_and_c(office: Office, into: Str) -> Reply {
  deeds.merge(office, "B C", into, givers: "2")
}

fn owners_of(office: Office, number: Str) -> List<Text> {
  parcel = office.notary.get("/parcels/{number}")
  (ids, names, shares) = (
    column(parcel, "owners", "id"),
    column(parcel, "owners", "name"),
    column(parcel, "owners", "share"),
  )
  List.filled_by(ids.size, i => "{ids[i]}, {names[i]}, {shares[i]}")
}

test "the shares of every piece, and of a joined parcel, have to make one whole" {
  with_office(office => {
    for number in ["A", "B", "C"] { _ = office.register(number, "2") }
    for (second_id, second_share, code) in [
      ("2", "1/3", "400 shares_dont_add_up"),
      ("2", "2/3", "400 shares_dont_add_up"),
      ("1", "1/2", "400 repeated_owner"),
    ] {
      bad = [("1", "1/2"), (second_id, second_share)]
      for at in 0..2 {
        var pieces = ["D", "E"].map(number => owned(number, 1, [("1", "1")]))
        pieces[at] = owned("F", 1, bad)
        division = divide_a(office, pieces)
        expect refusal(division) == code and division.text_at("field") == "pieces[{at}].owners"
      }

      merger = merge_b_and_c(office, owned("M", 4, bad))
      expect refusal(merger) == code and merger.text_at("field") == "into.owners"
    }

    expect office.notary.get("/operations").int_at("items.size") == 0
  })
}

test "a new parcel's owner is refused if their id has a stray character, or no letter or digit" {
  with_office(office => {
    _ = office.register("A", "2")
    for id in ["40123456\u{200b}", "...", "40/123"] {
      reply = divide_a(office, [owned("B", 1, [("1", "1")]), owned("C", 1, [(id, "1")])])
      expect reply.status() == 400 and refusal(reply) == "400 bad_request"
      expect reply.text_at("field") == "pieces[1].owners[0].id"
      expect merge_b_and_c(office, owned("M", 2, [(id, "1")])).text_at("field")
        == "into.owners[0].id"
    }
  })
}

test "each new parcel has the owners that were submitted for it" {
  with_office(office => {
    office.define_usual_fields()
    _ = office.register("A", "3")
    _ = office.record("A", "well", "North well")
    pending =
      divide_a(office, [owned("B", 1, [("1", "1/3"), ("2", "2/3")]), owned("C", 2, [("3", "1")])])
    expect office.answer(pending, [`{"piece":"B"}`]).status() == 200
    expect merge_b_and_c(office, owned("M", 3, [("3", "3/4"), ("1", "1/4")])).status() == 201

    expect owners_of(office, "A") == ["40123456, Ana Quispe, 1/1"]
    expect owners_of(office, "B") == ["1, Heir 1, 1/3", "2, Heir 2, 2/3"]
    expect owners_of(office, "C") == ["3, Heir 3, 1/1"]
    expect owners_of(office, "M") == ["3, Heir 3, 3/4", "1, Heir 1, 1/4"]
  })
}

test "operations are listed by their status, and a completed one has moved the well on" {
  with_office(office => {
    office.define_usual_fields()
    _ = office.register("A", "300")
    well = office.record("A", "well", "North well")
    pieces = [("B", "100"), ("C", "200")]
    first = office.withdraw(office.divide("A", pieces)).text_at("id")
    second = office.answer(office.divide("A", pieces), [`{"piece":"C"}`]).text_at("id")

    expect column(office.notary.get("/operations?status=withdrawn"), "items", "id") == [first]
    expect column(office.notary.get("/operations?status=completed"), "items", "id") == [second]
    expect office.notary.get("/operations?status=pending").int_at("items.size") == 0
    expect office.notary.get("/operations?status=done").status() == 400

    expect refusal(office.cancel(well)) == "409 not_in_force"
    expect column(office.notary.get("/entries/{well}/copies"), "items", "parcel") == ["C"]
  })
}
