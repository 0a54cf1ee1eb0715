import server/scenarios
import ./deeds { ana, plot }
import ./office { Office, column, refusal, with_office }

with scenarios

test "a division shares out the value, and notes the mortgage on every piece" {
  with_office(office => {
    office.define_usual_fields()
    office.register(plot("A", "300"))
    _ = office.record("A", "value", "1000")
    _ = office.record("A", "mortgage", "Agrobanco")

    id = office.divide("A", [plot("B", "100"), plot("C", "200")]).text_at("id")
    expect office.values("B", "value") == ["333.33"] and office.values("C", "value") == ["666.67"]
    for piece in ["B", "C"] {
      expect office.values(piece, "mortgage") == ["Agrobanco"]
      expect office.notary.get("/parcels/{piece}").text_at("made_by") == id
    }

    expect office.notary.get("/parcels/A").text_at("retired_by") == id
    expect office.notary.get("/operations/{id}").text_at("results.1.number") == "C"
  })
}

test "a division has to account for all of the land, under new numbers" {
  with_office(office => {
    for number in ["A", "Z"] { office.register(plot(number, "300")) }
    for area in ["199.99", "200.01"] {
      expect refusal(office.divide("A", [plot("B", "100"), plot("C", area)]))
        == "409 areas_dont_add_up"
    }

    expect refusal(office.divide("A", [plot("B", "100"), plot("B", "200")]))
      == "400 repeated_parcel"
    expect refusal(office.divide("A", [plot("B", "100"), plot("Z", "200")])) == "409 number_taken"
    expect office.divide("A", [plot("B", "300")]).status() == 400
    expect office.divide("X", [plot("B", "100"), plot("C", "200")]).status() == 404
    expect office.notary.get("/parcels").int_at("items.size") == 2
  })
}

test "a parcel that has been divided can't be changed again" {
  with_office(office => {
    office.define_usual_fields()
    office.register(plot("A", "2"))
    expect office.divide("A", [plot("B", "1"), plot("C", "1")]).status() == 201
    expect refusal(office.divide("A", [plot("D", "1"), plot("E", "1")])) == "409 retired"
    expect refusal(office.try_record("A", "mortgage", "Agrobanco")) == "409 retired"
    expect refusal(office.try_register(plot("A", "2"))) == "409 number_taken"
  })
}

test "a merger adds up the value, and keeps each mortgage and well once" {
  with_office(office => {
    office.define_usual_fields()
    for number in ["A", "Z"] {
      office.register(plot(number, "3"))
      _ = office.record(number, "value", "100")
      _ = office.record(number, "mortgage", "Loan on {number}")
      _ = office.record(number, "district", "Calca")
    }

    _ = office.record("Z", "well", "North well")
    expect office.divide("A", [plot("B", "1"), plot("C", "2")]).status() == 201
    expect office.merge(["B", "C", "Z"], plot("M", "6")).status() == 201

    expect office.values("M", "value") == ["200.00"]
    expect office.values("M", "mortgage") == ["Loan on A", "Loan on Z"]
    expect office.values("M", "well") == ["North well"]
    expect office.values("M", "district") == ["Calca"]
  })
}

test "a merger counts each current parcel's area once" {
  with_office(office => {
    for number in ["A", "B", "C"] { office.register(plot(number, "1")) }
    expect refusal(office.merge(["A", "B"], plot("M", "2.01"))) == "409 areas_dont_add_up"
    expect refusal(office.merge(["A", "A"], plot("M", "2"))) == "400 repeated_parcel"
    expect office.merge(["A", "B"], plot("M", "2")).status() == 201
    expect refusal(office.merge(["C", "A"], plot("N", "2"))) == "409 retired"
  })
}

test "parcels that disagree on a must-match field aren't joined" {
  with_office(office => {
    office.define_usual_fields()
    for number in ["A", "B"] { office.register(plot(number, "1")) }
    _ = office.record("B", "district", "Calca")
    expect refusal(office.merge(["A", "B"], plot("M", "2"))) == "409 must_match"

    _ = office.record("A", "district", "Urubamba")
    refused = office.merge(["A", "B"], plot("M", "2"))
    expect refusal(refused) == "409 must_match" and refused.text_at("field") == "district"

    _ = office.record("A", "district", "Calca")
    expect office.merge(["A", "B"], plot("M", "2")).status() == 201
  })
}

test "a merger is refused if its sum wouldn't fit" {
  with_office(office => {
    office.define_usual_fields()
    for number in ["A", "B"] {
      office.register(plot(number, "1"))
      _ = office.record(number, "value", "5000000000000")
    }

    expect refusal(office.merge(["A", "B"], plot("M", "2"))) == "409 amount_too_large"
  })
}

test "the shares of every piece, and of a joined parcel, have to make one whole" {
  with_office(office => {
    for number in ["A", "B", "C"] { office.register(plot(number, "2")) }
    for (second_id, second_share, code) in [
      ("2", "1/3", "400 shares_dont_add_up"),
      ("2", "2/3", "400 shares_dont_add_up"),
      ("1", "1/2", "400 repeated_owner"),
    ] {
      bad = "1=1/2 {second_id}={second_share}"
      for at in 0..2 {
        var pieces = ["D", "E"].map(number => plot(number, "1", "1"))
        pieces[at] = plot("F", "1", bad)
        division = office.divide("A", pieces, givers: ana)
        expect refusal(division) == code and division.text_at("field") == "pieces[{at}].owners"
      }

      merger = office.merge(["B", "C"], plot("M", "4", bad), givers: "2")
      expect refusal(merger) == code and merger.text_at("field") == "into.owners"
    }

    expect office.notary.get("/operations").int_at("items.size") == 0
  })
}

test "a new parcel's owner is refused if their id has a stray character, or no letter or digit" {
  with_office(office => {
    office.register(plot("A", "2"))
    for id in ["40123456\u{200b}", "...", "40/123"] {
      reply = office.divide("A", [plot("B", "1", "1"), plot("C", "1", id)], givers: ana)
      expect reply.status() == 400 and refusal(reply) == "400 bad_request"
      expect reply.text_at("field") == "pieces[1].owners[0].id"
      expect office.merge(["B", "C"], plot("M", "2", id), givers: "2").text_at("field")
        == "into.owners[0].id"
    }
  })
}

test "each new parcel has the owners that were submitted for it" {
  with_office(office => {
    office.define_usual_fields()
    office.register(plot("A", "3"))
    _ = office.record("A", "well", "North well")
    pending = office.divide("A", [plot("B", "1", "1=1/3 2=2/3"), plot("C", "2", "3")], givers: ana)
    expect office.answer(pending, [`{"piece":"B"}`]).status() == 200
    expect office.merge(["B", "C"], plot("M", "3", "3=3/4 1=1/4"), givers: "2").status() == 201

    for (number, owners, names) in [
      ("A", "{ana}=1/1", "Name {ana}"),
      ("B", "1=1/3 2=2/3", "Name 1, Name 2"),
      ("C", "3=1/1", "Name 3"),
      ("M", "3=3/4 1=1/4", "Name 3, Name 1"),
    ] {
      expect office.owners_of(number) == owners
      expect column(office.notary.get("/parcels/{number}"), "owners", "name").join(", ") == names
    }
  })
}

test "operations are listed by their status, and a completed one has moved the well on" {
  with_office(office => {
    office.define_usual_fields()
    office.register(plot("A", "300"))
    well = office.record("A", "well", "North well")
    pieces = [plot("B", "100"), plot("C", "200")]
    first = office.withdraw(office.divide("A", pieces)).text_at("id")
    second = office.answer(office.divide("A", pieces), [`{"piece":"C"}`]).text_at("id")

    expect column(office.notary.get("/operations?status=withdrawn"), "items", "id") == [first]
    expect column(office.notary.get("/operations?status=completed"), "items", "id") == [second]
    expect office.notary.get("/operations?status=pending").int_at("items.size") == 0
    expect office.notary.get("/operations?status=done").status() == 400

    expect refusal(office.cancel(well)) == "409 not_in_force"
    expect column(office.notary.get("/entries/{well}/copies"), "items", "parcel") == ["C"]
  })
}
