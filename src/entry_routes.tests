import server/scenarios
import ./office { definition, money, refusal, text, with_office }

with scenarios

test "a new value replaces the old one, which stays in the parcel's history" {
  with_office(office => {
    office.define_usual_fields()
    _ = office.register("A", "100")
    first = office.record("A", "value", "1000")
    _ = office.record("A", "value", "1200.5")

    expect office.values("A", "value") == ["1200.50"]
    expect office.notary.get("/entries/{first}").text_at("ending.reason") == "replaced"
    expect office.notary.get("/parcels/A/entries").int_at("items.size") == 2
  })
}

test "a second mortgage doesn't replace the first" {
  with_office(office => {
    office.define_usual_fields()
    _ = office.register("A", "100")
    for bank in ["Agrobanco", "Caja Cusco"] { _ = office.record("A", "mortgage", bank) }
    expect office.values("A", "mortgage") == ["Agrobanco", "Caja Cusco"]
  })
}

test "an entry needs a parcel, a field, and a value that the field can hold" {
  with_office(office => {
    office.define_usual_fields()
    _ = office.register("A", "100")
    expect office.try_record("B", "value", "1").status() == 404
    expect refusal(office.try_record("A", "color", "red")) == "400 unknown_field"
    expect refusal(office.try_record("A", "value", "1.001")) == "400 bad_value"
  })
}

test "a field that's in use can only be relabeled, or given more choices" {
  with_office(office => {
    zone = definition(`{"type":"choice","choices":["rural"]}`, "every_piece", "must_match")
    expect office.admin.put("/fields/zone", definition(money, "by_area", "sum")).status() == 201
    expect office.admin.delete("/fields/zone").status() == 204
    expect office.admin.delete("/fields/zone").status() == 404
    expect office.admin.put("/fields/zone", zone).status() == 201
    _ = office.register("A", "100")
    _ = office.record("A", "zone", "rural")

    expect refusal(office.admin.delete("/fields/zone")) == "409 field_in_use"
    for changed in [
      zone.replace("must_match", "drop"),
      zone.replace("rural", "urban"),
      definition(text, "every_piece", "must_match"),
    ] {
      expect refusal(office.admin.put("/fields/zone", changed)) == "409 field_in_use"
    }

    wider = zone.replace(`"rural"`, `"urban","rural"`).replace("A field", "Zoning")
    expect office.admin.put("/fields/zone", wider).status() == 200
  })
}
