import server/scenarios
import ./deeds { plot }
import ./office { Office, column, definition, money, refusal, text, with_office }

with scenarios

test "a new value replaces the old one, which stays in the parcel's history" {
  with_office(office => {
    office.define_usual_fields()
    office.register(plot("A", "100"))
    first = office.record("A", "value", "1000")
    _ = office.record("A", "value", "1200.5")

    expect office.values("A", "value") == ["1200.50"]
    expect office.notary.get("/entries/{first}").text_at("ending.reason") == "replaced"
    expect office.notary.get("/parcels/A/entries").int_at("items.size") == 2
  })
}

test "a second mortgage doesn't replace the first" {
  with_office(office => {
    office.define_usual_fields()
    office.register(plot("A", "100"))
    for bank in ["Agrobanco", "Caja Cusco"] { _ = office.record("A", "mortgage", bank) }
    expect office.values("A", "mortgage") == ["Agrobanco", "Caja Cusco"]
  })
}

test "an entry needs a parcel, a field, and a value that the field can hold" {
  with_office(office => {
    office.define_usual_fields()
    office.register(plot("A", "100"))
    expect office.try_record("B", "value", "1").status() == 404
    expect refusal(office.try_record("A", "color", "red")) == "400 unknown_field"
    expect refusal(office.try_record("A", "value", "1.001")) == "400 bad_value"
  })
}

test "a field that's in use can only be relabeled, or given more choices" {
  with_office(office => {
    zone = definition(`{"type":"choice","choices":["rural"]}`, "every_piece", "must_match")
    expect office.admin.put("/fields/zone", definition(money, "by_area", "sum")).status() == 201
    expect office.admin.delete("/fields/zone").status() == 204
    expect office.admin.delete("/fields/zone").status() == 404
    expect office.admin.put("/fields/zone", zone).status() == 201
    office.register(plot("A", "100"))
    _ = office.record("A", "zone", "rural")

    expect refusal(office.admin.delete("/fields/zone")) == "409 field_in_use"
    for changed in [
      zone.replace("must_match", "drop"),
      zone.replace("rural", "urban"),
      definition(text, "every_piece", "must_match"),
    ] {
      expect refusal(office.admin.put("/fields/zone", changed)) == "409 field_in_use"
    }

    wider = zone.replace(`"rural"`, `"urban","rural"`).replace("A field", "Zoning")
    expect office.admin.put("/fields/zone", wider).status() == 200
  })
}

// Returns the id of a mortgage on A, which has since been divided into B, D and E.
fn mortgage_and_divide(office: Office) -> Text {
  office.define_usual_fields()
  office.register(plot("A", "3"))
  loan = office.record("A", "mortgage", "Agrobanco")
  expect office.divide("A", [plot("B", "1"), plot("C", "2")]).status() == 201
  expect office.divide("C", [plot("D", "1"), plot("E", "1")]).status() == 201
  loan
}

fn reach(office: Office, id: Str) -> List<Text> {
  column(office.notary.get("/entries/{id}/copies"), "items", "parcel")
}

test "a burden that's released from one parcel stays on the others" {
  with_office(office => {
    loan = mortgage_and_divide(office)
    on_b = office.values("B", "mortgage", "id")[0]
    expect office.release(on_b, "this_parcel").json_at("parcels") == `["B"]`
    expect reach(office, loan) == ["D", "E"]
    expect office.notary.get("/entries/{on_b}").text_at("ending.act.document") == "Deed of release"
    expect refusal(office.release(on_b, "this_parcel")) == "409 not_in_force"

    // B's own pieces are free of it, but not a parcel that takes in land which still has it.
    _ = office.divide("B", [plot("F", "0.5"), plot("G", "0.5")])
    _ = office.merge(["G", "D"], plot("M", "1.5"))
    expect reach(office, loan) == ["E", "M"]
  })
}

test "a burden is released everywhere, and another that reads the same isn't" {
  with_office(office => {
    loan = mortgage_and_divide(office)
    second = office.record("D", "mortgage", "Agrobanco")
    expect refusal(office.release(loan, "this_parcel")) == "409 not_in_force"
    expect office.release(loan, "everywhere").json_at("parcels") == `["B","D","E"]`
    expect reach(office, loan).is_empty() and reach(office, second) == ["D"]
    expect refusal(office.release(loan, "everywhere")) == "409 not_in_force"
  })
}

test "a burden can't be canceled, and nothing else can be released" {
  with_office(office => {
    _ = mortgage_and_divide(office)
    expect refusal(office.cancel(office.values("B", "mortgage", "id")[0])) == "409 needs_release"

    well = office.record("B", "well", "North well")
    expect refusal(office.release(well, "this_parcel")) == "409 not_a_burden"
    expect office.cancel(well).text_at("ending.reason") == "canceled"
    expect office.values("B", "well").is_empty()
    expect refusal(office.cancel(well)) == "409 not_in_force"
  })
}
