import server/scenarios
import ./deeds { plot }
import ./office { column, with_office }

with scenarios

test "a notary traces a sum back to each assessment in it" {
  with_office(office => {
    office.define_usual_fields()
    for number in ["A", "Z"] {
      office.register(plot(number, "4"))
      _ = office.record(number, "value", "100")
    }

    _ = office.divide("A", [plot("B", "1"), plot("C", "3")])
    merger = office.merge(["B", "Z"], plot("M", "5"))
    id = office.values("M", "value", "id")[0]

    steps = office.notary.get("/entries/{id}/trace")
    expect column(steps, "items", "parcel") == ["M", "B", "Z", "A"]
    expect column(steps, "items", "value") == ["125.00", "25.00", "100.00", "100.00"]
    expect column(steps, "items", "how") == ["summed", "shared_out", "recorded", "recorded"]
    expect steps.text_at("items.0.operation") == merger.text_at("id")
    expect steps.text_at("items.1.act.document") == "Deed of division"

    found = office.notary.get("/entries/{id}/origins")
    expect column(found, "items", "parcel") == ["Z", "A"]
    expect found.text_at("items.1.act.by") == "rosa"
      and found.json_at("items.1.operation") == "null"
    expect office.notary.get("/entries/nothing/trace").status() == 404
  })
}

test "a trace shows each entry once, however many paths lead to it" {
  with_office(office => {
    office.define_usual_fields()
    office.register(plot("P0", "2"))
    loan = office.record("P0", "mortgage", "Agrobanco")
    for i in 0..40 {
      _ = office.divide("P{i}", [plot("L{i}", "1"), plot("R{i}", "1")])
      _ = office.merge(["L{i}", "R{i}"], plot("P{i + 1}", "2"))
    }

    id = office.values("P40", "mortgage", "id")[0]
    expect column(office.notary.get("/entries/{id}/origins"), "items", "id") == [loan]

    first = office.notary.get("/entries/{id}/trace?limit=100")
    second = office.notary.get("/entries/{id}/trace?limit=100&from={first.text_at("next")}")
    ids = column(first, "items", "id") + column(second, "items", "id")
    expect ids.size == 121 and Set.of(ids).size == 121 and ids[120] == loan
    expect second.json_at("next") == "null"
  })
}
