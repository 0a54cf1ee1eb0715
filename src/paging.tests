import server/scenarios
import ./deeds { plot }
import ./office { column, with_office }

with scenarios

test "a chain of title and a trace start again from a cursor that they don't know" {
  with_office(office => {
    office.define_usual_fields()
    office.register(plot("A", "300"))
    _ = office.record("A", "mortgage", "Agrobanco")
    _ = office.divide("A", [plot("B", "100"), plot("C", "200")])
    for path in ["/parcels/B/title", "/entries/{office.values("B", "mortgage", "id")[0]}/trace"] {
      first = office.notary.get("{path}?limit=1")
      expect column(first, "items", "parcel") == ["B"]
      expect office.notary.get("{path}?limit=1&from=nonsense").body == first.body

      last = office.notary.get("{path}?limit=1&from={first.text_at("next")}")
      expect column(last, "items", "parcel") == ["A"] and last.json_at("next") == "null"
      for limit in [0, 201] {
        expect office.notary.get("{path}?limit={limit}").status() == 400
      }
    }
  })
}
