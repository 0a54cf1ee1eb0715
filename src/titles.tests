import server/scenarios { Reply, kill, start }
import ./deeds { ana, eva, luis, plot }
import ./office { Office, shares, with_office }

with scenarios

fn outline(page: Reply) -> List<Text> {
  List.filled_by(page.int_at("items.size"), i => {
    (kind, parcel) = (page.text_at("items.{i}.kind"), page.text_at("items.{i}.parcel"))
    "{kind} {parcel} {shares(page, "items.{i}.owners")}"
  })
}

fn members_of(item: Str) -> Text { json.decode<Map<Text, json.RawJson>>(item).keys().join(" ") }

test "a notary traces a joined parcel's owners back to the registration" {
  with_office(office => {
    office.register(plot("P", "300"))
    sale = office.transfer("P", ana, luis)
    division = office.divide("P", [plot("B", "100", luis), plot("C", "200", luis)])
    _ = office.transfer("C", luis, eva)
    merger = office.merge(["B", "C"], plot("D", "300", "{luis}=1/3 {eva}=2/3"), "70.000.001")

    title = office.notary.get("/parcels/D/title")
    expect outline(title) == [
      "merger D {luis}=1/3 {eva}=2/3",
      "transfer C {eva}=1/1",
      "division C {luis}=1/1",
      "division B {luis}=1/1",
      "transfer P {luis}=1/1",
      "registration P {ana}=1/1",
    ]

    expect title.text_at("items.0.operation") == merger.text_at("id")
    expect title.json_at("items.0.givers") == `["70.000.001"]`
    expect title.json_at("items.0.act") == office.notary.get("/parcels/D").json_at("created")
    expect title.json_at("items.2.givers") == "[]"

    items = office.chain_of("D")
    expect items[4] == sale.body
    expect members_of(items[0]) == "kind parcel act owners operation givers"
    expect members_of(items[4]) == "kind parcel act owners from to"
    expect members_of(items[5]) == "kind parcel act owners"
    expect office.chain_of("D", limit: 1) == items
    expect office.chain_of("B") == items[3..]

    kill()
    start([])
    expect office.chain_of("D") == items
    expect shares(office.read_again(division), "results.1.owners") == "{luis}=1/1"
    expect office.notary.get("/parcels/X/title").status() == 404
  })
}

test "a transfer between two pages neither repeats nor skips an item" {
  with_office(office => {
    office.register(plot("P", "1", "0"))
    for i in 0..11 { _ = office.transfer("P", "{i}", "{i + 1}") }
    first = office.notary.get("/parcels/P/title?limit=10")
    expect office.transfer("P", "11", "12").status() == 201
    second = office.notary.get("/parcels/P/title?from={first.text_at("next")}")
    expect outline(first) == List.filled_by(10, i => "transfer P {11 - i}=1/1")
    expect outline(second) == ["transfer P 1=1/1", "registration P 0=1/1"]
  })
}

test "a chain has each item once, however many paths lead to it" {
  with_office(office => {
    office.register(plot("P0", "2"))
    for i in 0..40 {
      _ = office.divide("P{i}", [plot("L{i}", "1"), plot("R{i}", "1")])
      _ = office.merge(["L{i}", "R{i}"], plot("P{i + 1}", "2"))
    }

    items = office.chain_of("P40", limit: 50)
    expect items.size == 121 and Set.of(items).size == 121
  })
}
