import server/scenarios
import ./deeds { ana, ana_and_luis, eva, luis, mistyped, plot }
import ./office { blame, refusal, with_office }

with scenarios

test "a mistyped id doesn't give an owner's land to a stranger" {
  with_office(office => {
    office.register(plot("A", "300", ana_and_luis))
    refused = office.divide("A", [plot("B", "100", ana), plot("C", "200", mistyped)])
    expect blame(refused) == "409 owner_loses_land {luis}"
    expect refused.text_at("message").contains("200.00 m² before, but 0.00 m² after")
    expect office.notary.get("/operations").int_at("items.size") == 0
  })
}

test "an unequal partition has to name whoever loses by it" {
  with_office(office => {
    office.register(plot("A", "300", ana_and_luis))
    pieces = [plot("B", "100.01", ana), plot("C", "199.99", luis)]
    for givers in ["", ana] {
      refused = office.divide("A", pieces, givers)
      expect blame(refused) == "409 owner_loses_land {luis}"
      expect refused.text_at("message").contains("200.00 m² before, but 199.99 m² after")
    }

    for givers in ["{luis} 99", "99"] {
      expect blame(office.divide("A", pieces, givers)) == "409 not_an_owner 99"
    }

    expect blame(office.divide("A", pieces, "{luis} 40.654.321")) == "400 repeated_owner givers"

    done = office.divide("A", pieces, "40.654.321")
    expect done.status() == 201 and done.json_at("givers") == `["40.654.321"]`
    expect office.read_again(done).body == done.body
  })
}

test "a merger is judged by who owns its parcels now" {
  with_office(office => {
    office.register(plot("A", "300", ana_and_luis))
    division = office.divide("A", [plot("B", "100", ana), plot("C", "200", luis)])
    expect division.status() == 201 and division.json_at("givers") == "[]"
    expect blame(office.merge(["B", "C"], plot("D", "300", "{ana}=1/2 {luis}=1/2")))
      == "409 owner_loses_land {luis}"

    expect office.transfer("C", luis, eva).status() == 201
    as_before = plot("D", "300", "{ana}=1/3 {luis}=2/3")
    expect blame(office.merge(["B", "C"], as_before)) == "409 owner_loses_land {eva}"
    expect blame(office.merge(["B", "C"], as_before, luis)) == "409 not_an_owner {luis}"
    expect refusal(office.merge(["B", "C"], as_before, "{eva} {eva}")) == "400 repeated_owner"

    // A giver needn't lose anything.
    expect office.merge(["B", "C"], plot("D", "300", "{ana}=1/3 {eva}=2/3"), each("", ana)).status()
      == 201
    expect office.owners_of("D") == "{ana}=1/3 {eva}=2/3"
  })
}

test "the first owner who'd lose is named, as the first of the old parcels spells them" {
  with_office(office => {
    office.register(plot("B", "1", "x=1/2 Y.=1/2"))
    office.register(plot("C", "1", "y=1/2 z=1/2"))
    for (parcels, givers, first) in [
      (["B", "C"], "", "x"),
      (["B", "C"], "X", "Y."),
      (["C", "B"], "", "y"),
    ] {
      expect blame(office.merge(parcels, plot("D", "2", "z"), givers))
        == "409 owner_loses_land {first}"
    }

    expect office.merge(["B", "C"], plot("D", "2", "-z=1/4 y-=1/2 X=1/4")).status() == 201
  })
}

test "the smallest loss counts" {
  with_office(office => {
    office.register(plot("A", "0.02", "{ana}=1/3 {luis}=2/3"))
    almost = "{ana}=6148914691236517204/18446744073709551613"
    rest = "{luis}=12297829382473034409/18446744073709551613"
    pieces = [plot("B", "0.01", "{ana}=1/3 {luis}=2/3"), plot("C", "0.01", "{almost} {rest}")]
    refused = office.divide("A", pieces)
    expect blame(refused) == "409 owner_loses_land {ana}"
    expect refused.text_at("message")
      .contains("1/150 m² before, but 1475739525896764129/221360928884514619356 m² after")
  })
}

test "land is written exactly, unless that takes too many digits" {
  expect "{square_meters(Fraction(30_000, 3))}" == "100.00"
  expect "{square_meters(Fraction(10_000, 3))}" == "100/3"
  fine = Fraction(1, u64.max_value()).add(Fraction(1, u64.max_value() - 1))
  expect "{square_meters(Fraction(250, 1).add(fine))}" == "just over 2.50"
}

test "a merger is refused for its area, then its entries, then a stranger, and then a loss" {
  with_office(office => {
    office.define_usual_fields()
    for number in ["A", "B"] { office.register(plot(number, "300")) }
    _ = office.record("A", "district", "Junín")
    evas = plot("M", "600", eva)
    expect refusal(office.merge(["A", "B"], plot("M", "601", eva), "99")) == "409 areas_dont_add_up"
    expect refusal(office.merge(["A", "B"], evas, "99")) == "409 must_match"

    _ = office.record("B", "district", "Junín")
    expect blame(office.merge(["A", "B"], evas, "99")) == "409 not_an_owner 99"
    expect blame(office.merge(["A", "B"], evas)) == "409 owner_loses_land {ana}"
    expect office.merge(["A", "B"], evas, ana).status() == 201
  })
}
