import server/scenarios
import ./deeds { plot }
import ./fields { OnSplit }
import ./office { definition, money, refusal, text, with_office }

with scenarios

test "a must-match field can't be dropped on a split, or go to just one piece" {
  with_office(office => {
    losing = definition(text, each("drop", "one_piece"), "must_match")
    refused = office.admin.put("/fields/district", losing)
    expect refused.status() == 400 and refusal(refused) == "400 behaviors_conflict"
    expect office.admin.get("/fields").int_at("items.size") == 0

    office.define("district", definition(text, each("every_piece", "ask"), "must_match"))
    expect refusal(office.admin.put("/fields/district", losing)) == "400 behaviors_conflict"

    office.register(plot("A", "300"))
    _ = office.record("A", "district", "Junín")
    expect refusal(office.admin.put("/fields/district", losing)) == "400 behaviors_conflict"
  })
}

test "however a must-match field is defined, two districts' pieces are never joined unasked" {
  with_office(office => {
    field = definition(money, each(OnSplit.all).name, "must_match")
    defined = office.admin.put("/fields/district", field)
    if defined.status() != 201 {
      expect refusal(defined) == "400 behaviors_conflict"
      return
    }

    for (number, district) in [("J", "1.00"), ("T", "2.00")] {
      office.register(plot(number, "2"))
      _ = office.record(number, "district", district)
      division = office.divide(number, [plot("{number}1", "1"), plot("{number}2", "1")])
      if division.status() == 202 {
        kept = "\{\"values\":\{\"{number}1\":\"{district}\",\"{number}2\":\"{district}\"}}"
        expect office.answer(division, [kept]).status() == 200
      }

      for i in 1..=2 {
        expect office.values("{number}{i}", "district") == [district]
      }
    }

    expect refusal(office.merge(["J2", "T2"], plot("M", "2"))) == "409 must_match"
  })
}

test "there's room for 500 fields, and behaviors that conflict are refused before that" {
  set_time_limit(2m)
  with_office(office => {
    office.define_usual_fields()
    address = definition(text, "ask", "ask")
    for i in office.admin.get("/fields").int_at("items.size")..500 {
      office.define("address_{i}", address)
    }

    expect refusal(office.admin.put("/fields/new", address)) == "409 too_many_fields"
    expect refusal(office.admin.put("/fields/new", definition(text, "drop", "must_match")))
      == "400 behaviors_conflict"
    expect office.admin.put("/fields/well", address).status() == 200

    expect office.admin.delete("/fields/well").status() == 204
    expect office.admin.put("/fields/new", address).status() == 201
  })
}

test "a used Idempotency-Key is refused after behaviors that no release has allowed" {
  with_office(office => {
    admin = office.admin.with_header("idempotency-key", "k")
    expect admin.put("/fields/a", definition(text, "ask", "ask")).status() == 201
    expect refusal(admin.put("/fields/b", definition(text, "by_area", "sum")))
      == "400 behaviors_conflict"
    expect refusal(admin.put("/fields/b", definition(text, "drop", "must_match")))
      == "409 key_reused"
  })
}
