import server/scenarios
import ./office { definition, refusal, text, with_office }

with scenarios

test "a must-match field can't be dropped on a split, or go to just one piece" {
  with_office(office => {
    losing = definition(text, each("drop", "one_piece"), "must_match")
    refused = office.admin.put("/fields/district", losing)
    expect refused.status() == 400 and refusal(refused) == "400 behaviors_conflict"
    expect office.admin.get("/fields").int_at("items.size") == 0

    office.define("district", definition(text, each("every_piece", "ask"), "must_match"))
    expect refusal(office.admin.put("/fields/district", losing)) == "400 behaviors_conflict"

    _ = office.register("A", "300")
    _ = office.record("A", "district", "Junín")
    expect refusal(office.admin.put("/fields/district", losing)) == "400 behaviors_conflict"
  })
}
