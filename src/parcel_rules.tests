// Each test breaks a rule on purpose, which the routes never do.
import ./rows { broken_rule, owner, parcel_of, rule_against_sale, sell, with_parcel_a }

test "only a registrar changes parcels" {
  expect broken_rule(State {}, :registrar, state => state.parcels.put("A", parcel_of(1))) == ""
  expect broken_rule(
    State {},
    each(:notary, :administrator),
    state => state.parcels.put("A", parcel_of(1)),
  ) == "only a registrar changes parcels"
}

test "a parcel is never rewritten" {
  var before = State {}
  before.parcels.put("A", parcel_of(1))
  rule = "a parcel is never rewritten"
  expect broken_rule(before, :registrar, state => state.parcels.put("A", parcel_of(2))) == rule
  expect broken_rule(before, :registrar, state => state.parcels.remove("A")) == rule

  sold = Parcel { ..parcel_of(1), owners: [owner("2", "1")], revision_count: each(0, 1) }
  expect broken_rule(before, :registrar, state => state.parcels.put("A", sold)) == rule
}

test "only a registrar transfers land" {
  expect rule_against_sale(_ => {}) == ""
  expect broken_rule(with_parcel_a(), each(:notary, :administrator), state => sell(edit state))
    == "only a registrar changes parcels"
}

test "a transfer keeps the owners that it replaced, and changes nothing else of its parcel" {
  rule = "a parcel is never rewritten"
  expect rule_against_sale(state => {
    _ = state.revisions.update(("A", 1), transfer => { transfer.owners_before.reverse() })
  }) == rule

  expect rule_against_sale(state => {
    _ = state.parcels.update("A", parcel => { parcel.created.document = "Another" })
  }) == rule

  var retired = with_parcel_a()
  _ = retired.parcels.update("A", parcel => { parcel.retired_by = "op" })
  expect broken_rule(retired, :registrar, state => sell(edit state)) == rule
}

test "a transfer is never rewritten" {
  rule = "a revision is never rewritten"
  var sold = with_parcel_a()
  sell(edit sold)
  expect broken_rule(sold, :registrar, state => state.revisions.remove(("A", 1))) == rule
  expect broken_rule(sold, :registrar, state => {
    _ = state.revisions.update(("A", 1), transfer => { transfer.act.by = "raul" })
  }) == rule
}

test "a parcel counts just its own revisions" {
  rule = "a parcel counts just its own revisions"
  key = each(("A", 0), ("A", 2), ("B", 1))
  expect rule_against_sale(state => {
    state.revisions.put(key, state.revisions.get(("A", 1)) else panic("it was just added"))
  }) == rule

  expect rule_against_sale(state => {
    state.parcels.put("B", Parcel { ..parcel_of(1), revision_count: 1 })
  }) == rule
}
