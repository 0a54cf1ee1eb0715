// These tests break each rule on purpose. The routes never do, so nothing else would notice if a
// rule were weakened or removed.
import ./fields { Field }
import ./records { Ending }
import ./rows { broken_rule, deed, loan, mortgage, mortgaged, owner, parcel_of }

test "only an administrator defines fields" {
  expect broken_rule(State {}, :administrator, state => state.fields.put("mortgage", mortgage))
    == ""
  expect broken_rule(
    State {},
    each(:notary, :registrar),
    state => state.fields.put("mortgage", mortgage),
  ) == "only an administrator defines fields"
}

test "only a registrar changes parcels" {
  expect broken_rule(State {}, :registrar, state => state.parcels.put("A", parcel_of(1))) == ""
  expect broken_rule(
    State {},
    each(:notary, :administrator),
    state => state.parcels.put("A", parcel_of(1)),
  ) == "only a registrar changes parcels"
}

test "a parcel is never rewritten" {
  var before = State {}
  before.parcels.put("A", parcel_of(1))
  rule = "a parcel is never rewritten"
  expect broken_rule(before, :registrar, state => state.parcels.put("A", parcel_of(2))) == rule
  expect broken_rule(before, :registrar, state => state.parcels.remove("A")) == rule
}

fn rule_against_owners(owners: land.Owners) -> Text {
  broken_rule(State {}, :registrar, state => state.parcels.put("A", Parcel {
    ..parcel_of(1),
    owners,
  }))
}

test "each owner has one share, and the shares add up to one" {
  rule = "each owner has one share, and the shares add up to one"
  expect rule_against_owners([owner("1", "1/3"), owner("2", "2/3")]) == ""
  expect rule_against_owners([owner("1", "1/3"), owner("2", each("1/3", "1"))]) == rule
  expect rule_against_owners([owner("1", "1/3"), owner("1", "2/3")]) == rule
}

test "a field that's in use keeps its meaning" {
  rule = "a field that's in use keeps its meaning"
  unmarked = Field { ..mortgage, follows_land: false }
  expect broken_rule(mortgaged(), :administrator, state => state.fields.put("mortgage", unmarked))
    == rule
  expect broken_rule(mortgaged(), :administrator, state => state.fields.remove("mortgage")) == rule
}

test "only a registrar changes entries" {
  second = Entry { ..loan, original: "second" }
  expect broken_rule(mortgaged(), :registrar, state => state.entries.put("second", second)) == ""
  expect broken_rule(
    mortgaged(),
    each(:notary, :administrator),
    state => state.entries.put("second", second),
  ) == "only a registrar changes entries"
}

test "an entry can end, but is never rewritten" {
  rule = "an entry can end, but is never rewritten"
  altered = Entry { ..loan, value: :text("Nobody") }
  expect broken_rule(mortgaged(), :registrar, state => state.entries.put("loan", altered)) == rule
  expect broken_rule(mortgaged(), :registrar, state => state.entries.remove("loan")) == rule

  var ended = mortgaged()
  ended.entries.put("loan", Entry { ..loan, ending: Ending { reason: :replaced, act: deed } })
  expect broken_rule(ended, :registrar, state => state.entries.put("loan", loan)) == rule
}

test "entries are only written on current parcels" {
  var before = mortgaged()
  before.parcels.put("A", Parcel { ..parcel_of(10), retired_by: "division" })
  expect broken_rule(before, :registrar, state => state.entries.put("late", loan))
    == "entries are only written on current parcels"
}

test "a burden only ends by a release" {
  reason = each(records.Reason.all)
  ended = Entry { ..loan, ending: Ending { reason, act: deed } }
  expect broken_rule(mortgaged(), :registrar, state => state.entries.put("loan", ended))
    == if reason == :released { "" } else { "a burden only ends by a release" }
}

test "an entry is either recorded or comes from earlier ones" {
  for from in [List<Text>(), ["copy"]] {
    orphan = Entry { ..loan, how: :carried, from }
    expect broken_rule(mortgaged(), :registrar, state => state.entries.put("copy", orphan))
      == "an entry is either recorded or comes from earlier ones"
  }
}
