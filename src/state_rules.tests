// These tests break each rule on purpose. The routes never do, so nothing else would notice if a
// rule were weakened or removed.
import ./fields { Field }
import ./records { Ending }
import ./rows { broken_rule, deed, loan, mortgage, mortgaged, owner, parcel_of }
import ./land
import ./owners { Owners }

test "only an administrator defines fields" {
  expect broken_rule(State {}, :administrator, state => state.fields.put("mortgage", mortgage))
    == ""
  expect broken_rule(
    State {},
    each(:notary, :registrar),
    state => state.fields.put("mortgage", mortgage),
  ) == "only an administrator defines fields"
}

test "only a registrar changes parcels" {
  expect broken_rule(State {}, :registrar, state => state.parcels.put("A", parcel_of(1))) == ""
  expect broken_rule(
    State {},
    each(:notary, :administrator),
    state => state.parcels.put("A", parcel_of(1)),
  ) == "only a registrar changes parcels"
}

test "a parcel is never rewritten" {
  var before = State {}
  before.parcels.put("A", parcel_of(1))
  rule = "a parcel is never rewritten"
  expect broken_rule(before, :registrar, state => state.parcels.put("A", parcel_of(2))) == rule
  expect broken_rule(before, :registrar, state => state.parcels.remove("A")) == rule

  sold = Parcel { ..parcel_of(1), owners: [owner("2", "1")], revision_count: each(0, 1) }
  expect broken_rule(before, :registrar, state => state.parcels.put("A", sold)) == rule
}

fn rule_against_owners(owners: Owners) -> Text {
  broken_rule(State {}, :registrar, state => state.parcels.put("A", Parcel {
    ..parcel_of(1),
    owners,
  }))
}

test "each owner has one share, and the shares add up to one" {
  rule = "each owner has one share, and the shares add up to one"
  expect rule_against_owners([owner("1", "1/3"), owner("2", "2/3")]) == ""
  expect rule_against_owners([owner("1", "1/3"), owner("2", each("1/3", "1"))]) == rule
  expect rule_against_owners([owner("1", "1/3"), owner("1", "2/3")]) == rule
}

test "nobody is submitted as two owners" {
  rule = "nobody is submitted as two owners"
  owners: Owners = [owner("ce-1", "1/3"), owner(each("C.E 1", "ce-1\u{200b}", "-"), "2/3")]
  expect rule_against_owners(owners) == rule

  results = [land.NewParcel { number: "B", area: 10, owners }]
  pending = records.Operation { kind: :division, sources: ["A"], results, submitted: deed }
  expect broken_rule(mortgaged(), :registrar, state => state.operations.put("op", pending)) == rule
}

test "a field that's in use keeps its meaning" {
  rule = "a field that's in use keeps its meaning"
  unmarked = Field { ..mortgage, follows_land: false }
  expect broken_rule(mortgaged(), :administrator, state => state.fields.put("mortgage", unmarked))
    == rule
  expect broken_rule(mortgaged(), :administrator, state => state.fields.remove("mortgage")) == rule
}

test "a new must-match field reaches every piece, or is asked about" {
  rule = "a new must-match field reaches every piece, or is asked about"
  on_split = each(fields.OnSplit.every_piece, :ask, :one_piece, :drop)
  expected = if on_split is :one_piece | :drop { rule } else { "" }
  district = Field { ..mortgage, on_split, on_merge: :must_match, follows_land: false }
  var before = State {}
  before.fields.put("unused", mortgage)
  key = each("new", "unused")
  expect broken_rule(before, :administrator, state => state.fields.put(key, district)) == expected

  before.fields.put(key, district)
  relabeled = Field { ..district, label: "District" }
  expect broken_rule(before, :administrator, state => state.fields.put(key, relabeled)) == ""
}

test "only a registrar changes entries" {
  second = Entry { ..loan, original: "second" }
  expect broken_rule(mortgaged(), :registrar, state => state.entries.put("second", second)) == ""
  expect broken_rule(
    mortgaged(),
    each(:notary, :administrator),
    state => state.entries.put("second", second),
  ) == "only a registrar changes entries"
}

test "an entry can end, but is never rewritten" {
  rule = "an entry can end, but is never rewritten"
  altered = Entry { ..loan, value: :text("Nobody") }
  expect broken_rule(mortgaged(), :registrar, state => state.entries.put("loan", altered)) == rule
  expect broken_rule(mortgaged(), :registrar, state => state.entries.remove("loan")) == rule

  var ended = mortgaged()
  ended.entries.put("loan", Entry { ..loan, ending: Ending { reason: :replaced, act: deed } })
  expect broken_rule(ended, :registrar, state => state.entries.put("loan", loan)) == rule
}

test "entries are only written on current parcels" {
  var before = mortgaged()
  before.parcels.put("A", Parcel { ..parcel_of(10), retired_by: "division" })
  expect broken_rule(before, :registrar, state => state.entries.put("late", loan))
    == "entries are only written on current parcels"
}

test "a burden only ends by a release" {
  reason = each(records.Reason.all)
  ended = Entry { ..loan, ending: Ending { reason, act: deed } }
  expect broken_rule(mortgaged(), :registrar, state => state.entries.put("loan", ended))
    == if reason == :released { "" } else { "a burden only ends by a release" }
}

test "an entry is either recorded or comes from earlier ones" {
  for from in [List<Text>(), ["copy"]] {
    orphan = Entry { ..loan, how: :carried, from }
    expect broken_rule(mortgaged(), :registrar, state => state.entries.put("copy", orphan))
      == "an entry is either recorded or comes from earlier ones"
  }
}

test "a parcel has one entry in a field, unless the field keeps all" {
  on_merge = each(fields.OnMerge.keep_all, :must_match, :ask, :drop)
  var before = mortgaged()
  before.fields.put("mortgage", Field { ..mortgage, on_merge, follows_land: false })
  is_replaced = each(false, true)
  broken = broken_rule(before, :registrar, state => {
    state.entries.put("second", Entry { ..loan, original: "second" })
    if is_replaced {
      state.entries.put("loan", Entry { ..loan, ending: Ending { reason: :replaced, act: deed } })
    }
  })

  rule = "a parcel has one entry in a field, unless the field keeps all"
  expect broken == if is_replaced or on_merge == :keep_all { "" } else { rule }
}

// The loan is on A, B and C, and on X, which is retired. A also has a second loan and a well.
fn widely_mortgaged() -> State {
  var state = mortgaged()
  for parcel in ["B", "C", "X"] {
    state.parcels.put(parcel, parcel_of(1))
    state.entries.put("loan {parcel}", Entry { ..loan, parcel })
  }

  state.parcels.put("X", Parcel { ..parcel_of(1), retired_by: "division" })
  state.fields.put("well", Field { ..mortgage, follows_land: false })
  for (id, field) in [("second", "mortgage"), ("well", "well")] {
    state.entries.put(id, Entry { ..loan, field, original: id })
  }

  state
}

fn rule_against_release(ids: [Str], also: fn(edit State)) -> Text {
  broken_rule(widely_mortgaged(), :registrar, state => {
    also(edit state)
    for id in ids {
      expect state.entries.update(id, entry => {
        entry.ending = Ending { reason: :released, act: deed }
      })
    }
  })
}

test "a release ends one burden, on one parcel or on all" {
  rule = "a release ends one burden, on one parcel or on all"
  expect rule_against_release(["loan B"], _ => {}) == ""
  expect rule_against_release(["loan", "loan B", "loan C"], _ => {}) == ""
  expect rule_against_release(["loan", each("loan B", "second")], _ => {}) == rule
  expect rule_against_release(["loan", "loan B", "loan C", "second"], _ => {}) == rule
}

test "a release ends burdens, and does nothing else" {
  rule = "a release ends burdens, and does nothing else"
  expect rule_against_release(["well"], _ => {}) == rule

  third = Entry { ..loan, original: "third" }
  expect rule_against_release([each("loan", "third")], state => state.entries.put("third", third))
    == rule
  expect rule_against_release(["loan"], state => state.parcels.put("D", parcel_of(1))) == rule

  pending = records.Operation { kind: :division, sources: ["A"], results: [], submitted: deed }
  expect rule_against_release(["loan"], state => state.operations.put("op", pending)) == rule
}
