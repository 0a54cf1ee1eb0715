// These tests break each rule on purpose. The routes never do, so nothing else would notice if a
// rule were weakened or removed.
import ./fields { Field }
import ./records { Ending, Parcel }
import ./rows { broken_rule, deed, loan, mortgage, mortgaged, parcel_of }

test "only a registrar changes entries" {
  second = Entry { ..loan, original: "second" }
  expect broken_rule(mortgaged(), :registrar, state => state.entries.put("second", second)) == ""
  expect broken_rule(
    mortgaged(),
    each(:notary, :administrator),
    state => state.entries.put("second", second),
  ) == "only a registrar changes entries"
}

test "an entry can end, but is never rewritten" {
  rule = "an entry can end, but is never rewritten"
  altered = Entry { ..loan, value: :text("Nobody") }
  expect broken_rule(mortgaged(), :registrar, state => state.entries.put("loan", altered)) == rule
  expect broken_rule(mortgaged(), :registrar, state => state.entries.remove("loan")) == rule

  var ended = mortgaged()
  ended.entries.put("loan", Entry { ..loan, ending: Ending { reason: :replaced, act: deed } })
  expect broken_rule(ended, :registrar, state => state.entries.put("loan", loan)) == rule
}

test "entries are only written on current parcels" {
  var before = mortgaged()
  before.parcels.put("A", Parcel { ..parcel_of(10), retired_by: "division" })
  late = Entry { ..loan, original: "late" }
  expect broken_rule(before, :registrar, state => state.entries.put("late", late))
    == "entries are only written on current parcels"
}

test "a burden only ends by a release" {
  reason = each(records.Reason.all)
  ended = Entry { ..loan, ending: Ending { reason, act: deed } }
  expect broken_rule(mortgaged(), :registrar, state => state.entries.put("loan", ended))
    == if reason == :released { "" } else { "a burden only ends by a release" }
}

test "a parcel has one entry in a field, unless the field keeps all" {
  on_merge = each(fields.OnMerge.keep_all, :must_match, :ask, :drop)
  var before = mortgaged()
  before.fields.put("mortgage", Field { ..mortgage, on_merge, follows_land: false })
  is_replaced = each(false, true)
  broken = broken_rule(before, :registrar, state => {
    state.entries.put("second", Entry { ..loan, original: "second" })
    if is_replaced {
      state.entries.put("loan", Entry { ..loan, ending: Ending { reason: :replaced, act: deed } })
    }
  })

  rule = "a parcel has one entry in a field, unless the field keeps all"
  expect broken == if is_replaced or on_merge == :keep_all { "" } else { rule }
}

// The loan is on A, B and C, and on X, which is retired. A also has a second loan and a well.
fn widely_mortgaged() -> State {
  var state = mortgaged()
  for parcel in ["B", "C", "X"] {
    state.parcels.put(parcel, parcel_of(1))
    state.entries.put("loan {parcel}", Entry { ..loan, parcel })
  }

  state.parcels.put("X", Parcel { ..parcel_of(1), retired_by: "division" })
  state.fields.put("well", Field { ..mortgage, follows_land: false })
  for (id, field) in [("second", "mortgage"), ("well", "well")] {
    state.entries.put(id, Entry { ..loan, field, original: id })
  }

  state
}

fn rule_against_release(ids: [Str], also: fn(edit State)) -> Text {
  broken_rule(widely_mortgaged(), :registrar, state => {
    also(edit state)
    for id in ids {
      expect state.entries.update(id, entry => {
        entry.ending = Ending { reason: :released, act: deed }
      })
    }
  })
}

test "a release ends one burden, on one parcel or on all" {
  rule = "a release ends one burden, on one parcel or on all"
  expect rule_against_release(["loan B"], _ => {}) == ""
  expect rule_against_release(["loan", "loan B", "loan C"], _ => {}) == ""
  expect rule_against_release(["loan", each("loan B", "second")], _ => {}) == rule
  expect rule_against_release(["loan", "loan B", "loan C", "second"], _ => {}) == rule
}

test "a release ends burdens, and does nothing else" {
  rule = "a release ends burdens, and does nothing else"
  expect rule_against_release(["well"], _ => {}) == rule

  third = Entry { ..loan, original: "third" }
  expect rule_against_release([each("loan", "third")], state => state.entries.put("third", third))
    == rule
  expect rule_against_release(["loan"], state => state.parcels.put("D", parcel_of(1))) == rule

  pending = records.Operation { kind: :division, sources: ["A"], results: [], submitted: deed }
  expect rule_against_release(["loan"], state => state.operations.put("op", pending)) == rule
}
