// Each test spoils one entry of a fair division or merger, and expects the rule against that.
import ./fields { AmountKind, Field }
import ./records { Ending, Parcel }
import ./rows { broken_rule, deed, loan, mortgage, mortgaged, parcel_of, replace_parcels }

fn recorded(id: Str, parcel: Str, field: Str) -> Entry {
  Entry { ..loan, parcel, field, value: :amount(1), original: id }
}

// A, B and Z each have a well, a tree and a value, all of 1. A had another well, and so did X,
// which was retired long ago.
fn register() -> State {
  var state = State {}
  well = Field {
    ..mortgage,
    kind: :amount(AmountKind { places: 0 }),
    on_split: :one_piece,
    on_merge: :ask,
    follows_land: false,
  }

  for key in ["well", "tree"] { state.fields.put(key, well) }
  state.fields.put("value", Field { ..well, on_merge: :sum })
  for parcel in ["A", "B", "Z"] {
    state.parcels.put(parcel, parcel_of(1))
    for field in ["well", "tree", "value"] {
      state.entries.put("{field} {parcel}", recorded("{field} {parcel}", parcel, field))
    }
  }

  ending = Ending { reason: :canceled, act: deed }
  state.entries.put("dry well", Entry { ..recorded("dry well", "A", "well"), ending })
  state.parcels.put("X", Parcel { ..parcel_of(1), retired_by: "op" })
  state.entries.put("well X", recorded("well X", "X", "well"))
  state
}

// Joins A and B into M, and then spoils one of M's entries.
fn rule_against(id: Str, spoil: fn(edit Entry)) -> Text {
  broken_rule(register(), :registrar, state => {
    replace_parcels(edit state, ["A", "B"], [("M", 2)])
    state.entries.put("well", Entry {
      ..recorded("well A", "M", "well"),
      how: :carried,
      from: ["well A"],
    })

    state.entries.put("sum", Entry {
      ..recorded("sum", "M", "value"),
      value: :amount(2),
      how: :summed,
      from: ["value A", "value B"],
    })

    expect state.entries.update(id, spoil)
  })
}

const wrong_source = "an entry comes from its field on the parcels that its own replaced"
const wrong_result = "an entry is a copy of its sources, their sum, or an original"

test "a fair merger breaks no rule" {
  expect rule_against("well", _ => {}) == ""
}

test "an entry is either recorded or comes from earlier ones" {
  for from in [List<Text>(), ["copy"]] {
    orphan = Entry { ..loan, how: :carried, from }
    expect broken_rule(mortgaged(), :registrar, state => state.entries.put("copy", orphan))
      == "an entry is either recorded or comes from earlier ones"
  }
}

test "a source is in the same field, and in force on a parcel of the same operation" {
  source = each("tree A", "well Z", "well X", "dry well")
  expect rule_against("well", entry => {
    entry.from = [source]
    entry.original = source
  }) == wrong_source

  expect rule_against("well", entry => entry.from.push(source)) == wrong_source
}

test "only an operation copies an entry" {
  copied = Entry { ..recorded("well A", each("A", "Z"), "well"), how: :carried, from: ["well A"] }
  expect broken_rule(register(), :registrar, state => state.entries.put("copy", copied))
    == wrong_source
}

test "a copy has its source's value and original" {
  expect rule_against("well", entry => { entry.value = :amount(2) }) == wrong_result
  expect rule_against("well", entry => { entry.original = "well B" }) == wrong_result
  expect rule_against("well", entry => entry.from.push("well B")) == wrong_result
}

test "a sum names all of its parts" {
  expect rule_against("sum", entry => { entry.from = ["value A"] }) == wrong_result
}

test "an entry that isn't a copy is its own original" {
  expect rule_against("sum", entry => { entry.original = "value A" }) == wrong_result
  expect rule_against("well", entry => { entry.how = each(:shared_out, :answered) }) == wrong_result

  posing = recorded("well A", "Z", "well")
  expect broken_rule(register(), :registrar, state => state.entries.put("new", posing))
    == wrong_result
}
