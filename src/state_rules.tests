// These tests break each rule on purpose. The routes never do, so nothing else would notice if a
// rule were weakened or removed.
import ./fields { Field }
import ./land { Area, Owner, Share }
import ./records { Act, Ending, Entry, Parcel }

// Returns the name of the rule that refuses this edit, or "" if none does.
fn broken_rule(before: State, role: Role, make_edit: fn(edit State)) -> Text {
  var after = copy before, tx = saved_state.fake_tx("someone", Moment.epoch(), role.rank)
  make_edit(edit after)
  saved_state.run_rules(before, after, edit tx)
  if tx.broken_rule is some(broken) { "{broken.text()}" } else { "" }
}

const mortgage = Field {
  label: "Mortgage",
  kind: :text,
  on_split: :every_piece,
  on_merge: :keep_all,
  follows_land: true,
}

test "only an administrator defines fields" {
  expect broken_rule(State {}, :administrator, state => state.fields.put("mortgage", mortgage))
    == ""
  expect broken_rule(
    State {},
    each(:notary, :registrar),
    state => state.fields.put("mortgage", mortgage),
  ) == "only an administrator defines fields"
}

const deed = Act { by: "rosa", at: Moment.epoch(), document: "Deed" }

fn parcel_of(area: Area) -> Parcel {
  share = Share.read("1") else panic("that's a share")
  Parcel { area, owners: [Owner { id: "1", name: "Ana", share }], created: deed }
}

test "only a registrar changes parcels" {
  expect broken_rule(State {}, :registrar, state => state.parcels.put("A", parcel_of(1))) == ""
  expect broken_rule(
    State {},
    each(:notary, :administrator),
    state => state.parcels.put("A", parcel_of(1)),
  ) == "only a registrar changes parcels"
}

test "a parcel is never rewritten" {
  var before = State {}
  before.parcels.put("A", parcel_of(1))
  rule = "a parcel is never rewritten"
  expect broken_rule(before, :registrar, state => state.parcels.put("A", parcel_of(2))) == rule
  expect broken_rule(before, :registrar, state => state.parcels.remove("A")) == rule
}

const loan = Entry {
  parcel: "A",
  field: "mortgage",
  value: :text("Agrobanco"),
  how: :recorded,
  act: deed,
  original: "loan",
}

// Parcel A has a mortgage, whose id is "loan".
fn mortgaged() -> State {
  var state = State {}
  state.fields.put("mortgage", mortgage)
  state.parcels.put("A", parcel_of(10))
  state.entries.put("loan", loan)
  state
}

test "a field that's in use keeps its meaning" {
  rule = "a field that's in use keeps its meaning"
  unmarked = Field { ..mortgage, follows_land: false }
  expect broken_rule(mortgaged(), :administrator, state => state.fields.put("mortgage", unmarked))
    == rule
  expect broken_rule(mortgaged(), :administrator, state => state.fields.remove("mortgage")) == rule
}

test "only a registrar changes entries" {
  expect broken_rule(mortgaged(), :registrar, state => state.entries.put("second", loan)) == ""
  expect broken_rule(
    mortgaged(),
    each(:notary, :administrator),
    state => state.entries.put("second", loan),
  ) == "only a registrar changes entries"
}

test "an entry can end, but is never rewritten" {
  rule = "an entry can end, but is never rewritten"
  altered = Entry { ..loan, value: :text("Nobody") }
  expect broken_rule(mortgaged(), :registrar, state => state.entries.put("loan", altered)) == rule
  expect broken_rule(mortgaged(), :registrar, state => state.entries.remove("loan")) == rule

  var ended = mortgaged()
  ended.entries.put("loan", Entry { ..loan, ending: Ending { reason: :replaced, act: deed } })
  expect broken_rule(ended, :registrar, state => state.entries.put("loan", loan)) == rule
}
