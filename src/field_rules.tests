// Each test breaks a rule on purpose, which the routes never do.
import ./fields { Field }
import ./rows { broken_rule, mortgage, mortgaged }

test "only an administrator defines fields" {
  expect broken_rule(State {}, :administrator, state => state.fields.put("mortgage", mortgage))
    == ""
  expect broken_rule(
    State {},
    each(:notary, :registrar),
    state => state.fields.put("mortgage", mortgage),
  ) == "only an administrator defines fields"
}

test "a field that's in use keeps its meaning" {
  rule = "a field that's in use keeps its meaning"
  unmarked = Field { ..mortgage, follows_land: false }
  expect broken_rule(mortgaged(), :administrator, state => state.fields.put("mortgage", unmarked))
    == rule
  expect broken_rule(mortgaged(), :administrator, state => state.fields.remove("mortgage")) == rule
}

test "a new must-match field reaches every piece, or is asked about" {
  rule = "a new must-match field reaches every piece, or is asked about"
  on_split = each(fields.OnSplit.every_piece, :ask, :one_piece, :drop)
  expected = if on_split is :one_piece | :drop { rule } else { "" }
  district = Field { ..mortgage, on_split, on_merge: :must_match, follows_land: false }
  var before = State {}
  before.fields.put("unused", mortgage)
  key = each("new", "unused")
  expect broken_rule(before, :administrator, state => state.fields.put(key, district)) == expected

  before.fields.put(key, district)
  relabeled = Field { ..district, label: "District" }
  expect broken_rule(before, :administrator, state => state.fields.put(key, relabeled)) == ""
}
