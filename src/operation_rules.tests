// Each test spoils a fair division or merger in one way, and expects the rule against that.
import tasks
import server/saved_state
import ./fields { AmountKind }
import ./records { Ending, Parcel }
import ./rows { broken_rule, deed, loan, mortgaged, parcel_of, replace_parcels }

const assessment = Entry { ..loan, field: "value", value: :amount(100), original: "assessment" }

// Parcel A has an area of 10, a mortgage, and a value of 100.
fn assessed() -> State {
  var state = mortgaged()
  kind = fields.Kind.amount(AmountKind { places: 0 })
  state.fields.put("value", Field {
    label: "Value",
    kind,
    on_split: :by_area,
    on_merge: :sum,
    follows_land: false,
  })

  state.entries.put("assessment", assessment)
  state
}

fn divide(edit state: State) {
  replace_parcels(edit state, ["A"], [("B", 5), ("C", 5)])
  for parcel in ["B", "C"] {
    state.entries.put("loan {parcel}", Entry { ..loan, parcel, how: :carried, from: ["loan"] })
    state.entries.put("half {parcel}", Entry {
      ..assessment,
      parcel,
      value: :amount(50),
      how: :shared_out,
      original: "half {parcel}",
      from: ["assessment"],
    })
  }
}

fn rule_against(spoil: fn(edit State)) -> Text {
  broken_rule(assessed(), :registrar, state => {
    divide(edit state)
    spoil(edit state)
  })
}

test "a fair division breaks no rule" {
  expect rule_against(_ => {}) == ""
}

test "areas add up" {
  expect rule_against(state => {
    _ = state.parcels.update("B", parcel => { parcel.area = 5.01 })
  }) == "areas add up"
}

test "a new parcel has the area and owners that were submitted" {
  rule = "a new parcel has the area and owners that were submitted"
  expect rule_against(state => {
    _ = state.parcels.update("B", parcel => { parcel.owners = [rows.owner("2", "1")] })
  }) == rule

  expect rule_against(state => {
    _ = state.parcels.update("B", parcel => { parcel.area = 4 })
    _ = state.parcels.update("C", parcel => { parcel.area = 6 })
  }) == rule
}

test "divisible amounts add up" {
  expect rule_against(state => state.entries.remove("half B")) == "divisible amounts add up"
}

test "a burden reaches every descendant" {
  rule = "a burden reaches every descendant"
  expect rule_against(state => state.entries.remove("loan C")) == rule
  expect rule_against(state => {
    _ = state.entries.update("loan C", entry => { entry.original = "other" })
  }) == rule
}

test "an operation adds no burden" {
  original = each("loan", "another loan")
  extra = Entry { ..loan, parcel: "B", how: :carried, original, from: ["loan"] }
  expect rule_against(state => state.entries.put("extra", extra)) == "an operation adds no burden"
}

test "an operation doesn't bring back a burden that was released" {
  var before = assessed()
  before.entries.put("loan", Entry { ..loan, ending: Ending { reason: :released, act: deed } })
  expect broken_rule(before, :registrar, state => divide(edit state))
    == "an operation adds no burden"
}

test "an operation only hands entries on to its new parcels" {
  var before = assessed()
  before.parcels.put("Z", parcel_of(1))
  before.entries.put("on Z", Entry { ..assessment, parcel: "Z", original: "on Z" })
  ending = Ending { reason: :canceled, act: deed }
  for (id, entry) in [
    ("new", Entry { ..loan, parcel: "Z", original: "new" }),
    ("new", Entry { ..loan, parcel: "Z", how: :carried, from: ["loan"] }),
    ("new", Entry { ..assessment, parcel: "B", value: :amount(0), original: "new" }),
    ("new", Entry { ..assessment, parcel: "B", how: :carried, from: ["assessment"], ending }),
    ("on Z", Entry { ..assessment, parcel: "Z", original: "on Z", ending }),
  ] {
    expect broken_rule(before, :registrar, state => {
      divide(edit state)
      state.entries.put(id, entry)
    }) == "an operation only hands entries on to its new parcels"
  }
}

test "parcels change just as their operation says" {
  unaccounted = "a parcel is only retired or made by the operation that it names"
  expect rule_against(state => state.operations.remove("op")) == unaccounted
  expect rule_against(state => state.parcels.put("D", Parcel { ..parcel_of(1), made_by: "op" }))
    == unaccounted
  expect rule_against(state => state.parcels.put("A", parcel_of(10)))
    == "an operation replaces current parcels with new ones"
}

test "parcels that are joined agree on must-match fields" {
  var before = State {}
  before.fields.put("district", Field {
    ..rows.mortgage,
    on_merge: :must_match,
    follows_land: false,
  })

  for number in ["A", "B"] { before.parcels.put(number, parcel_of(1)) }
  before.entries.put("a", Entry { ..loan, field: "district", value: :text("Calca") })
  other = each("Calca", "Urubamba", "")
  if other != "" {
    before.entries.put("b", Entry { ..loan, parcel: "B", field: "district", value: :text(other) })
  }

  common = Entry { ..loan, parcel: "M", field: "district", value: :text("Calca") }
  expect broken_rule(before, :registrar, state => {
    replace_parcels(edit state, ["A", "B"], [("M", 2)])
    state.entries.put("m", Entry { ..common, how: :carried, from: ["a"] })
  }) == if other == "Calca" { "" } else { "parcels that are joined agree on must-match fields" }
}

// A and B each have an entry in a field that isn't a burden. They read the same, and each has its
// parcel's number as its id.
fn with_wells(on_split: OnSplit, on_merge: OnMerge) -> State {
  var state = State {}
  state.fields.put("well", Field { ..rows.mortgage, on_split, on_merge, follows_land: false })
  for parcel in ["A", "B"] {
    state.parcels.put(parcel, parcel_of(2))
    state.entries.put(parcel, Entry { ..loan, parcel, field: "well", original: parcel })
  }

  state
}

fn copy_well(edit state: State, id: Str, parcel: Str) {
  heir = Entry { ..state.entry(id), parcel, how: :carried, from: [id] }
  state.entries.put("copy {state.entries.size()}", heir)
}

const disobeyed = "entries are handed on as their field says"

test "a division gives an entry to one piece, to each or to none, as its field says" {
  (on_split, right_count) = each((OnSplit.one_piece, 1), (:every_piece, 2), (:drop, 0))
  count = each(0..4)
  expect broken_rule(with_wells(on_split, :keep_all), :registrar, state => {
    replace_parcels(edit state, ["A"], [("C", 1), ("D", 1)])
    for piece in ["C", "D", "D"][..count] { copy_well(edit state, "A", piece) }
  }) == if count == right_count { "" } else { disobeyed }
}

test "a merger keeps each entry, their common value or nothing, as their field says" {
  (on_merge, right_count) = each((OnMerge.keep_all, 2), (:must_match, 1), (:drop, 0))
  count = each(0..4)
  expect broken_rule(with_wells(:every_piece, on_merge), :registrar, state => {
    replace_parcels(edit state, ["A", "B"], [("M", 4)])
    for id in ["A", "B", "B"][..count] { copy_well(edit state, id, "M") }
  }) == if count == right_count { "" } else { disobeyed }
}

test "a second copy of one entry doesn't make up for losing another" {
  expect broken_rule(with_wells(:one_piece, :keep_all), :registrar, state => {
    replace_parcels(edit state, ["A", "B"], [("M", 4)])
    for _ in 0..2 { copy_well(edit state, "A", "M") }
  }) == disobeyed
}

test "only a registrar submits an operation, and nobody rewrites one" {
  pending = Operation { kind: :division, sources: ["A"], results: [], submitted: deed }
  expect broken_rule(
    assessed(),
    each(:notary, :administrator),
    state => state.operations.put("op", pending),
  ) == "only a registrar changes operations"

  var before = assessed()
  before.operations.put("op", Operation { ..pending, status: :withdrawn })
  expect broken_rule(before, :registrar, state => state.operations.put("op", pending))
    == "an operation is closed once, and never rewritten"
}

// A request may use 256 MiB. An operation reads up to 10,000 entries, and each of those may have
// 500 sources of its own. This is a tenth of both.
test "checking a merger takes no memory for where its old entries came from" {
  var before = State {}
  before.fields.put("remark", Field { ..rows.mortgage, on_merge: :drop, follows_land: false })
  numbers = List.filled_by(1_000, i => "P-{i}")
  from = List.filled_by(500, i => i.zero_pad(32))
  for parcel in numbers {
    before.parcels.put(parcel, parcel_of(1))
    before.entries.put(parcel, Entry { ..loan, parcel, field: "remark", how: :carried, from })
  }

  var after = copy before
  replace_parcels(edit after, numbers, [("M", 1_000)])
  is_allowed = tasks.isolated(limits: tasks.Limits { memory: (256 << 20) / 10 }, () => {
    var tx = saved_state.fake_tx("rosa", Moment.epoch(), Role.registrar.rank)
    guard(before, after, edit tx)
    tx.broken_rule is none
  })

  expect is_allowed
}
