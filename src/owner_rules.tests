// Each test spoils a fair deed in one way, and expects the rule against that.
import ./fields { Label }
import ./land { NewParcel }
import ./owners { Identity, Owners }
import ./records { Parcel, Revision }
import ./rows {
  broken_rule, deed, mortgaged, owner, parcel_of, rule_against_sale, sell, with_parcel_a,
}

fn rule_against_owners(owners: Owners) -> Text {
  broken_rule(State {}, :registrar, state => state.parcels.put("A", Parcel {
    ..parcel_of(1),
    owners,
  }))
}

test "each owner has one share, and the shares add up to one" {
  rule = "each owner has one share, and the shares add up to one"
  expect rule_against_owners([owner("1", "1/3"), owner("2", "2/3")]) == ""
  expect rule_against_owners([owner("1", "1/3"), owner("2", each("1/3", "1"))]) == rule
  expect rule_against_owners([owner("1", "1/3"), owner("1", "2/3")]) == rule
}

test "nobody is submitted as two owners" {
  rule = "nobody is submitted as two owners"
  owners: Owners = [owner("ce-1", "1/3"), owner(each("C.E 1", "ce-1\u{200b}", "-"), "2/3")]
  expect rule_against_owners(owners) == rule

  results = [NewParcel { number: "B", area: 10, owners }]
  pending = Operation { kind: :division, sources: ["A"], results, submitted: deed }
  expect broken_rule(mortgaged(), :registrar, state => state.operations.put("op", pending)) == rule
}

test "a transfer moves just the shares that it lists" {
  owners: Owners = each(
    [owner("1", "1/6"), owner("2", "1/2"), owner("3", "1/3")],
    [owner("1", "1/3"), owner("2", "1/6"), owner("3", "1/2")],
    [owner("4", "1/3"), owner("2", "1/3"), owner("3", "1/3")],
    [owner("1", "1/3"), owner("2", "2/3")],
  )
  expect rule_against_sale(state => {
    _ = state.parcels.update("A", parcel => { parcel.owners = owners })
  }) == "a transfer moves just the shares that it lists"
}

// Owner 2's id becomes `id`.
fn correct(edit state: State, id: Label) {
  parcel = state.parcels.get("A") else panic("A is registered")
  correction = Correction { was: parcel.owners[1].identity(), now: Identity { id, name: "Ana" } }
  state.revisions.put(("A", 1), Revision {
    cause: :correction(correction),
    act: deed,
    owners_before: parcel.owners,
  })

  owners: Owners = [owner("1", "1/3"), owner(id, "2/3")]
  state.parcels.put("A", Parcel { ..parcel, owners, revision_count: 1 })
}

fn rule_against_id(id: Label) -> Text {
  broken_rule(with_parcel_a(), :registrar, state => correct(edit state, id))
}

test "a correction changes just the id and name that it records" {
  owners: Owners = each(
    [owner("1", "2/3"), owner("3", "1/3")],
    [owner("1", "1/3"), owner("3", "4/6")],
    [owner("3", "2/3"), owner("1", "1/3")],
    [owner("1.", "1/3"), owner("3", "2/3")],
    [Owner { ..owner("1", "1/3"), name: "Eva" }, owner("3", "2/3")],
    [owner("1", "1/3"), Owner { ..owner("3", "2/3"), name: "Eva" }],
    [owner("1", "1/3"), owner("2", "2/3")],
  )
  expect broken_rule(with_parcel_a(), :registrar, state => {
    correct(edit state, "3")
    _ = state.parcels.update("A", parcel => { parcel.owners = owners })
  }) == "a correction changes just the id and name that it records"
}

test "a correction doesn't make one owner of two" {
  expect rule_against_id(each("2", "2.", "3")) == ""
  expect rule_against_id("1.") == "a correction doesn't make one owner of two"
}

// Owner 1 gets the first piece, and owner 2 the rest.
fn partition(first_area: land.Area, rest: land.Area, givers: List<Label>?) -> Operation {
  results = [
    NewParcel { number: "B", area: first_area, owners: [owner("1", "1")] },
    NewParcel { number: "C", area: rest, owners: [owner("2", "1")] },
  ]

  Operation { kind: :division, sources: ["A"], results, submitted: deed, givers }
}

test "a parcel that's held isn't transferred" {
  var held = with_parcel_a()
  held.operations.put("op", partition(1, 2, some([])))
  expect broken_rule(held, :registrar, state => sell(edit state))
    == "a parcel that's held isn't transferred"
}

fn rule_against(operation: Operation) -> Text {
  broken_rule(with_parcel_a(), :registrar, state => state.operations.put("op", operation))
}

test "nobody loses land by a new operation unless it names them" {
  rule = "nobody loses land by a new operation unless it names them"
  expect rule_against(partition(1, 2, some([]))) == ""
  expect rule_against(partition(1.01, 1.99, some(["2."]))) == ""
  expect rule_against(partition(1.01, 1.99, some(["1"]))) == rule
  expect rule_against(partition(0.99, 2.01, some([]))) == rule
  expect rule_against(partition(1, 2, none)) == rule
}

// A held parcel's owner 2 is corrected, and then its division is completed.
fn rule_against_completing(id: Label, givers: List<Label>?) -> Text {
  var held = with_parcel_a()
  operation = partition(1, 2, givers)
  held.operations.put("op", operation)
  expect broken_rule(held, :registrar, state => correct(edit state, id)) == ""

  correct(edit held, id)
  broken_rule(held, :registrar, state => {
    _ = state.parcels.update("A", parcel => { parcel.retired_by = "op" })
    for NewParcel { number, area, owners } in operation.results {
      state.parcels.put(number, Parcel { area, owners, created: deed, made_by: "op" })
    }

    state.operations.put("op", Operation { ..operation, status: :completed, closed: deed })
  })
}

test "no corrected id loses land by an operation unless it's named" {
  rule = "no corrected id loses land by an operation unless it's named"
  expect rule_against_completing("3", some([])) == rule
  expect rule_against_completing("3", some(["2"])) == rule
  expect rule_against_completing("2.", some([])) == ""
  expect rule_against_completing("3", none) == ""
}

test "no new transfer or operation takes two unidentified owners for one" {
  rule = "no new transfer or operation takes two unidentified owners for one"
  var before = State {}
  owners: Owners = [owner("-", "1/6"), owner("...", "1/6"), owner("2", "2/3")]
  before.parcels.put("A", Parcel { ..parcel_of(3), owners })
  expect broken_rule(before, :registrar, state => {
    sell(edit state)
    _ = state.parcels.update("A", parcel => { parcel.owners[0].id = "-" })  // He has both sixths.
  }) == rule

  division = partition(1, 2, some(["-"]))
  expect broken_rule(before, :registrar, state => state.operations.put("op", division)) == rule

  before.operations.put("op", division)
  withdrawn = Operation { ..division, status: :withdrawn, closed: deed }
  expect broken_rule(before, :registrar, state => state.operations.put("op", withdrawn)) == ""
}
