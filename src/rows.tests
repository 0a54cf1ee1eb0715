// Helpers for the tests that break the store's rules on purpose.
import server/saved_state
import ./access { Role }
import ./fields { Field, Label }
import ./land { Area, NewParcel, ParcelNumber }
import ./owners { Giver, Owner, Owners }
import ./records { Act, Entry, Operation, OperationKind, Parcel, Revision, Transfer }
import ./shares { Share }
import ./state { State }

// Returns the name of the rule that refuses this edit, or "" if none does.
pub fn broken_rule(before: State, role: Role, make_edit: fn(edit State)) -> Text {
  var after = copy before, tx = saved_state.fake_tx("someone", Moment.epoch(), role.rank)
  make_edit(edit after)
  saved_state.run_rules(before, after, edit tx)
  if tx.broken_rule is some(broken) { "{broken.text()}" } else { "" }
}

pub const mortgage = Field {
  label: "Mortgage",
  kind: :text,
  on_split: :every_piece,
  on_merge: :keep_all,
  follows_land: true,
}

pub const deed = Act { by: "rosa", at: Moment.epoch(), document: "Deed" }

pub fn owner(id: Label, share: Str) -> Owner {
  Owner { id, name: "Ana", share: Share.read(share) else panic("that's a share") }
}

pub fn giver(id: Label, share: Str) -> Giver { Giver { id, share: owner(id, share).share } }

pub fn parcel_of(area: Area) -> Parcel { Parcel { area, owners: [owner("1", "1")], created: deed } }

pub const loan = Entry {
  parcel: "A",
  field: "mortgage",
  value: :text("Agrobanco"),
  how: :recorded,
  act: deed,
  original: "loan",
}

// Parcel A has a mortgage, whose id is "loan".
pub fn mortgaged() -> State {
  var state = State {}
  state.fields.put("mortgage", mortgage)
  state.parcels.put("A", parcel_of(10))
  state.entries.put("loan", loan)
  state
}

// Completes an operation whose id is "op", but writes none of its entries.
pub fn replace_parcels(edit state: State, sources: [Text], made: [(ParcelNumber, Area)]) {
  for number in sources {
    _ = state.parcels.update(number, parcel => { parcel.retired_by = "op" })
  }

  for (number, area) in made {
    state.parcels.put(number, Parcel { ..parcel_of(area), made_by: "op" })
  }

  results = made.map(((number, area)) => NewParcel { number, area, owners: parcel_of(area).owners })
  kind: OperationKind = if sources.size == 1 { :division } else { :merger }
  state.operations.put("op", Operation {
    kind,
    sources,
    results,
    submitted: deed,
    status: :completed,
    givers: some([]),
  })
}

// Owner 1 has a third of parcel A, and owner 2 the rest.
pub fn with_parcel_a() -> State {
  var state = State {}
  state.parcels.put("A", Parcel { ..parcel_of(3), owners: [owner("1", "1/3"), owner("2", "2/3")] })
  state
}

// Owner 2 gives a third to owner 3.
pub fn sell(edit state: State) {
  parcel = state.parcels.get("A") else panic("A is registered")
  (from, to) = (giver("2.", "1/3"), owner("3", "1/3"))
  state.revisions.put(("A", 1), Revision {
    cause: :transfer(Transfer { from: [from], to: [to] }),
    act: deed,
    owners_before: parcel.owners,
  })

  owners: Owners = [owner("1", "1/3"), owner("2", "1/3"), to]
  state.parcels.put("A", Parcel { ..parcel, owners, revision_count: 1 })
}

pub fn rule_against_sale(spoil: fn(edit State)) -> Text {
  broken_rule(with_parcel_a(), :registrar, state => {
    sell(edit state)
    spoil(edit state)
  })
}
