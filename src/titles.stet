// A parcel's title: the transfers that change its owners, and the items that show them.
import json { Json }
import ./conveying
import ./land { Giver, Givers, Owner, Owners }
import ./records { Act, Parcel, Transfer }
import ./state { State }

// A parcel's making is its step 0, and its transfers follow from 1.
pub data Step { parcel: Text, at: Int }

pub fn transfer(edit state: State, number: Str, from: Givers, to: Owners, act: Act) -> Step {
  state.check_not_held(number)
  parcel = state.current_parcel(number)
  owners = conveying.owners_after(parcel.owners, from, to)
  at = parcel.transfer_count + 1
  state.transfers.insert((number, at), Transfer { from, to, act, owners_before: parcel.owners })
  state.parcels.put(number, Parcel { ..parcel, owners, transfer_count: at })
  Step { parcel: number, at }
}

// The owners that a step left are those that the next transfer found, or else the parcel's own.
fn owners_after(state: State, step: Step) -> Owners {
  state.transfers.read((step.parcel, step.at + 1), next => next.owners_before)
    else state.parcels.read(step.parcel, parcel => parcel.owners)
    else panic("parcels are never removed")
}

type ItemKind = transfer

pub data Item is Json {
  kind: ItemKind,
  parcel: Text,
  act: Act,
  owners: List<Owner>,
  from: List<Giver>,
  to: List<Owner>,
}

pub fn view(state: State, step: Step) -> Item {
  Transfer { from, to, act, .. } =
    state.transfers.get((step.parcel, step.at)) else panic("transfers are never removed")
  Item { kind: :transfer, parcel: step.parcel, act, owners: owners_after(state, step), from, to }
}
