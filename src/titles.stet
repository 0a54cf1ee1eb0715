// A parcel's title: the transfers and corrections that revise its owners, and the chain that leads
// back from it to the land's registration.
import error
import json { Json }
import ./conveying
import ./correcting
import ./fields { Label }
import ./owners { Giver, Givers, Identity, Owner, Owners }
import ./promises
import ./records { Act, Cause, Correction, Parcel, Revision, Transfer }
import ./state { State }

// A parcel's making is its step 0, and its revisions follow from 1.
pub data Step { parcel: Text, at: Int }

pub fn transfer(edit state: State, number: Str, from: Givers, to: Owners, act: Act) -> Step {
  state.check_not_held(number)
  parcel = state.current_parcel(number)
  state.check_owners_identified(number)
  owners = conveying.owners_after(parcel.owners, from, to)
  revise(edit state, number, owners, :transfer(Transfer { from, to }), act)
}

pub fn correct(
  edit state: State,
  number: Str,
  wanted: correcting.CorrectionRequest,
  act: Act,
) -> Step {
  (owners, correction) = correcting.correct(state.current_parcel(number).owners, wanted)
  revise(edit state, number, owners, :correction(correction), act)
}

fn revise(edit state: State, number: Str, owners: Owners, cause: Cause, act: Act) -> Step {
  parcel = state.current_parcel(number)
  at = parcel.revision_count + 1
  state.revisions.insert((number, at), Revision { cause, act, owners_before: parcel.owners })
  state.parcels.put(number, Parcel { ..parcel, owners, revision_count: at })
  Step { parcel: number, at }
}

// The last step left the parcel's own owners, and any other left those that the next one found.
pub fn owners_after(state: State, step: Step) -> Owners {
  owners = if step.at == state.revision_count(step.parcel) {
    state.parcels.read(step.parcel, parcel => parcel.owners)
  } else {
    state.revisions.read((step.parcel, step.at + 1), next => next.owners_before)
  }

  owners else panic("no step is ever removed")
}

// Returns the steps of a parcel and of all its ancestors, each before those that it rests on.
pub fn chain(state: State, number: Str) -> List<Step> {
  if not state.parcels.has(number) { fail error.not_found() }

  // An operation's old parcels were all made before it was submitted, which is when it got its id.
  // Ids keep that order even if the clock is set back. Registered parcels have none, and go last.
  newest_first =
    lineage(state, number).sorted_by(parcel => (state.made_by(parcel) else "", parcel)).reversed()
  newest_first.flat_map(parcel => {
    count = state.revision_count(parcel)
    List.filled_by(count + 1, i => Step { parcel, at: count - i })
  })
}

// Land that's divided and rejoined reaches one operation by many paths, so each is visited only
// once. No two operations retire the same parcel.
fn lineage(state: State, number: Str) -> List<Text> {
  var found = List<Text>(), seen = Set<Text>(), waiting: List<Text> = [number]
  while waiting.pop() is some(next) {
    if state.made_by(next) is some(id) and not seen.has(id) {
      seen.add(id)
      waiting.append(
        state.operations.read(id, operation => operation.sources)
          else panic("operations are never removed")
      )
    }

    found.push(next)
  }

  found
}

type ItemKind = registration | division | merger | transfer | correction

// A field that's none is left out. `givers` is null for an operation from before there were any.
pub data Item is Json {
  kind: ItemKind,
  parcel: Text,
  act: Act,
  owners: List<Owner>,
  operation: Text? = none,
  givers: List<Label>?? = none,
  from: List<Giver>? = none,
  to: List<Owner>? = none,
  was: Identity? = none,
  now: Identity? = none,
}

pub fn view(state: State, step: Step) -> Item {
  claim result.owners == promises.owners_at(state, step.parcel, step.at)

  (parcel, owners) = (step.parcel, owners_after(state, step))
  if step.at > 0 {
    Revision { cause, act, .. } =
      state.revisions.get((parcel, step.at)) else panic("revisions are never removed")
    return match cause {
      :transfer(Transfer { from, to }) => Item { kind: :transfer, parcel, act, owners, from, to }
      :correction(Correction { was, now }) => Item {
        kind: :correction,
        parcel,
        act,
        owners,
        was,
        now,
      }
    }
  }

  act = state.parcels.read(parcel, row => row.created) else panic("parcels are never removed")
  id = state.made_by(parcel) else return Item { kind: :registration, parcel, act, owners }
  state.operations.read(id, operation => {
    kind: ItemKind = match operation.kind {
      :division => :division
      :merger => :merger
    }

    Item { kind, parcel, act, owners, operation: id, givers: some(operation.givers) }
  }) else panic("operations are never removed")
}
