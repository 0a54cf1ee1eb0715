// The life of a division or a merger. It's completed at once if there's nothing to ask, and
// otherwise is pending until it's answered or withdrawn.
//
// A pending operation saves no plan. Entries may be written while it waits, as a court's embargo
// has to be, so the plan is made in the change that completes it.
import error
import server/saved_state { Tx }
import ./blocking
import ./givers
import ./land { NewParcel, SquareMeters }
import ./plan { Draft }
import ./promises
import ./questions { Answers }
import ./records { Act, Entry, Operation, Parcel }
import ./state { State }

// Returns the operation's id.
pub fn submit(edit state: State, edit tx: Tx, operation: Operation) -> Text {
  claim if succeeds { promises.land_only_changes_fairly(old state, state) }

  check_parcels(state, operation)
  asked = plan.questions_to_ask(state, operation)
  for number in operation.sources { state.check_owners_identified(number) }
  givers.check(state, operation)
  id = tx.new_id()
  if asked.is_empty() {
    complete(edit state, edit tx, id, operation, Map())
  } else {
    revision_counts = operation.sources.map(number => state.revision_count(number))
    state.operations.insert(id, Operation { ..operation, revision_counts })
  }

  id
}

pub fn answer(edit state: State, edit tx: Tx, id: Str, answers: Answers) {
  operation = pending(state, id)
  blocking.check_corrections(state, operation)
  complete(edit state, edit tx, id, operation, answers)
}

pub fn withdraw(edit state: State, tx: Tx, id: Str) {
  operation = pending(state, id)
  closed = Act.closing(tx, operation)
  state.operations.put(id, Operation { ..operation, status: :withdrawn, closed })
}

fn pending(state: State, id: Str) -> Operation {
  operation = error.found(state.operations.get(id))
  if operation.status != :pending {
    fail error.conflict("this operation is already {operation.status}", code: "not_pending")
  }

  operation
}

fn check_parcels(state: State, operation: Operation) {
  numbers = operation.sources + operation.results.map(parcel => parcel.number)
  if Set.of(numbers).size != numbers.size {
    fail error.bad_request("a parcel's number is given twice", code: "repeated_parcel")
  }

  for number in operation.sources { state.check_not_held(number) }

  check_areas(operation.sources.sum(number => state.current_parcel(number).area), operation.results)
  for parcel in operation.results { state.check_number_is_free(parcel.number) }
}

fn check_areas(before: SquareMeters, results: [NewParcel]) {
  after = results.sum(parcel => parcel.area)
  if before != after {
    fail error.conflict(
      "the area is {before} m² before, but {after} m² after",
      code: "areas_dont_add_up",
    )
  }
}

fn complete(edit state: State, edit tx: Tx, id: Str, operation: Operation, answers: Answers) {
  claim if succeeds { promises.is_fair(old state, state, operation) }
  claim if succeeds { promises.parcels_are_kept(old state, state) }
  claim if succeeds { promises.land_only_changes_fairly(old state, state) }

  act = Act.closing(tx, operation)
  write_entries(edit state, edit tx, operation, plan.drafts(state, operation, answers), act)
  replace_parcels(edit state, id, operation, act)
  state.operations.put(id, Operation { ..operation, status: :completed, closed: act })
}

fn write_entries(edit state: State, edit tx: Tx, operation: Operation, drafts: [Draft], act: Act) {
  proved require every draft in drafts { operation.results.any(new => new.number == draft.parcel) }
  claim promises.are_saved(old state, state, operation, drafts)

  for at, draft in drafts {
    invariant promises.are_saved(old state, state, operation, drafts[..at])

    Draft { parcel, field, value, how, original, from } = draft
    entry_id = tx.new_id()
    state.entries.insert(entry_id, Entry {
      parcel,
      field,
      value,
      how,
      act,
      original: original else entry_id,
      from,
    })
  }
}

fn replace_parcels(edit state: State, id: Str, operation: Operation, act: Act) {
  // The new parcels have just as much land as was retired.
  claim if succeeds {
    state.parcels.sum_change(old state.parcels, parcel => parcel.land_gained()) == 0
  }

  claim if succeeds { promises.parcels_are_replaced(old state, state, operation) }
  claim if succeeds { promises.areas_add_up(old state, operation) }
  claim if succeeds { promises.parcels_are_kept(old state, state) }
  claim if succeeds {
    every number: Text {
      if promises.changed_by(old state, state, number) is some(named) {
        named == id and promises.is_party(number, operation)
      }
    }
  }

  var retired_area: SquareMeters = 0
  for at, number in operation.sources {
    invariant operation.sources[..at].all_distinct(done => done)
    invariant every other: Text {
      if operation.sources[..at].has(other) {
        (old state).is_current(other) and state.parcels.row(other)?.retired_by == id
      } else {
        state.parcels.row(other) == (old state).parcels.row(other)
      }
    }

    invariant state.parcels.sum_change(old state.parcels, parcel => parcel.land_gained())
      == -retired_area.units
    invariant retired_area.units == promises.area_of(old state, operation.sources[..at])

    parcel = state.current_parcel(number)
    state.parcels.put(number, Parcel { ..parcel, retired_by: id })
    retired_area += parcel.area
  }

  // This passed when the operation was submitted, but a proof can't know that of a saved row.
  check_areas(retired_area, operation.results)
  spec retired = state.parcels
  for at, new in operation.results {
    invariant every other: Text {
      state.parcels.row(other) == retired.row(other)
        or (operation.results[..at].any(made => made.number == other)
          and state.parcels.row(other)?.made_by == id)
    }

    // The prover can find this one, but it's the reason that the new parcels are as submitted.
    invariant every made in operation.results[..at] {
      retired.row(made.number) is none
        and state.parcels.row(made.number)
          == Parcel { area: made.area, owners: made.owners, created: act, made_by: id }
    }

    invariant state.parcels.sum_change(old state.parcels, parcel => parcel.land_gained())
      == (operation.results[..at].sum(parcel => parcel.area) - retired_area).units

    state.parcels.insert(new.number, Parcel {
      area: new.area,
      owners: new.owners,
      created: act,
      made_by: id,
    })
  }
}
