// Carrying out a division.
import error
import server/saved_state { Tx }
import ./plan
import ./records { Entry, Operation, Parcel }
import ./state { State }

// Returns the operation's id.
pub fn submit(edit state: State, edit tx: Tx, operation: Operation) -> Text {
  check_parcels(state, operation)
  id = tx.new_id()
  complete(edit state, edit tx, id, operation)
  id
}

fn check_parcels(state: State, operation: Operation) {
  numbers = operation.sources + operation.results.map(parcel => parcel.number)
  if Set.of(numbers).size != numbers.size {
    fail error.bad_request("a parcel's number is given twice", code: "repeated_parcel")
  }

  before = operation.sources.sum(number => state.current_parcel(number).area)
  after = operation.results.sum(parcel => parcel.area)
  if before != after {
    fail error.conflict(
      "the area is {before} m² before, but {after} m² after",
      code: "areas_dont_add_up",
    )
  }

  for parcel in operation.results { state.check_number_is_free(parcel.number) }
}

fn complete(edit state: State, edit tx: Tx, id: Str, operation: Operation) {
  act = operation.submitted
  for draft in plan.drafts(state, operation) {
    plan.Draft { parcel, field, value, how, original, from } = draft
    entry_id = tx.new_id()
    state.entries.insert(entry_id, Entry {
      parcel,
      field,
      value,
      how,
      act,
      original: original else entry_id,
      from,
    })
  }

  for number in operation.sources {
    state.parcels.put(number, Parcel { ..state.current_parcel(number), retired_by: id })
  }

  for new in operation.results {
    state.parcels.insert(new.number, Parcel {
      area: new.area,
      owners: new.owners,
      created: act,
      made_by: id,
    })
  }

  state.operations.put(id, operation)
}
