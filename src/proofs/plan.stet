// How the proofs of a merger relate the lists that it works on to the rows that they came from.
part of plan

// `parcels` has a list for each of `numbers`, of open entries that it really has in the field
// `key`.
spec fn are_entries(state: State, numbers: [Text], key: Str, parcels: [List<Held>]) -> Bool {
  parcels.size == numbers.size
    and parcels.any(parcel => parcel.size > 0)
    and every i in 0..numbers.size {
      every held in parcels[i] {
        state.entries.row(held.id) is some(entry)
          and is_open_on(entry, numbers[i])
          and entry.field == key
          and entry.original == held.original
          and entry.value == held.value
      }
    }
}

spec fn lists_only_entries(state: State, numbers: [Text], by_field: ByField) -> Bool {
  every key, parcels in by_field { are_entries(state, numbers, key, parcels) }
}

spec fn is_listed(state: State, by_field: ByField, i: Int, id: Text) -> Bool {
  state.entries.row(id) is some(entry)
    and by_field.get(entry.field) is some(parcels)
    and 0 <= i < parcels.size
    and parcels[i].any(held => held.id == id)
}

// None of these parcels' open entries is left out.
spec fn lists_entries_of(state: State, numbers: [Text], by_field: ByField) -> Bool {
  every i in 0..numbers.size {
    every id: Text {
      if state.entries.row(id) is some(entry) and is_open_on(entry, numbers[i]) {
        is_listed(state, by_field, i, id)
      }
    }
  }
}

spec fn amount_held(parcels: [List<Held>]) -> Int {
  parcels.sum(parcel => parcel.sum(held => units_in(held.value)))
}

spec fn amount_listed(by_field: ByField, key: Str) -> Int {
  if by_field.get(key) is some(parcels) { amount_held(parcels) } else { 0 }
}

// One field is dealt with: its burdens are handed on, or the parcels agree on it if they have to.
spec fn is_settled(
  state: State,
  operation: Operation,
  key: Str,
  parcels: [List<Held>],
  drafts: [Draft],
) -> Bool {
  every parcel in parcels {
    every held in parcel {
      state.entries.row(held.id) is some(entry)
        and is_handed_on(state, entry, operation.results, drafts)
        and if must_match(state, key) {
          every number in operation.sources { has_value(state, number, key, entry.value) }
        }
    }
  }
}
