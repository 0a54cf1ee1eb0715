// The words in which claims state the spec's promises. None of this runs. It speaks of a table's
// rows and not of its indexes, so an entry that the code failed to look up still counts.
import ./land { NewParcel }
import ./owners { Owner, Owners }
import ./plan { Draft }
import ./records { Correction, Entry, Operation, Parcel }
import ./state { State }
import ./values { Value, units_in }

pub spec fn is_divisible(state: State, key: Str) -> Bool {
  state.fields.row(key) is some(field) and field.is_divisible()
}

pub spec fn is_burden(state: State, key: Str) -> Bool {
  state.fields.row(key) is some(field) and field.follows_land
}

pub spec fn must_match(state: State, key: Str) -> Bool {
  state.fields.row(key) is some(field) and field.on_merge == :must_match
}

pub spec fn is_open_on(entry: Entry, number: Str) -> Bool {
  entry.ending is none and entry.parcel == number
}

pub spec fn is_read_by(entry: Entry, operation: Operation) -> Bool {
  entry.ending is none and operation.sources.has(entry.parcel)
}

pub spec fn is_written_by(entry: Entry, operation: Operation) -> Bool {
  entry.ending is none and operation.results.any(new => new.number == entry.parcel)
}

// How much an entry adds to the amount in the field `key`.
pub spec fn units_of(entry: Entry?, key: Str) -> Int {
  if entry is some(found) and found.field == key { units_in(found.value) } else { 0 }
}

// A parcel's amount in the field `key`.
pub spec fn amount_on(state: State, number: Str, key: Str) -> Int {
  amount_among(state.entries.entries(), number, key)
}

spec fn amount_among(rows: [(Text, Entry)], number: Str, key: Str) -> Int {
  rows.sum(row => if is_open_on(row.1, number) { units_of(row.1, key) } else { 0 })
}

pub spec fn has_value(state: State, number: Str, key: Str, value: Value) -> Bool {
  any id: Text {
    state.entries.row(id) is some(entry)
      and is_open_on(entry, number)
      and entry.field == key
      and entry.value == value
  }
}

// In a must-match field, a value that's on one of the old parcels is on them all.
pub spec fn parcels_agree(state: State, operation: Operation) -> Bool {
  every id: Text {
    if state.entries.row(id) is some(entry)
        and is_read_by(entry, operation)
        and must_match(state, entry.field) {
      every number in operation.sources { has_value(state, number, entry.field, entry.value) }
    }
  }
}

// ## What any change may do to the rows that were there

// A current parcel can be revised or retired, and no parcel is otherwise changed or removed.
pub spec fn parcels_are_kept(before: State, after: State) -> Bool {
  every number: Text {
    if before.parcels.row(number) is some(was) {
      after.parcels.row(number) is some(now)
        and (now == was
          or was == Parcel { ..now, retired_by: none }
          or is_revised(after, number, was, now))
    }
  }
}

// Only its owners have changed, and its next revision has the ones that it had.
spec fn is_revised(after: State, number: Text, was: Parcel, now: Parcel) -> Bool {
  was.retired_by is none
    and was == Parcel { ..now, owners: was.owners, revision_count: was.revision_count }
    and now.revision_count == was.revision_count + 1
    and after.revisions.row((number, now.revision_count))?.owners_before == was.owners
}

// No revision is changed or removed, and each step of a chain of title keeps its owners.
pub spec fn titles_are_kept(before: State, after: State) -> Bool {
  every key: (Text, Int) {
    if before.revisions.row(key) is some(was) { after.revisions.row(key) == was }
  }
    and every number: Text {
      every at: Int {
        if before.parcels.row(number) is some(was) and 0 <= at <= was.revision_count {
          owners_at(after, number, at) == owners_at(before, number, at)
        }
      }
    }
}

// A parcel's owners once they had been revised `at` times.
pub spec fn owners_at(state: State, number: Text, at: Int) -> Owners? {
  parcel = state.parcels.row(number) else return none
  if at == parcel.revision_count { return parcel.owners }
  state.revisions.row((number, at + 1))?.owners_before
}

// A new correction is its parcel's last step, and is all that has happened to the parcel's owners.
pub spec fn corrections_are_narrow(before: State, after: State) -> Bool {
  every key: (Text, Int) {
    if before.revisions.row(key) is none
        and after.revisions.row(key) is some(revision)
        and revision.cause is :correction(correction) {
      before.parcels.row(key.0) is some(was)
        and after.parcels.row(key.0) is some(now)
        and now.revision_count == key.1
        and any at in 0..was.owners.size { is_corrected(was.owners, now.owners, at, correction) }
    }
  }
}

// Every share is as it was, and so is every listing but the one at `at`.
pub spec fn is_corrected(before: [Owner], after: [Owner], at: Int, correction: Correction) -> Bool {
  0 <= at < before.size
    and after.size == before.size
    and (before[at].id, before[at].name) == (correction.was.id, correction.was.name)
    and (after[at].id, after[at].name) == (correction.now.id, correction.now.name)
    and every i in 0..before.size {
      after[i].share == before[i].share and (i == at or after[i] == before[i])
    }
}

// An entry can end, but only once, and is never otherwise changed or removed. A burden only ends by
// a release.
pub spec fn entries_are_kept(before: State, after: State) -> Bool {
  every id: Text {
    if before.entries.row(id) is some(was) {
      after.entries.row(id) is some(now) and (now == was or has_ended(before, was, now))
    }
  }
}

spec fn has_ended(before: State, was: Entry, now: Entry) -> Bool {
  was == Entry { ..now, ending: none }
    and if is_burden(before, was.field) { now.ending?.reason == :released }
}

// A new entry is on a current parcel. It's an origin, or else that parcel has just been made, and
// then `is_fair` says where it comes from.
pub spec fn new_entries_are_traced(before: State, after: State) -> Bool {
  every id: Text {
    if before.entries.row(id) is none and after.entries.row(id) is some(entry) {
      after.is_current(entry.parcel)
        and (is_origin(id, entry) or changed_by(before, after, entry.parcel) is not none)
    }
  }
}

spec fn is_origin(id: Str, entry: Entry) -> Bool {
  entry.how == :recorded and entry.from.is_empty() and entry.original == id
}

// A field that has entries goes on being a burden, a divisible amount or a must-match field.
pub spec fn behaviors_are_kept(before: State, after: State) -> Bool {
  every id: Text {
    if before.entries.row(id) is some(entry) and before.fields.row(entry.field) is some(was) {
      after.fields.row(entry.field) is some(now)
        and now.on_split == was.on_split
        and now.on_merge == was.on_merge
        and now.follows_land == was.follows_land
        and if was.kind is :amount(_) { now.kind == was.kind }
    }
  }
}

// ## What a completed operation has done to the rows

// A parcel is only retired, or made from others, by an operation that keeps every promise.
pub spec fn land_only_changes_fairly(before: State, after: State) -> Bool {
  every number: Text {
    if changed_by(before, after, number) is some(id) {
      after.operations.row(id) is some(operation)
        and is_party(number, operation)
        and is_fair(before, after, operation)
    }
  }
}

// The id of the operation that this parcel says has just retired it, or made it.
pub spec fn changed_by(before: State, after: State, number: Text) -> Text? {
  now = after.parcels.row(number) else return none
  was = before.parcels.row(number) else return now.made_by
  if was.retired_by is none { now.retired_by } else { none }
}

pub spec fn is_party(number: Str, operation: Operation) -> Bool {
  operation.sources.has(number) or operation.results.any(new => new.number == number)
}

pub spec fn is_fair(before: State, after: State, operation: Operation) -> Bool {
  parcels_are_replaced(before, after, operation)
    and areas_add_up(before, operation)
    and amounts_add_up(before, after, operation)
    and burdens_follow(before, after, operation)
    and entries_are_traced(before, after, operation)
    and parcels_agree(before, operation)
}

// The old parcels were current, and none is counted twice. The new ones are as they were submitted.
pub spec fn parcels_are_replaced(before: State, after: State, operation: Operation) -> Bool {
  operation.sources.all_distinct(number => number)
    and every number in operation.sources {
      before.is_current(number) and not after.is_current(number)
    }
    and every new in operation.results {
      before.parcels.row(new.number) is none
        and after.parcels.row(new.number) is some(parcel)
        and parcel.made_by is not none
        and parcel.retired_by is none
        and parcel.area == new.area
        and parcel.owners == new.owners
    }
}

// `parcels_are_replaced` says that the new parcels have the areas that were submitted.
pub spec fn areas_add_up(before: State, operation: Operation) -> Bool {
  operation.results.sum(new => new.area).units == area_of(before, operation.sources)
}

// In hundredths of a square meter.
pub spec fn area_of(state: State, numbers: [Text]) -> Int {
  numbers.sum(number => if state.parcels.row(number) is some(parcel) {
    parcel.area.units
  } else {
    0
  })
}

// The new parcels have gained just as much of each divisible amount as the old ones had.
pub spec fn amounts_add_up(before: State, after: State, operation: Operation) -> Bool {
  every key: Text {
    if is_divisible(before, key) {
      amount_on_results(after, operation, key) - amount_on_results(before, operation, key)
        == operation.sources.sum(number => amount_on(before, number, key))
    }
  }
}

pub spec fn amount_on_results(state: State, operation: Operation, key: Str) -> Int {
  state.entries.entries()
    .sum(row => if is_written_by(row.1, operation) { units_of(row.1, key) } else { 0 })
}

// Every burden on an old parcel is on every new one.
pub spec fn burdens_follow(before: State, after: State, operation: Operation) -> Bool {
  every id: Text {
    if before.entries.row(id) is some(entry)
        and is_read_by(entry, operation)
        and is_burden(before, entry.field) {
      every new in operation.results {
        any new_id: Text {
          after.entries.row(new_id) is some(heir)
            and is_open_on(heir, new.number)
            and is_same(heir, entry)
        }
      }
    }
  }
}

spec fn is_same(one: Entry, other: Entry) -> Bool {
  one.field == other.field and one.value == other.value and one.original == other.original
}

// No entry is changed. Each new one is on a new parcel, and comes from its own field on the old
// ones. If it's a burden, it's one that they had.
pub spec fn entries_are_traced(before: State, after: State, operation: Operation) -> Bool {
  every id: Text {
    if before.entries.row(id) is some(was) {
      after.entries.row(id) == was
    } else if after.entries.row(id) is some(entry) {
      is_written_by(entry, operation) and entry.from.size > 0 and every source_id in entry.from {
        before.entries.row(source_id) is some(source)
          and is_read_by(source, operation)
          and source.field == entry.field
          and if is_burden(before, entry.field) { is_same(entry, source) }
      }
    } else {
      true
    }
  }
}

// ## The entries that an operation is about to write

// Each divisible amount is as large in the drafts as it is on the old parcels.
pub spec fn keeps_amounts(state: State, operation: Operation, drafts: [Draft]) -> Bool {
  every key: Text {
    if is_divisible(state, key) {
      amount_in(drafts, key) == operation.sources.sum(number => amount_on(state, number, key))
    }
  }
}

pub spec fn amount_in(drafts: [Draft], key: Str) -> Int {
  drafts.sum(draft => if draft.field == key { units_in(draft.value) } else { 0 })
}

// Each burden on an old parcel has a draft on every new one.
pub spec fn keeps_burdens(state: State, operation: Operation, drafts: [Draft]) -> Bool {
  every id: Text {
    if state.entries.row(id) is some(entry) and is_read_by(entry, operation) {
      is_handed_on(state, entry, operation.results, drafts)
    }
  }
}

pub spec fn is_handed_on(
  state: State,
  entry: Entry,
  results: [NewParcel],
  drafts: [Draft],
) -> Bool {
  if is_burden(state, entry.field) {
    every new in results {
      any draft in drafts { draft.parcel == new.number and is_copy(draft, entry) }
    }
  }
}

pub spec fn is_copy(draft: Draft, entry: Entry) -> Bool {
  draft.field == entry.field and draft.value == entry.value and draft.original == entry.original
}

// Each draft is for a new parcel, and comes from entries in its own field on the old ones. If it's
// a burden, it's a copy of those.
pub spec fn invents_nothing(state: State, operation: Operation, drafts: [Draft]) -> Bool {
  every draft in drafts {
    operation.results.any(new => new.number == draft.parcel)
      and draft.from.size > 0
      and every id in draft.from {
        state.entries.row(id) is some(source)
          and is_read_by(source, operation)
          and source.field == draft.field
          and if is_burden(state, draft.field) { is_copy(draft, source) }
      }
  }
}

// The entries table has gained a row for each draft, and is otherwise as it was.
pub spec fn are_saved(before: State, after: State, operation: Operation, drafts: [Draft]) -> Bool {
  every draft in drafts {
    any id: Text {
      after.entries.row(id) is some(entry) and is_saved_as(draft, entry)
    }
  }
    and every id: Text {
      if before.entries.row(id) is some(was) {
        after.entries.row(id) == was
      } else if after.entries.row(id) is some(entry) {
        any draft in drafts { is_saved_as(draft, entry) }
      } else {
        true
      }
    }
    and every key: Text {
      amount_on_results(after, operation, key)
        == amount_on_results(before, operation, key) + amount_in(drafts, key)
    }
}

spec fn is_saved_as(draft: Draft, entry: Entry) -> Bool {
  is_open_on(entry, draft.parcel)
    and entry.field == draft.field
    and entry.value == draft.value
    and entry.from == draft.from
    and if draft.original is some(original) { entry.original == original }
}

// ## Lemmas

// Looking up each of a parcel's open entries once, in any order, finds the whole of its amount.
pub proof fn ids_find_amount(state: State, number: Str, key: Str, ids: [Text]) {
  require ids.all_distinct(id => id)
  require every id: Text {
    ids.has(id) == (state.entries.row(id) is some(entry) and is_open_on(entry, number))
  }

  claim ids.sum(id => units_of(state.entries.row(id), key)) == amount_on(state, number, key)

  ids_find_amount_among(state, state.entries.entries(), number, key, ids)
}

proof fn ids_find_amount_among(
  state: State,
  rows: [(Text, Entry)],
  number: Str,
  key: Str,
  ids: [Text],
) {
  require ids.all_distinct(id => id), rows.all_distinct(row => row.0)
  require every row in rows { identical(state.entries.row(row.0), some(row.1)) }
  require every row in rows { ids.has(row.0) == is_open_on(row.1, number) }
  require every id in ids {
    any row in rows { row.0 == id }
  }

  claim ids.sum(id => units_of(state.entries.row(id), key)) == amount_among(rows, number, key)
  decreases rows.size

  last = rows.last() else return
  rest = rows[..rows.size - 1]
  if ids.find(last.0) is some(at) {
    ids_find_amount_among(state, rest, number, key, ids.without(at))
  } else {
    ids_find_amount_among(state, rest, number, key, ids)
  }
}
