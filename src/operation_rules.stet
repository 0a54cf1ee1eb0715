// The store's rules about divisions and mergers, and the land and entries that they hand on.
// Nothing here calls the code that worked those out, so that one bug can't be in both.
import server/saved_state { Tx }
import ./access { Role }
import ./changes
import ./fields { Field, OnMerge, OnSplit }
import ./records { Entry, Operation }
import ./state { State }
import ./values { Value }

pub fn guard(before: State, after: State, edit tx: Tx) {
  guard_record(before, after, edit tx)
  guard_completions(before, after, edit tx)

  kept_land = tx.keeps_rule(
    "the current parcels add up to the land that was registered",
    after.parcels.total_change(before.parcels, parcel => parcel.land_gained()) == 0,
  )
  proved require kept_land
}

fn guard_record(before: State, after: State, edit tx: Tx) {
  is_registrar = tx.role == Role.registrar.rank
  by_registrar = after.operations.all_changes(before.operations, (_, _, _) => is_registrar)
  tx.guard_rule("only a registrar changes operations", by_registrar)

  only_closes = after.operations.all_changes(
    before.operations,
    (_, old_operation, new_operation) => {
      was = old_operation else return true
      new_operation is some(now) and was == Operation { ..now, status: :pending, closed: none }
    },
  )

  tx.guard_rule("an operation is closed once, and never rewritten", only_closes)
}

fn guard_completions(before: State, after: State, edit tx: Tx) {
  var completed = Map<Text, Operation>()
  changes.for_each(before.operations, after.operations, (id, _, new_operation) => {
    if new_operation is some(operation) and operation.status == :completed {
      completed[id] = operation
    }
  })

  is_accounted_for = after.parcels.all_changes(before.parcels, (number, old_parcel, new_parcel) => {
    parcel = new_parcel else return true
    if parcel.retired_by is some(id) { return completed.get(id)?.sources.has(number) == true }
    if old_parcel is not none { return true }  // Its owners have been revised.
    id = parcel.made_by else return true
    completed.get(id)?.results.any(result => result.number == number) == true
  })

  tx.guard_rule("a parcel is only retired or made by the operation that it names", is_accounted_for)
  if completed.is_empty() { return }

  for id, operation in completed { guard_completed(before, after, id, operation, edit tx) }

  leaves_others_alone = after.entries.all_changes(before.entries, (_, _, new_entry) => {
    entry = new_entry else return true
    entry.how != :recorded and entry.ending is none and not before.parcels.has(entry.parcel)
  })

  tx.guard_rule("an operation only hands entries on to its new parcels", leaves_others_alone)
}

fn guard_completed(before: State, after: State, id: Str, operation: Operation, edit tx: Tx) {
  old_numbers = Set.of(operation.sources).keys()
  new_numbers = Set.of(operation.results.map(result => Text(result.number))).keys()
  replaces_parcels = old_numbers.all(
    number => before.is_current(number) and after.parcels.get(number)?.retired_by == id
  )
    and new_numbers.all(
      number => not before.parcels.has(number) and after.parcels.get(number)?.made_by == id
    )
  tx.guard_rule("an operation replaces current parcels with new ones", replaces_parcels)
  if not replaces_parcels { return }

  tx.guard_rule("areas add up", area_of(before, old_numbers) == area_of(after, new_numbers))

  is_as_submitted = operation.results.all(new => {
    after.parcels.read(
      new.number,
      parcel => parcel.area == new.area and parcel.owners == new.owners,
    ) == true
  })

  tx.guard_rule("a new parcel has the area and owners that were submitted", is_as_submitted)

  old_entries = old_numbers.map(number => open_entries(before, number))
  new_entries = new_numbers.map(number => open_entries(after, number))
  keys = Set.of((old_entries + new_entries).flat_map(by_field => by_field.keys()))
  for key in keys {
    had = old_entries.map(by_field => by_field.get(key) else [])
    has = new_entries.map(by_field => by_field.get(key) else [])
    field = after.field(key)
    guard_field(field, had, has, edit tx)
    is_obeyed = match operation.kind {
      :division => obeys_on_split(field.on_split, had[0], has)
      :merger => obeys_on_merge(field.on_merge, had, has[0])
    }

    tx.guard_rule("entries are handed on as their field says", is_obeyed)
  }
}

// `had` and `has` list the field's entries on each of the old parcels, and on each of the new.
fn guard_field(field: Field, had: [[Content]], has: [[Content]], edit tx: Tx) {
  if field.on_merge == :sum {
    tx.guard_rule("divisible amounts add up", total(had) == total(has))
  }

  if field.follows_land {
    burdens = Set.of(had.flat_map(entries => entries))
    reaches_all = has.all(entries => Set.of(entries).has_all(burdens))
    tx.guard_rule("a burden reaches every descendant", reaches_all)

    // Each new parcel has all of them, so any further entry is a stranger or a double.
    adds_none = has.all(entries => entries.size == burdens.size)
    tx.guard_rule("an operation adds no burden", adds_none)
  }

  if field.on_merge == :must_match {
    opinions = Set.of(had.map(entries => entries.map(entry => entry.value)))
    tx.guard_rule("parcels that are joined agree on must-match fields", opinions.size == 1)
  }
}

fn obeys_on_split(on_split: OnSplit, had: [Content], has: [[Content]]) -> Bool {
  match on_split {
    :every_piece => has.all(entries => has_each_once(entries, had))
    :one_piece => has_each_once(has.flat_map(entries => entries), had)
    :drop => has.all(entries => entries.is_empty())
    :by_area | :equal_parts | :stated_parts | :ask => true
  }
}

fn obeys_on_merge(on_merge: OnMerge, had: [[Content]], has: [Content]) -> Bool {
  match on_merge {
    :keep_all => has_each_once(has, had.flat_map(entries => entries))
    :must_match => has.map(entry => entry.value) == had[0].map(entry => entry.value)
    :drop => has.is_empty()
    :sum | :ask => true
  }
}

fn has_each_once(entries: [Content], wanted: [Content]) -> Bool {
  different = Set.of(wanted)
  entries.size == different.size and Set.of(entries) == different
}

fn area_of(state: State, numbers: [Text]) -> Int {
  numbers.sum(number => {
    state.parcels.read(number, parcel => parcel.area.units) else panic("these were just found")
  })
}

// What the rules compare of an entry. An operation's whole rows might not fit in a request's
// memory.
data Content { original: Text, value: Value }

fn open_entries(state: State, number: Str) -> Map<Text, List<Content>> {
  var by_field = Map<Text, List<Content>>()
  for row in state.entries.all_with_key(it => it.open, number) {
    Entry { field, original, value, .. } = row.value()
    by_field.get_or_insert(field, []).push(Content { original, value })
  }

  by_field
}

fn total(parcels: [[Content]]) -> i128 {
  parcels.sum(entries => entries.sum(entry => i128(entry.value.units())))
}
