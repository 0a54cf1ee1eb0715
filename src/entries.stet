// Writing and ending a parcel's entries by hand.
import error
import json { Json }
import server/saved_state { Tx }
import ./promises
import ./records { Act, Ending, Entry, How, Reason }
import ./state { State }
import ./values

pub const max_per_parcel = 1_000

pub fn too_many() -> error.Error {
  error.conflict(
    "a parcel can have at most {max_per_parcel} entries in force",
    code: "too_many_entries",
  )
}

// Returns the new entry's id. It replaces the parcel's last one, unless the field holds many.
pub fn record(edit state: State, edit tx: Tx, number: Str, key: Str, text: Str, act: Act) -> Text {
  claim promises.entries_are_kept(old state, state)
  claim promises.new_entries_are_traced(old state, state)

  _ = state.current_parcel(number)
  field = state.fields.get(key) else fail error.with_field(
    error.bad_request("there's no such field", code: "unknown_field"),
    "field",
  )
  value = values.parse(field.kind, text) else fail error.with_field(
    error.bad_request(values.expected(field.kind), code: "bad_value"),
    "value",
  )

  if not field.holds_many() {
    replaced = state.entries.all_with_key(it => it.open_in_field, (number, key)).keys()
    for at, id in replaced {
      invariant promises.entries_are_kept(old state, state)
      invariant promises.new_entries_are_traced(old state, state)
      invariant every other in replaced[at..] {
        state.entries.row(other) == (old state).entries.row(other)
      }

      end(edit state, id, :replaced, act)
    }
  }

  if state.count_open_entries(number) >= max_per_parcel { fail too_many() }
  id = tx.new_id()
  state.entries.insert(id, Entry {
    parcel: number,
    field: key,
    value,
    how: :recorded,
    act,
    original: id,
  })

  id
}

// Ends an entry that isn't a burden, as when a well is filled in.
pub fn cancel(edit state: State, id: Str, act: Act) {
  entry = error.found(state.entries.get(id))
  if state.field(entry.field).follows_land {
    fail error.conflict("a burden can only be ended by a release", code: "needs_release")
  }

  if not state.is_in_force(entry) { fail not_in_force() }
  end(edit state, id, :canceled, act)
}

pub type Scope = this_parcel | everywhere

// Returns the numbers of the parcels that the burden has been lifted from. To release it
// everywhere, `id` may be that of any copy, even one that's no longer in force.
pub fn release(edit state: State, id: Str, scope: Scope, act: Act) -> List<Text> {
  // It ends just the copies that were asked for, and every other entry stays as it was.
  claim if succeeds {
    every other: Text {
      if is_to_release(old state, id, scope, other) {
        is_released(old state, state, other, act)
      } else {
        state.entries.row(other) == (old state).entries.row(other)
      }
    }
  }

  // A burden that's in force can always be released.
  claim if (old state).has_in_force(id)
      and (old state).entries.row(id) is some(named)
      and (old state).fields.row(named.field)?.follows_land == true {
    succeeds
  }

  entry = error.found(state.entries.get(id))
  if not state.field(entry.field).follows_land {
    fail error.conflict("only a burden that follows the land is released", code: "not_a_burden")
  }

  copy_ids: List<Text> = match scope {
    :this_parcel => [id]
    :everywhere => state.entries.all_with_key(it => it.open_copies, entry.original).keys()
  }

  var freed = List<Text>()
  for at, copy_id in copy_ids {
    invariant identical(state.parcels, (old state).parcels)
    invariant every other: Text {
      if copy_ids[..at].has(other) and (old state).has_in_force(other) {
        is_released(old state, state, other, act) and not freed.is_empty()
      } else {
        state.entries.row(other) == (old state).entries.row(other)
      }
    }

    burden = state.entry(copy_id)
    if not state.is_in_force(burden) { continue }
    end(edit state, copy_id, :released, act)
    freed.push(burden.parcel)
  }

  if freed.is_empty() { fail not_in_force() }
  freed
}

spec fn is_to_release(state: State, named: Str, scope: Scope, id: Str) -> Bool {
  state.has_in_force(id) and match scope {
    :this_parcel => id == named
    :everywhere => state.entries.row(id)?.original == state.entries.row(named)?.original
  }
}

spec fn is_released(before: State, after: State, id: Str, act: Act) -> Bool {
  before.entries.row(id) is some(was)
    and after.entries.row(id) == Entry { ..was, ending: Ending { reason: :released, act } }
}

fn not_in_force() -> error.Error {
  error.conflict(
    "this entry has ended, or its parcel has been divided or joined",
    code: "not_in_force",
  )
}

fn end(edit state: State, id: Str, reason: Reason, act: Act) {
  was_found = state.entries.update(id, entry => { entry.ending = Ending { reason, act } })
  if not was_found { panic("the caller has found the entry") }
}

pub data EntryView {
  id: Text,
  parcel: Text,
  field: Text,
  value: Text,
  how: How,
  act: Act,
  operation: Text?,  // the division or merger that wrote it
  original: Text,
  from: List<Text>,
  ending: Ending?,
  in_force: Bool,
}

pub EntryView is Json { writes_null = true }

pub fn view(state: State, id: Str) -> EntryView {
  entry = state.entry(id)
  Entry { parcel, field, value, how, act, original, from, ending } = entry
  text = state.fields.read(field, definition => value.format(definition.kind))
    else panic("a field that's in use is never removed")
  operation = if how == :recorded { none } else { state.made_by(parcel) }
  EntryView {
    id,
    parcel,
    field,
    value: text,
    how,
    act,
    operation,
    original,
    from,
    ending,
    in_force: state.is_in_force(entry),
  }
}
