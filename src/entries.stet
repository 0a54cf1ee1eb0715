// Writing and ending a parcel's entries by hand.
import error
import json { Json }
import server/saved_state { Tx }
import ./records { Act, Ending, Entry, How, Reason }
import ./state { State }
import ./values

pub const max_per_parcel = 1_000

pub fn too_many() -> error.Error {
  error.conflict(
    "a parcel can have at most {max_per_parcel} entries in force",
    code: "too_many_entries",
  )
}

// Returns the new entry's id. It replaces the parcel's last one, unless the field holds many.
pub fn record(edit state: State, edit tx: Tx, number: Str, key: Str, text: Str, act: Act) -> Text {
  _ = state.current_parcel(number)
  field = state.fields.get(key) else fail error.with_field(
    error.bad_request("there's no such field", code: "unknown_field"),
    "field",
  )
  value = values.parse(field.kind, text) else fail error.with_field(
    error.bad_request(values.expected(field.kind), code: "bad_value"),
    "value",
  )

  if not field.holds_many() {
    for id in state.entries.all_with_key(it => it.open_in_field, (number, key)).keys() {
      end(edit state, id, :replaced, act)
    }
  }

  if state.count_open_entries(number) >= max_per_parcel { fail too_many() }
  id = tx.new_id()
  state.entries.insert(id, Entry {
    parcel: number,
    field: key,
    value,
    how: :recorded,
    act,
    original: id,
  })

  id
}

fn end(edit state: State, id: Str, reason: Reason, act: Act) {
  was_found = state.entries.update(id, entry => { entry.ending = Ending { reason, act } })
  if not was_found { panic("the caller has found the entry") }
}

pub data EntryView {
  id: Text,
  parcel: Text,
  field: Text,
  value: Text,
  how: How,
  act: Act,
  original: Text,
  from: List<Text>,
  ending: Ending?,
}

pub EntryView is Json { writes_null = true }

pub fn view(state: State, id: Str) -> EntryView {
  Entry { parcel, field, value, how, act, original, from, ending } = state.entry(id)
  text = state.fields.read(field, definition => value.format(definition.kind))
    else panic("a field that's in use is never removed")
  EntryView { id, parcel, field, value: text, how, act, original, from, ending }
}
