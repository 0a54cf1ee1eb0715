// What makes a trace true, checked on each entry that a change adds. An entry is never rewritten,
// so what it says of its sources stays true from then on.
import server/saved_state { Tx }
import ./records { Entry }
import ./state { State }

pub fn guard(before: State, after: State, edit tx: Tx) {
  has_own_sources = all_added(before, after, (_, entry) => {
    entry.from.all(source_id => is_source(before, after, source_id, entry))
  })

  tx.guard_rule(
    "an entry comes from its field on the parcels that its own replaced",
    has_own_sources,
  )

  follows_from_sources = all_added(before, after, (id, entry) => follows_from(before, id, entry))
  tx.guard_rule(
    "an entry is a copy of its sources, their sum, or an original",
    follows_from_sources,
  )
}

fn all_added(before: State, after: State, rule: fn(Text, Entry) -> Bool) -> Bool {
  after.entries.all_changes(before.entries, (id, old_entry, new_entry) => {
    if old_entry is none and new_entry is some(entry) { rule(id, entry) } else { true }
  })
}

// A source was in force until this change, in which one operation retired its parcel and made the
// entry's.
fn is_source(before: State, after: State, source_id: Str, entry: Entry) -> Bool {
  some(some(operation_id)) =
    after.parcels.read(entry.parcel, parcel => parcel.made_by) else return false
  before.entries.read(source_id, source => {
    source.field == entry.field
      and before.is_in_force(source)
      and after.parcels.read(source.parcel, parcel => parcel.retired_by == operation_id) == true
  }) == true
}

// A value that the joined parcels only have in common is carried, but as a new original.
fn follows_from(before: State, id: Str, entry: Entry) -> Bool {
  is_original = entry.original == id
  match entry.how {
    :recorded | :shared_out | :answered => is_original
    :carried => entry.from.all(source_id => {
      before.entries.read(source_id, source => {
        source.value == entry.value and (is_original or source.original == entry.original)
      }) == true
    })
    :summed => {
      parts = before.entries.get_all(entry.from)
      is_original
        and parts.sum(((_, part)) => i128(part.value.units())) == i128(entry.value.units())
    }
  }
}
