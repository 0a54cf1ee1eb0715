// The store's rules about writing and ending entries. trace_rules.stet has those about their
// sources.
import server/saved_state { Tx }
import ./access { Role }
import ./changes
import ./records { Entry }
import ./state { State }

pub fn guard(before: State, after: State, edit tx: Tx) {
  guard_record(before, after, edit tx)
  guard_releases(before, after, edit tx)
  guard_single_values(before, after, edit tx)
}

fn guard_record(before: State, after: State, edit tx: Tx) {
  is_registrar = tx.role == Role.registrar.rank
  by_registrar = after.entries.all_changes(before.entries, (_, _, _) => is_registrar)
  tx.guard_rule("only a registrar changes entries", by_registrar)

  only_ends = after.entries.all_changes(before.entries, (_, old_entry, new_entry) => {
    was = old_entry else return true
    new_entry is some(now) and was == Entry { ..now, ending: none }
  })

  tx.guard_rule("an entry can end, but is never rewritten", only_ends)

  // A burden that was added to a retired parcel would reach none of its descendants.
  on_current_parcels = after.entries.all_changes(before.entries, (_, _, new_entry) => {
    entry = new_entry else return true
    after.is_current(entry.parcel) and after.fields.has(entry.field)
  })

  tx.guard_rule("entries are only written on current parcels", on_current_parcels)

  only_released = after.entries.all_changes(before.entries, (_, _, new_entry) => {
    entry = new_entry else return true
    ending = entry.ending else return true
    ending.reason == :released
      or after.fields.read(entry.field, field => field.follows_land) == false
  })

  tx.guard_rule("a burden only ends by a release", only_released)
}

// A rule can't see which burden the request named. `entries.release` is proved to end just that
// one.
fn guard_releases(before: State, after: State, edit tx: Tx) {
  var originals = List<Text>()
  changes.for_each(before.entries, after.entries, (_, _, new_entry) => {
    if new_entry is some(entry) and entry.ending?.reason == :released {
      originals.push(entry.original)
    }
  })

  original = originals.first() else return

  // So a burden can't be dropped as a side effect of a division, or of writing another entry.
  does_nothing_else = after.entries.all_changes(before.entries, (_, old_entry, new_entry) => {
    old_entry is some(was)
      and new_entry?.ending?.reason == :released
      and after.fields.read(was.field, field => field.follows_land) == true
  })
    and after.parcels.all_changes(before.parcels, (_, _, _) => false)
    and after.operations.all_changes(before.operations, (_, _, _) => false)
  tx.guard_rule("a release ends burdens, and does nothing else", does_nothing_else)

  is_one_burden = originals.all(other => other == original)
    and (originals.size == 1 or not is_in_force_anywhere(after, original))
  tx.guard_rule("a release ends one burden, on one parcel or on all", is_one_burden)
}

fn is_in_force_anywhere(state: State, original: Str) -> Bool {
  for row in state.entries.all_with_key(it => it.open_copies, original) {
    if state.is_current(row.value().parcel) { return true }
  }

  false
}

// A value that was left beside its replacement would be shared out or summed along with it.
fn guard_single_values(before: State, after: State, edit tx: Tx) {
  is_alone = after.entries.all_new_values(
    before.entries,
    entry => (entry.parcel, entry.field),
    ((parcel, key)) => {
      after.fields.read(key, field => field.on_merge) == :keep_all
        or after.entries.count_by(it => it.open_in_field, (parcel, key)) <= 1
    },
  )

  tx.guard_rule("a parcel has one entry in a field, unless the field keeps all", is_alone)
}
