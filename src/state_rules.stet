// What every change has to obey, whichever route made it. One that breaks a rule saves nothing.
// Routes refuse bad requests themselves, so these only fire if a route has a bug.
// operation_rules.stet has the rules for divisions and mergers, trace_rules.stet those for where an
// entry comes from, and title_rules.stet those for who may lose land.
import server/saved_state { Tx }
import ./access { Role }
import ./owners { ids_are_well_formed_and_distinct }
import ./records { Entry, Parcel }
import ./shares { adds_up_to_one }
import ./state { State }

pub fn guard_fields(before: State, after: State, edit tx: Tx) {
  is_administrator = tx.role >= Role.administrator.rank
  by_administrator = after.fields.all_changes(before.fields, (_, _, _) => is_administrator)
  tx.guard_rule("only an administrator defines fields", by_administrator)

  keeps_meaning = after.fields.all_changes(before.fields, (key, old_field, new_field) => {
    not before.is_field_in_use(key)
      or (old_field is some(was) and new_field is some(now) and was.may_become(now))
  })

  tx.guard_rule("a field that's in use keeps its meaning", keeps_meaning)
}

// A piece with no value could be joined with any other that has none. An earlier release allowed
// fields that leave such pieces, and those may keep their meaning.
pub fn new_matches_outlast_splits(before: State, after: State) -> Bool {
  after.fields.all_changes(before.fields, (_, old_field, new_field) => {
    field = new_field else return true
    field.on_merge != :must_match
      or field.on_split is :every_piece | :ask
      or (old_field is some(was) and was.may_become(field))
  })
}

pub fn guard_parcels(before: State, after: State, edit tx: Tx) {
  is_registrar = tx.role == Role.registrar.rank
  by_registrar = after.parcels.all_changes(before.parcels, (_, _, _) => is_registrar)
  tx.guard_rule("only a registrar changes parcels", by_registrar)

  // It can be retired, or get other owners by a revision that keeps those that it had.
  is_kept = after.parcels.all_changes(before.parcels, (number, old_parcel, new_parcel) => {
    was = old_parcel else return true
    now = new_parcel else return false
    if now.retired_by is not none { return was == Parcel { ..now, retired_by: none } }

    at = was.revision_count + 1
    now == Parcel { ..was, owners: now.owners, revision_count: at }
      and after.revisions.read((number, at), revision => revision.owners_before == was.owners)
        == true
  })

  tx.guard_rule("a parcel is never rewritten", is_kept)

  // This compares ids exactly, unlike `guard_submitted_owners`, so that it doesn't stop an
  // operation that an earlier release accepted.
  is_wholly_owned = after.parcels.all_new_values(
    before.parcels,
    parcel => parcel.owners,
    owners => {
      Set.of(owners.map(owner => owner.id)).size == owners.size
        and adds_up_to_one(owners.map(owner => owner.share))
    },
  )

  tx.guard_rule("each owner has one share, and the shares add up to one", is_wholly_owned)
}

// A parcel that an operation makes has the owners that were submitted with it, so it's the new
// operation that's checked.
pub fn guard_submitted_owners(before: State, after: State, edit tx: Tx) {
  on_parcels = after.parcels.all_changes(before.parcels, (_, old_parcel, new_parcel) => {
    parcel = new_parcel else return true
    old_parcel is not none
      or parcel.made_by is not none
      or ids_are_well_formed_and_distinct(parcel.owners)
  })

  on_operations = after.operations.all_new_values(
    before.operations,
    operation => operation.results,
    results => results.all(new => ids_are_well_formed_and_distinct(new.owners)),
  )

  tx.guard_rule("nobody is submitted as two owners", on_parcels and on_operations)
}

pub fn guard_entries(before: State, after: State, edit tx: Tx) {
  is_registrar = tx.role == Role.registrar.rank
  by_registrar = after.entries.all_changes(before.entries, (_, _, _) => is_registrar)
  tx.guard_rule("only a registrar changes entries", by_registrar)

  only_ends = after.entries.all_changes(before.entries, (_, old_entry, new_entry) => {
    was = old_entry else return true
    new_entry is some(now) and was == Entry { ..now, ending: none }
  })

  tx.guard_rule("an entry can end, but is never rewritten", only_ends)

  // A burden that was added to a retired parcel would reach none of its descendants.
  on_current_parcels = after.entries.all_changes(before.entries, (_, _, new_entry) => {
    entry = new_entry else return true
    after.is_current(entry.parcel) and after.fields.has(entry.field)
  })

  tx.guard_rule("entries are only written on current parcels", on_current_parcels)

  only_released = after.entries.all_changes(before.entries, (_, _, new_entry) => {
    entry = new_entry else return true
    ending = entry.ending else return true
    ending.reason == :released
      or after.fields.read(entry.field, field => field.follows_land) == false
  })

  tx.guard_rule("a burden only ends by a release", only_released)

  // Each source was saved by an earlier change, so a trace can't go round in a circle.
  is_traceable = after.entries.all_new_values(
    before.entries,
    entry => (entry.how, entry.from),
    ((how, from)) => {
      (how == :recorded) == from.is_empty() and from.all(id => before.entries.has(id))
    },
  )

  tx.guard_rule("an entry is either recorded or comes from earlier ones", is_traceable)
}

// A value that was left beside its replacement would be shared out or summed along with it.
pub fn guard_single_values(before: State, after: State, edit tx: Tx) {
  is_alone = after.entries.all_new_values(
    before.entries,
    entry => (entry.parcel, entry.field),
    ((parcel, key)) => {
      after.fields.read(key, field => field.on_merge) == :keep_all
        or after.entries.count_by(it => it.open_in_field, (parcel, key)) <= 1
    },
  )

  tx.guard_rule("a parcel has one entry in a field, unless the field keeps all", is_alone)
}

// A rule can't see which burden the request named. `entries.release` is proved to end just that
// one.
pub fn guard_releases(before: State, after: State, edit tx: Tx) {
  var originals = List<Text>()
  _ = after.entries.all_changes(before.entries, (_, _, new_entry) => {
    if new_entry is some(entry) and entry.ending?.reason == :released {
      originals.push(entry.original)
    }

    true
  })

  original = originals.first() else return

  // So a burden can't be dropped as a side effect of a division, or of writing another entry.
  does_nothing_else = after.entries.all_changes(before.entries, (_, old_entry, new_entry) => {
    old_entry is some(was)
      and new_entry?.ending?.reason == :released
      and after.fields.read(was.field, field => field.follows_land) == true
  })
    and after.parcels.all_changes(before.parcels, (_, _, _) => false)
    and after.operations.all_changes(before.operations, (_, _, _) => false)
  tx.guard_rule("a release ends burdens, and does nothing else", does_nothing_else)

  is_one_burden = originals.all(other => other == original)
    and (originals.size == 1 or not is_in_force_anywhere(after, original))
  tx.guard_rule("a release ends one burden, on one parcel or on all", is_one_burden)
}

fn is_in_force_anywhere(state: State, original: Str) -> Bool {
  for row in state.entries.all_with_key(it => it.open_copies, original) {
    if state.is_current(row.value().parcel) { return true }
  }

  false
}
