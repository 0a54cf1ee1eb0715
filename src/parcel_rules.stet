// The store's rules that keep the record of a parcel, and of each revision of its owners.
import server/saved_state { Tx }
import ./access { Role }
import ./records { Parcel }
import ./state { State }

pub fn guard(before: State, after: State, edit tx: Tx) {
  is_registrar = tx.role == Role.registrar.rank
  by_registrar = after.parcels.all_changes(before.parcels, (_, _, _) => is_registrar)
  tx.guard_rule("only a registrar changes parcels", by_registrar)

  // It can be retired, or get other owners by a revision that keeps those that it had.
  is_kept = after.parcels.all_changes(before.parcels, (number, old_parcel, new_parcel) => {
    was = old_parcel else return true
    now = new_parcel else return false
    if now.retired_by is not none { return was == Parcel { ..now, retired_by: none } }

    at = was.revision_count + 1
    now == Parcel { ..was, owners: now.owners, revision_count: at }
      and after.revisions.read((number, at), revision => revision.owners_before == was.owners)
        == true
  })

  tx.guard_rule("a parcel is never rewritten", is_kept)

  only_adds = after.revisions.all_old_rows(before.revisions, _ => false)
  tx.guard_rule("a revision is never rewritten", only_adds)

  are_counted = after.revisions.all_changes(before.revisions, ((number, at), _, _) => {
    before.parcels.read(number, parcel => parcel.revision_count + 1) == at
      and after.parcels.read(number, parcel => parcel.revision_count) == at
  })
    and after.parcels.all_changes(before.parcels, (_, old_parcel, new_parcel) => {
      old_parcel is not none or new_parcel?.revision_count == 0
    })

  tx.guard_rule("a parcel counts just its own revisions", are_counted)
}
