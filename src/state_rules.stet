// What every change has to obey, whichever route made it. One that breaks a rule saves nothing.
// Routes refuse bad requests themselves, so these only fire if a route has a bug.
import server/saved_state { Tx }
import ./access { Role }
import ./state { State }

pub fn guard_fields(before: State, after: State, edit tx: Tx) {
  is_administrator = tx.role == Role.administrator.rank
  by_administrator = after.fields.all_changes(before.fields, (_, _, _) => is_administrator)
  tx.guard_rule("only an administrator defines fields", by_administrator)
}

pub fn guard_parcels(before: State, after: State, edit tx: Tx) {
  is_registrar = tx.role == Role.registrar.rank
  by_registrar = after.parcels.all_changes(before.parcels, (_, _, _) => is_registrar)
  tx.guard_rule("only a registrar changes parcels", by_registrar)

  tx.guard_rule(
    "a parcel is never rewritten",
    after.parcels.all_old_rows(before.parcels, _ => false),
  )
}
