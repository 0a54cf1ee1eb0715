// What every change has to obey, whichever route made it. One that breaks a rule saves nothing.
// Routes refuse bad requests themselves, so these only fire if a route has a bug.
import server/saved_state { Tx }
import ./access { Role }
import ./state { State }

pub fn guard_fields(before: State, after: State, edit tx: Tx) {
  is_administrator = tx.role == Role.administrator.rank
  by_administrator = after.fields.all_changes(before.fields, (_, _, _) => is_administrator)
  tx.guard_rule("only an administrator defines fields", by_administrator)
}
