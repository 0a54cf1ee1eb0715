// The store's rules about who defines a field, and how it may change.
import server/saved_state { Tx }
import ./access { Role }
import ./state { State }

pub fn guard(before: State, after: State, edit tx: Tx) {
  is_administrator = tx.role >= Role.administrator.rank
  by_administrator = after.fields.all_changes(before.fields, (_, _, _) => is_administrator)
  tx.guard_rule("only an administrator defines fields", by_administrator)

  keeps_meaning = after.fields.all_changes(before.fields, (key, old_field, new_field) => {
    not before.is_field_in_use(key)
      or (old_field is some(was) and new_field is some(now) and was.may_become(now))
  })

  tx.guard_rule("a field that's in use keeps its meaning", keeps_meaning)

  kept_matches = tx.keeps_rule(
    "a new must-match field reaches every piece, or is asked about",
    new_matches_outlast_splits(before, after),
  )
  proved require kept_matches
}

// A piece with no value could be joined with any other that has none. An earlier release allowed
// fields that leave such pieces, and those may keep their meaning.
fn new_matches_outlast_splits(before: State, after: State) -> Bool {
  after.fields.all_changes(before.fields, (_, old_field, new_field) => {
    field = new_field else return true
    field.on_merge != :must_match
      or field.on_split is :every_piece | :ask
      or (old_field is some(was) and was.may_become(field))
  })
}
