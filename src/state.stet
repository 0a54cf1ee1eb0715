// The stored data. Rows are kept in memory, and each change is synced to a log on disk before its
// response is sent.
import error
import server/saved_state { Tx }
import server/store
import ./fields { Field }
import ./records { Parcel }
import ./state_rules

pub type State {
  pub fields: store.Table<Text, Field> = store.Table(),    // by key
  pub parcels: store.Table<Text, Parcel> = store.Table(),  // by number
}

pub State is store.Tables

pub const database = saved_state.Database<State>.new()

pub State is saved_state.Stored {
  keeps_members = true

  fn rules(before: State, after: State, edit tx: Tx) {
    State { fields: _, parcels: _ } = after  // A new table won't compile until it's listed here.
    state_rules.guard_fields(before, after, edit tx)
    state_rules.guard_parcels(before, after, edit tx)
  }
}

pub fn State.check_number_is_free(self, number: Str) {
  if @parcels.has(number) {
    fail error.with_field(error.conflict("this number is taken", code: "number_taken"), number)
  }
}
