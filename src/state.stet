// The stored data. Rows are kept in memory, and each change is synced to a log on disk before its
// response is sent.
import server/saved_state { Tx }
import server/store
import ./fields { Field }
import ./state_rules

pub type State {
  pub fields: store.Table<Text, Field> = store.Table(),  // by key
}

pub State is store.Tables

pub const database = saved_state.Database<State>.new()

pub State is saved_state.Stored {
  keeps_members = true

  fn rules(before: State, after: State, edit tx: Tx) {
    State { fields: _ } = after  // A new table won't compile until it's listed here.
    state_rules.guard_fields(before, after, edit tx)
  }
}
