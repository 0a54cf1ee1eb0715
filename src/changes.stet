// A loop over the rows that a change has added, edited or removed, for the store's rules.
import server/store { Indexes, InMemory, SavedKey, Table }

// `visit` gets each row's key, what it was and what it is now. The store only gives those rows to a
// test, and stops at the first that fails, so this gives it a test that they all pass.
pub fn for_each<K: SavedKey, V: Copy + Owned + Equal, By: Indexes<K, V>>(
  before: Table<K, V, InMemory, By>,
  after: Table<K, V, InMemory, By>,
  visit: fn(K, V?, V?),
) {
  _ = after.all_changes(before, (key, old_row, new_row) => {
    visit(key, old_row, new_row)
    true
  })
}
