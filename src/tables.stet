// Comparing a table with the copy that a change started from.
import server/store { Indexes, Place, SavedKey, Table }

// No row was added, edited or removed. One that was put back as it was doesn't count.
pub inline fn is_unchanged<K: SavedKey, V: Equal + Copy + Owned, In: Place<V>, By: Indexes<K, V>>(
  now: Table<K, V, In, By>,
  before: Table<K, V, In, By>,
) -> Bool {
  now.all_changes(before, (_, _, _) => false)
}

// Visits each row that was added, edited or removed, with its key, its old value and its new one.
// Only `all_changes` can walk a change's edits without reading the whole table. It stops at a row
// that fails, and visits that one twice, so here every row passes.
pub inline fn for_each_change<K: SavedKey, V: Equal + Copy + Owned, In: Place<V>, By: Indexes<K, V>>(
  now: Table<K, V, In, By>,
  before: Table<K, V, In, By>,
  visit: fn(K, V?, V?),
) {
  _ = now.all_changes(before, (key, was, new) => {
    visit(key, was, new)
    true
  })
}
