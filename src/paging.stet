// Every list is asked for, and sent, in the same way.
import json { Json }
import server/http
import server/store

pub type PageSize = Int where 1 <= it <= 200

// `from` is the `next` of the page before.
pub data PageRequest is http.Query { from: Text = "", limit: PageSize = 50 }

pub data Page<T: Owned> { items: List<T>, next: Text? }
pub Page<T: Json + Owned> is Json { writes_null = true }

pub fn Page.of<T: Owned>(take page: store.Page<T>) -> Page<T> {
  Page { items: take page.items, next: take page.next }
}

// ## Lists that are worked out for each request
//
// Their cursor names the last item of the page before.

// What follows the cursor. If it names no item, the list starts again.
pub fn after_cursor<S>(all: [S], is_cursor: fn(S) -> Bool) -> [S] {
  if all.find_where(is_cursor) is some(last) { all[last + 1..] } else { all }
}

// `items` show the first of `rest`, and at least one if there are any.
pub fn Page.of_first<S, T: Owned>(
  rest: [S],
  take items: List<T>,
  cursor: fn(S) -> Text,
) -> Page<T> {
  next: Text? = if items.size < rest.size { cursor(rest[items.size - 1]) } else { none }
  Page { items, next }
}
