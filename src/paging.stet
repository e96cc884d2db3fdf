// How a long list is asked for and sent.
import error
import json { Json }
import server/http
import server/store { InMemory, Order, SavedKey }
import ./state { Name }

pub type PageSize = Int where 1 <= it <= 200

// `from` is the previous page's `next`.
pub data Paging is http.Query { from: Text = "", limit: PageSize = 50 }

// Keeps a list to one shot. An empty `?shot=` is refused, and isn't taken as left out.
pub data Filter { shot: Name? }
pub Filter is http.Query { null_is_none = false }

pub data Listing<T> { items: List<T>, next: Text? }
pub Listing<T: Json> is Json { writes_null = true }

// One page of a walk of the store. A row is left out if `to_item` returns none.
pub fn Paging.page<K: SavedKey, V: Copy + Owned, O: Order<K, V, InMemory>, T: Owned, E>(
  self,
  take rows: store.Iter<K, V, InMemory, O>,
  to_item: fn(K, V) -> T? fails E,
) -> Listing<T> fails E {
  require not rows.has_started

  page = rows.page(@from, @limit, to_item)
  Listing { items: take page.items, next: page.next }
}

const max_page_bytes = 1 << 20

// One page of a list that no single walk of the store gives. `rows` are those after the cursor, and
// go past the end of the page if there are more. As in the store, large items end a page early.
pub fn Paging.page_of<Row, T: Json + Owned>(
  self,
  rows: [Row],
  cursor_after: fn(Row) -> Text,
  to_item: fn(Row) -> T fails error.Error,
) -> Listing<T> {
  var items = List<T>(), bytes = 0
  for at, row in rows {
    if at == @limit or bytes >= max_page_bytes {
      return Listing { items, next: cursor_after(rows[at - 1]) }
    }

    item = to_item(row)
    bytes += json.encode(item).size
    items.push(item)
  }

  Listing { items, next: none }
}
