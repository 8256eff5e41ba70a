// Searches one of the counter's lists, and takes a page of it. Each row belongs to an order.
import extra/data_table { Query, ServerPage }
import ../share/catalogue { Hand, Item }
import ../share/search { Search }
import ./access { Opened }
import ./state { State }

// `keys` has all of the list's rows, in order. `is_found` isn't asked if nothing has been typed,
// and `shown` is only called for the rows on the page.
pub fn page<Key: Copy + Owned, Row: Owned, E>(
  db: State,
  query: Query,
  keys: [Key],
  is_found: fn(Search, Key) -> Bool fails E,
  shown: fn(Key) -> Row fails E,
) -> ServerPage<Row> fails E {
  wanted = search_in(db, query)
  found = keys.filter(key => {
    search = wanted else return true
    is_found(search, key)
  })

  paged = query.page_of(found)
  ServerPage { rows: paged.rows.map(key => shown(key)), total: paged.total, query: paged.query }
}

// Returns none if nothing has been typed.
fn search_in(db: State, query: Query) -> Search? {
  if query.search_words().is_empty() { return none }
  blocks = db.blocks.all().map(row => (row.key(), row.value().outline))
  Search(query, blocks, key => db.orders.count_by(it => it.block, key) > 0)
}

// An order is found by what the queue shows of it.
pub fn finds_order(search: Search, opened: Opened) -> Bool {
  finds_with_item(search, opened, opened.order.item)
}

// The same, for a row that shows `item` in place of the order's part.
pub fn finds_with_item(search: Search, opened: Opened, item: Item) -> Bool {
  request = opened.order.request
  part = "{item.number} {hand_words(item.hand)} {item.listing.name.english} {item.listing.size}"
  search.finds(
    request.address,
    "{opened.number} {request.customer} {request.fitting.english} {part}",
  )
}

// The server doesn't know which language the page is in.
table hand_words(hand: Hand) -> Str {
  :left   => "Left-hand 左款"
  :right  => "Right-hand 右款"
  :either => ""
}
