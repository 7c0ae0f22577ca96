// Sends a table's rows a page at a time.
import format { Flat }
import json { Json }
import server/http
import server/store

type PageSize = Int where 1 <= it <= 200

// `from` is the previous page's `next`.
pub data Wanted is http.Query { from: Text = "", limit: PageSize = 50 }

data Listed<Row> { id: Text, row: Flat<Row> }
data Page<Row> { items: List<Listed<Row>>, next: Text? }
Page<Row: Json> is Json { writes_null = true }

pub fn page<Row: Json + Copy + Owned>(
  take rows: store.Iter<Text, Row, store.InMemory>,
  wanted: Wanted,
) -> http.Response {
  found = rows.page(wanted.from, wanted.limit, (id, row) => Listed { id, row: Flat(row) })
  http.json_of(200, Page { items: found.items, next: found.next })
}
