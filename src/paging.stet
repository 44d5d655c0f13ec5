// How every list is asked for and sent.
import json { Json }
import server/http
import server/store

pub type PageSize = Int where 1 <= it <= 200

// `from` is the `next` of the page before.
pub data Wanted { from: Text = "", limit: PageSize = 50 }
pub Wanted is http.Query

pub data Listing<T> { items: List<T>, next: Text? }
pub Listing<T: Json> is Json { writes_null = true }

pub fn listing<Row: Owned, View: Owned>(
  page: store.Page<(Text, Row)>,
  view: fn(Str, Row) -> View,
) -> Listing<View> {
  Listing { items: page.items.map(((id, row)) => view(id, row)), next: page.next }
}
