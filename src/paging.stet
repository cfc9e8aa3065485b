// What every list takes and returns.
import json { Json }
import server/http
import server/store

pub type PageSize = Int where 1 <= it <= 1_000

pub data Wanted { from: Text = "", limit: PageSize = 100 }
pub Wanted is http.Query

pub data Listing<T: Owned> { items: List<T>, next: Text? }
pub Listing<T: Json> is Json { writes_null = true }

pub fn listing<T: Owned>(take page: store.Page<T>) -> Listing<T> {
  Listing { items: take page.items, next: take page.next }
}
