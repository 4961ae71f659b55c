// Long lists are sent in pages. A page's `next` is the `from` of the one after it.
import json { Json }
import server/http
import server/store

pub type PageSize = Int where 1 <= it <= 500
pub data Paging { from: Text = "", limit: PageSize = 100 }
pub Paging is http.Query

pub data PageView<T> { items: List<T>, next: Text? }
pub PageView<T: Json> is Json { writes_null = true }

pub fn page_view<T: Owned>(take page: store.Page<T>) -> PageView<T> {
  PageView { items: page.items, next: page.next }
}
