// How every list is asked for and sent.
import json { Json }
import server/http
import server/store

pub type PageSize = Int where 1 <= it <= 200

// `from` is the `next` of the page before.
pub data Wanted is http.Query { from: Text = "", limit: PageSize = 50 }

pub data Page<T> { items: List<T>, next: Text? }
pub Page<T: Json> is Json { writes_null = true }

// One of the store's pages, in the form that's sent.
pub fn of<T: Owned>(take page: store.Page<T>) -> Page<T> {
  store.Page { items, next } = take page
  Page { items, next }
}

pub fn Page.map<T, U>(self, convert: fn(T) -> U) -> Page<U> {
  Page { items: @items.map(convert), next: @next }
}
