// What the routes that list things in pages have in common.
import json { Json }
import server/http

pub type PageSize = Int where 1 <= it <= 200

// `cursor` is the `next` of the page before.
pub data PageQuery { cursor: Text = "", limit: PageSize = 50 }
pub PageQuery is http.Query

pub data Page<T> { items: List<T>, next: Text? }
pub Page<T: Json> is Json { writes_null = true }
