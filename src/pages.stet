// What every route that lists rows reads from its query, and replies with.
import json { Json }
import server/http

pub type PageSize = Int where 1 <= it <= 1000

pub data PageQuery is http.Query { cursor: Text = "", limit: PageSize = 100 }

// `next` is the cursor of the following page, or null on the last.
pub data Page<Item> { items: List<Item>, next: Text? }
pub Page<Item: Json> is Json { writes_null = true }
