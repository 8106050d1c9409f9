// The query string of a route that sends a list in pages.
import server/http

pub type PageSize = Int where 1 <= it <= 500

// `from` is the `next` of the page before.
pub data Paging is http.Query { from: Text = "", limit: PageSize = 100 }
