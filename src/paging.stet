// How a caller asks for part of a long list.
import server/http

pub type PageSize = Int where 1 <= it <= 1000

// `from` is the `next` of the page before.
pub data Page is http.Query { from: Text = "", limit: PageSize = 100 }
