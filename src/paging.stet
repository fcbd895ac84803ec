// How a caller asks for one page of a supervisor's list.
import server/http

pub type PageSize = Int where 1 <= it <= 200

// `from` is the `next` of the page before, or empty for the first.
pub data PageQuery is http.Query { from: Text = "", limit: PageSize = 50 }
