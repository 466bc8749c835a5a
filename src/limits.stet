// The limits that many routes share.
import server/http
import server/owned

const largest_page = 200

// A query's `after` and `limit`, for a list that the database pages.
pub type Paging = owned.Wanted<largest_page>

// The draft's lists aren't stored, so they have their own `after`, and page themselves.
pub type PageSize = Int where 1 <= it <= largest_page
pub const default_page_size: PageSize = largest_page

// This is for a route that may go through every line, or all that a month posted.
pub const long_request = http.Options { time_limit: 10m }
