// The library ignores a query name that it doesn't know, so a misplaced or misspelt option would
// silently give another figure, or change the wrong data.
import error
import format
import url
import server/http { Request }

// The names that a query's type reads, so that a new field is taken without being listed again.
pub const of<T: http.Query>: List<Str> = format.names_of<T, http.InQuery>()

// Every handler starts with this, and main.stet's claims fail if one leaves it out.
pub fn check(request: Request, takes: [Str]) {
  (_, query) = request.target().cut('?')
  for param in url.parse_query(query else return) {
    error.check(takes.has(param.name), "the query has a name that this route doesn't take")
  }
}
