// Reading a query string as strictly as a body. The library skips a name that it doesn't know, so a
// misspelt one would quietly get the default.
import error
import format
import url
import server/http { Later, Request }

// Fails with 400 for the first name in the query that isn't one of T's fields.
pub fn read<T: http.Query + Owned + http.Input>(request: Request, query: Later<T>) -> T {
  known = format.names_of<T, http.InQuery>() catch _ { panic("a query is a record") }
  (_, sent) = request.target().cut('?')
  for param in url.parse_query(sent else "") {
    if not known.has(param.name) {
      fail error.with_field(
        error.bad_request("isn't a known field", code: "unknown_name"),
        param.name,
      )
    }
  }

  query.read()
}
