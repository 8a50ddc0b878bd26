// Reads the options of a GET route. The library ignores a name that it doesn't know, so a
// misspelled one would get the answer to another question.
import error
import format
import url
import server/http { Later, Request }

// An unknown name is refused before any value is read, since it may be why another is missing.
pub fn read<T: http.Query + http.Input>(
  request: Request,
  sent: Later<T>,
  ignored: [Str] = [],
) -> T {
  allow_only(request, names_of<T> + ignored)
  sent.read()
}

const names_of<T: http.Query>: List<Str> = format.names_of<T, http.InQuery>()

pub fn allow_only(request: Request, known: [Str]) {
  query = request.target().cut('?').1 else return
  unknown = url.parse_query(query).first_where(it => not known.has(it.name)) else return
  fail error.with_field(
    error.bad_request("isn't an option of this route", code: "unknown_option"),
    unknown.name,
  )
}
