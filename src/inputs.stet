// Refuses a request's parameter or a form's field, and names it.
import error
import url
import server/http { Request }

pub fn bad_field(name: Str, why: error.Sentence) -> error.Error {
  error.with_field(error.bad_request(why), name)
}

pub fn query_of(request: Request) -> Str { request.target().cut('?').1 else "" }

// Fails at the first name in a query or a form that isn't a known one.
pub fn refuse_unknown(encoded: Str, known: [Str], why: error.Sentence) {
  for pair in url.parse_query(encoded) {
    if not known.has(pair.name) { fail bad_field(pair.name, why) }
  }
}
