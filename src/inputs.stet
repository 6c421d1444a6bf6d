// Reads a request's parameters or a form's fields into a record, and names any that it refuses.
import error
import format
import url
import server/http { Body, Later, Request }

pub fn bad_field(name: Str, why: error.Sentence) -> error.Error {
  error.with_field(error.bad_request(why), name)
}

// The library ignores a parameter that isn't one of the query's fields, so a misspelled filter
// would filter nothing. The names are checked first, since one may be why a field is missing.
pub fn read_query<Q: http.Query + Owned + http.Input>(unread: Later<Q>, request: Request) -> Q {
  known = field_names<Q, http.InQuery>()
  refuse_unknown(query_of(request), known, "it isn't a parameter of this listing")
  unread.read()
}

// The library would ignore a parameter or an unknown field, and would read a multipart form.
pub fn read_form<F: http.Form + Owned + http.Input>(
  unread: Later<F>,
  request: Request,
  body: Body,
) -> F {
  refuse_unknown(query_of(request), [], "a form's URL has no parameters")
  if not is_url_encoded(request) {
    fail error.bad_request("send a URL-encoded form, with no content-encoding")
  }

  known = field_names<F, http.InForm>()
  refuse_unknown(body.bytes.utf8_lossy(), known, "it isn't a field of this form")
  unread.read()
}

fn query_of(request: Request) -> Str { request.target().cut('?').1 else "" }

fn field_names<R: format.Coded<F>, F: format.Format>() -> List<Str> {
  format.names_of<R, F>() catch _ { panic("a query or a form is a plain record") }
}

// Fails at the first name in a query or a form that isn't a known one.
fn refuse_unknown(encoded: Str, known: [Str], why: error.Sentence) {
  for pair in url.parse_query(encoded) {
    if not known.has(pair.name) { fail bad_field(pair.name, why) }
  }
}

// The labels that the library reads as a URL-encoded form.
const form_labels: [Str] = ["application/x-www-form-urlencoded", "text/plain", ""]

fn is_url_encoded(request: Request) -> Bool {
  // These fail for a header that isn't UTF-8, or a label that's sent twice.
  label = (request.media_type() catch _ { return false }) else ""
  encodings = (request.header("content-encoding") catch _ { return false }) else ""
  form_labels.has(label)
    and encodings.split(',').all(name => name.trim().lower_ascii() is "" | "identity")
}
