// How a request is refused for what one of its fields holds.
import error

// A 400 that names the field.
pub fn bad(field: Str, problem: Literal, code: Literal = "") -> error.Error {
  error.with_field(error.bad_request("{problem}", code: "{code}"), field)
}
