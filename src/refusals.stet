// Refusals that several routes share.
import error

// A 400 that names the field that's at fault.
pub fn invalid(field: Str, take reason: error.Sentence) -> error.Error {
  error.with_field(error.bad_request(reason), field)
}

pub fn check(holds: Bool, field: Str, take reason: error.Sentence) {
  if not holds { fail invalid(field, reason) }
}
