// Refusals that several routes share.
import error

// Refuses the request with 400 unless `holds`, and names the field that's at fault.
pub fn check(holds: Bool, field: Str, take reason: error.Sentence) {
  if not holds { fail error.with_field(error.bad_request(reason), field) }
}
