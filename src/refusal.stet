// How a request is refused when it's well formed but doesn't make sense.
import error { Sentence }

// `field` is a path into the body, and `reason` reads on from it, as in "isn't in the catalog".
pub fn at(field: Str, take code: Sentence, take reason: Sentence) -> error.Error {
  error.with_field(error.new(422, reason, code), field)
}

pub fn unknown(field: Str) -> error.Error { at(field, "unknown_id", "isn't in the catalog") }
