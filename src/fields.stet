// Types for the fields that several kinds of request have.
import error

pub type Name = Text
  where 1 <= it.char_count() <= 200 and not it.is_blank(), "must have 1 to 200 characters"

const code_characters = ascii_set("abcdefghijklmnopqrstuvwxyz0123456789-")

// Such as "es", "mam" or "zh-yue".
pub type LanguageCode = Text
  where 1 <= it.size <= 35 and it.bytes.all(byte => code_characters.has(byte)),
    "must be 1 to 35 lower-case letters, digits or hyphens"

// Returns a 400 about one field of the request.
pub fn invalid(field: Str, reason: error.Sentence) -> error.Error {
  error.with_field(error.bad_request(reason), field)
}
