// Types for the fields that several kinds of request have.
import error
import unicode

pub type Name = Text
  where 1 <= it.char_count() <= 200 and not it.is_blank(), "must have 1 to 200 characters"

// Parties' and clients' names are compared with their ligatures spelled out, and one of those can
// stand for 18 characters. This isn't part of Name, since names that are already saved may not fit.
pub fn check_party_name(field: Str, name: Str) {
  if unicode.nfkc(name).char_count() > 400 {
    fail invalid(field, "must have at most 400 characters once its ligatures are spelled out")
  }
}

const code_characters = ascii_set("abcdefghijklmnopqrstuvwxyz0123456789-")

// Such as "es", "mam" or "zh-yue".
pub type LanguageCode = Text
  where 1 <= it.size <= 35 and it.bytes.all(byte => code_characters.has(byte)),
    "must be 1 to 35 lower-case letters, digits or hyphens"

// Returns a 400 about one field of the request.
pub fn invalid(field: Str, reason: error.Sentence) -> error.Error {
  error.with_field(error.bad_request(reason), field)
}
