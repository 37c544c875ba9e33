// Recognizes a party in names that different people typed. Missing a conflict of interest is worse
// than passing over an interpreter, so this errs toward a match.
import text_search
import unicode

// Two names are the same party if they share a key.
pub type PartyKey = distinct Text

// Returns a name's words, run together as they were typed and in sorted order. So case, accents and
// punctuation don't count, and nor does either the spacing or the order of the words.
pub fn keys_of(name: Str) -> List<PartyKey> {
  var plain = ""
  for character in text_search.fold(unicode.nfkc(name)).chars {
    if not is_silent(character) { plain.push_char(character) }
  }

  words = unicode.split_where(plain, character => is_separator(character))
  [PartyKey(words.join("")), PartyKey(words.sorted().join(""))]
}

// These are dropped without ending a word, as in O'Brien.
fn is_silent(character: Char) -> Bool {
  character is '\'' | '‘' | '’' | 'ʻ' | 'ʼ' or unicode.is_default_ignorable(character)
}

fn is_separator(character: Char) -> Bool {
  character.is_space() or unicode.is_punctuation_or_symbol(character)
}
