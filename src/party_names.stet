// Recognizes a party in names that different people typed. Missing a conflict of interest is worse
// than passing over an interpreter, so this errs toward a match.
import text_search
import unicode

// Two names are the same party if they share a key.
pub type PartyKey = distinct Text

const filler: List<Text> = [
  "and", "co", "company", "corp", "corporation", "inc", "incorporated", "limited", "llc", "llp",
  "ltd", "the",
]

// Case, accents and punctuation never count. The first key also ignores spacing, the second the
// order of the words, and the third that order along with initials and words such as "Inc".
pub fn keys_of(name: Str) -> List<PartyKey> {
  var plain = ""
  for character in text_search.fold(unicode.nfkc(name)).chars {
    if not is_silent(character) { plain.push_char(character) }
  }

  words = unicode.split_where(plain, character => is_separator(character))
  sorted = words.sorted()
  var keys: List<PartyKey> = [PartyKey(words.join("")), PartyKey(sorted.join(""))]
  essential = sorted.filter(word => word.size > 1 and not filler.any(each => each == word))
  if not essential.is_empty() { keys.push(PartyKey(essential.join(""))) }
  keys
}

// These are dropped without ending a word, as in O'Brien.
fn is_silent(character: Char) -> Bool {
  character is '\'' | '‘' | '’' | 'ʻ' | 'ʼ' or unicode.is_default_ignorable(character)
}

fn is_separator(character: Char) -> Bool {
  character.is_space() or unicode.is_punctuation_or_symbol(character)
}
