// What the characters of a name count as: which lose their case, and which are punctuation.
import text_search
import unicode

// ## Case

// Which letters lose their case. Accents are taken off either way.
pub type Folding = common_letters | every_letter

pub fn Folding.of(self, text: Str) -> Text {
  match self {
    :common_letters => text_search.fold(text)
    :every_letter => text_search.fold(unicode.fold_full(text))
  }
}

// Returns the ways to fold a name, which only differ if it has a rare letter. Both then count,
// since folding every letter can merge two words or change their order, and so lose a match.
pub fn foldings_for(name: Str) -> [Folding] {
  if has_rare_letter(name) { Folding.all[..] } else { Folding.all[..1] }
}

// These ranges have each letter whose case `text_search.fold` doesn't know, and some neighbors.
pub const rare_letters: List<(Char, Char)> = [
  ('\u{184}', '\u{19c}'),
  ('\u{1a2}', '\u{1a7}'),
  ('\u{1b8}', '\u{1bc}'),
  ('\u{1f6}', '\u{1f7}'),
  ('\u{345}', '\u{37f}'),
  ('\u{3cf}', '\u{3ff}'),
  ('\u{10a0}', '\u{10cd}'),
  ('\u{13f8}', '\u{13fd}'),
  ('\u{1c80}', '\u{1c89}'),
  ('\u{1f80}', '\u{1ffc}'),
  ('\u{2132}', '\u{2183}'),
  ('\u{2c00}', '\u{2cf2}'),
  ('\u{a640}', '\u{a7f5}'),
  ('\u{ab70}', '\u{abbf}'),
  ('\u{10400}', '\u{1d7ca}'),
]

pub fn has_rare_letter(name: Str) -> Bool {
  not name.is_ascii()
    and name.chars.any(each => rare_letters.any(((first, last)) => first <= each <= last))
}

// ## Punctuation

// People type these as apostrophes and accents, but to Unicode they're letters or spaces.
pub const disguised_marks: Text = "Ꞌꞌʹʽʾʿˆˇˈˉˊ¨¯¸˘˙˚˛˜‗‾﹉﹊﹋﹌￣\u{2ba}\u{2cb}\u{2dd}"
  + "\u{384}\u{385}\u{1fbd}\u{1fbf}\u{1fc0}\u{1fc1}\u{1fcd}\u{1fce}\u{1fcf}"
  + "\u{1fdd}\u{1fde}\u{1fdf}\u{1fed}\u{1fee}\u{1ffd}\u{1ffe}"

const disguised: Set<Char> = Set.of(disguised_marks.char_list())

// Returns a name as it was typed. If it has marks that may have been meant as punctuation, it also
// returns it with plain punctuation in their place.
pub fn punctuations_of(name: Str) -> List<Text> {
  if name.is_ascii() { return [name] }

  var plain = ""
  for each in name.chars { plain.push_char(plain_form(each)) }
  if plain == name { [plain] } else { [name, plain] }
}

// A trademark sign ends a word, though NFKC would add two letters to it.
fn plain_form(character: Char) -> Char {
  if character is '™' | '℠' { return ' ' }
  if disguised.has(character) { '\'' } else { character }
}

pub fn is_apostrophe(character: Char) -> Bool { character is '\'' | '‘' | '’' | 'ʻ' | 'ʼ' }

// A key drops these without ending a word, as in O'Brien.
pub fn is_silent(character: Char) -> Bool {
  is_apostrophe(character) or unicode.is_default_ignorable(character)
}

pub fn is_separator(character: Char) -> Bool {
  character.is_space() or unicode.is_punctuation_or_symbol(character)
}
