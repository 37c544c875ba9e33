// Recognizes a party in names that different people typed, by the rule in NOTES.md. Missing a
// conflict of interest is worse than passing over an interpreter, so this errs toward a match.
import text_search
import unicode
import ./rules

pub type PartyKey = distinct Text

// The words that count, in one way of reading a name.
pub type Reading = Set<Text>

pub data PartyName { keys: List<PartyKey>, readings: List<Reading> }

// Folding every letter can merge two words or change their order, and so lose a match. So it only
// adds to a name's keys and readings.
pub fn PartyName.new(typed: Str) -> PartyName {
  var name = PartyName {
    keys: keys_of(typed, :common_letters),
    readings: readings_of(typed, :common_letters),
  }

  if has_rare_letter(typed) {
    for key in keys_of(typed, :every_letter) { _ = name.keys.push_unique(key) }
    for reading in readings_of(typed, :every_letter) { _ = name.readings.push_unique(reading) }
  }

  name
}

pub fn PartyName.matches(self, other: PartyName) -> Bool {
  claim result == rules.names_match(self, other)

  @keys.any(key => other.keys.has(key)) or @readings.any(ours => {
    other.readings.any(theirs => stands_for(ours, theirs) or stands_for(theirs, ours))
  })
}

// Returns each reading as its words with spaces between them, which is how the database's rules
// take it. If a name comes to lose a reading, a migration has to clear those that were saved.
pub fn PartyName.saved_readings(self) -> List<Text> {
  @readings.map(reading => reading.keys().join(" "))
}

// A single word doesn't stand for a longer name.
fn stands_for(part: Reading, whole: Reading) -> Bool {
  whole.has_all(part) and (part.size >= 2 or (part.size == 1 and part.has_all(whole)))
}

// ## Keys

const filler_in_keys: List<Text> = [
  "and", "co", "company", "corp", "corporation", "inc", "incorporated", "limited", "llc", "llp",
  "ltd", "the",
]

// Case, accents and punctuation never count. The first key also ignores spacing, the second the
// order of the words, and the third that order along with initials and words such as "Inc".
// Each entry of work is saved with its keys and found by them, so a change here needs a migration.
fn keys_of(name: Str, folding: Folding) -> List<PartyKey> {
  plain = without(folding.of(unicode.nfkc(name)), is_silent)
  words = unicode.split_where(plain, character => is_separator(character))
  sorted = words.sorted()
  var keys: List<PartyKey> = [PartyKey(words.join("")), PartyKey(sorted.join(""))]
  essential = sorted.filter(word => word.size > 1 and not filler_in_keys.any(each => each == word))
  if not essential.is_empty() { keys.push(PartyKey(essential.join(""))) }
  keys
}

// ## Readings

const filler: Set<Text> = Set.of(filler_in_keys + ["gmbh", "lp", "plc", "pllc"])

// A name is read as it is, and again if it has marks that people would take for punctuation. So the
// readings that an earlier build saved for it are still among its readings.
fn readings_of(name: Str, folding: Folding) -> List<Reading> {
  var readings = readings_as_typed(name, folding)
  if name.is_ascii() { return readings }

  var plain = ""
  for each in name.chars { plain.push_char(plain_form(each)) }

  if plain != name {
    for reading in readings_as_typed(plain, folding) { _ = readings.push_unique(reading) }
  }

  readings
}

// Reads a name with its punctuation as spaces, and with it taken out if that's any different.
fn readings_as_typed(name: Str, folding: Folding) -> List<Reading> {
  // An acute accent is often typed for an apostrophe, and NFKC would make a space of it.
  text = unicode.nfkc(name.replace("´", "'"))
  spaced = reading_of(
    unicode.split_where(text, each => is_separator(each) or is_apostrophe(each)),
    folding,
  )
  joined = reading_of(unicode.words(text), folding)
  if spaced == joined { [spaced] } else { [spaced, joined] }
}

fn reading_of(typed_words: [Str], folding: Folding) -> Reading {
  var reading = Set<Text>()
  for typed in typed_words {
    word = letters_of(folding.of(typed))

    // Folding takes a loose accent off an initial, but makes two letters of Æ.
    if is_initial(word) or is_initial(letters_of(typed)) { continue }
    if not word.is_empty() and not filler.has(word) { reading.put(word) }
  }

  reading
}

// In Chinese, Japanese and Korean, one character can be a whole name.
fn is_initial(word: Str) -> Bool {
  (first, size) = word.bytes.decode_char(0) else return false
  size == word.size
    and unicode.is_letter(first)
    and unicode.script(first) is not :han | :hangul | :hiragana | :katakana
}

// ## Case

// Which letters lose their case. Accents are taken off either way.
type Folding = common_letters | every_letter

fn Folding.of(self, text: Str) -> Text {
  match self {
    :common_letters => text_search.fold(text)
    :every_letter => text_search.fold(unicode.fold_full(text))
  }
}

// These ranges have each letter whose case `text_search.fold` doesn't know, and some neighbors.
pub const rare_letters: List<(Char, Char)> = [
  ('\u{184}', '\u{19c}'),
  ('\u{1a2}', '\u{1a7}'),
  ('\u{1b8}', '\u{1bc}'),
  ('\u{1f6}', '\u{1f7}'),
  ('\u{345}', '\u{37f}'),
  ('\u{3cf}', '\u{3ff}'),
  ('\u{10a0}', '\u{10cd}'),
  ('\u{13f8}', '\u{13fd}'),
  ('\u{1c80}', '\u{1c89}'),
  ('\u{1f80}', '\u{1ffc}'),
  ('\u{2132}', '\u{2183}'),
  ('\u{2c00}', '\u{2cf2}'),
  ('\u{a640}', '\u{a7f5}'),
  ('\u{ab70}', '\u{abbf}'),
  ('\u{10400}', '\u{1d7ca}'),
]

pub fn has_rare_letter(name: Str) -> Bool {
  not name.is_ascii()
    and name.chars.any(each => rare_letters.any(((first, last)) => first <= each <= last))
}

// ## Characters

fn letters_of(word: Str) -> Text { without(word, each => is_silent(each) or is_separator(each)) }

fn without(text: Str, is_dropped: fn(Char) -> Bool) -> Text {
  var kept = ""
  for character in text.chars {
    if not is_dropped(character) { kept.push_char(character) }
  }

  kept
}

// People type these as apostrophes and accents, but to Unicode they're letters or spaces.
pub const disguised_marks: Text = "Ꞌꞌʹʽʾʿˆˇˈˉˊ¨¯¸˘˙˚˛˜‗‾﹉﹊﹋﹌￣\u{2ba}\u{2cb}\u{2dd}"
  + "\u{384}\u{385}\u{1fbd}\u{1fbf}\u{1fc0}\u{1fc1}\u{1fcd}\u{1fce}\u{1fcf}"
  + "\u{1fdd}\u{1fde}\u{1fdf}\u{1fed}\u{1fee}\u{1ffd}\u{1ffe}"

const disguised: Set<Char> = Set.of(disguised_marks.char_list())

// A trademark sign ends a word, though NFKC would add two letters to it.
fn plain_form(character: Char) -> Char {
  if character is '™' | '℠' { return ' ' }
  if disguised.has(character) { '\'' } else { character }
}

fn is_apostrophe(character: Char) -> Bool { character is '\'' | '‘' | '’' | 'ʻ' | 'ʼ' }

// A key drops these without ending a word, as in O'Brien.
fn is_silent(character: Char) -> Bool {
  is_apostrophe(character) or unicode.is_default_ignorable(character)
}

fn is_separator(character: Char) -> Bool {
  character.is_space() or unicode.is_punctuation_or_symbol(character)
}
