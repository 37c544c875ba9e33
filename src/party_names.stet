// Recognizes a party in names that different people typed, by the rule in NOTES.md. Missing a
// conflict of interest is worse than passing over an interpreter, so this errs toward a match.
import unicode
import ./letters { Folding, is_apostrophe, is_separator, is_silent }
import ./rules

// A name's words run together, in one way of spelling it.
pub type PartyKey = distinct Text

// The words that count, in one way of reading a name.
pub type Reading = Set<Text>

pub data PartyName { keys: List<PartyKey>, readings: List<Reading> }

// Where it's unclear what was meant, a name is taken in every way, and any of them may match.
pub fn PartyName.new(typed: Str) -> PartyName {
  foldings = letters.foldings_for(typed)
  PartyName { keys: all_keys(typed, foldings), readings: all_readings(typed, foldings) }
}

pub fn PartyName.matches(self, other: PartyName) -> Bool {
  claim result == rules.names_match(self, other)

  @keys.any(key => other.keys.has(key)) or @readings.any(ours => {
    other.readings.any(theirs => stands_for(ours, theirs) or stands_for(theirs, ours))
  })
}

// Returns each reading as its words with spaces between them, which is how the database's rules
// take it. If a name comes to lose a reading, a migration has to clear those that were saved.
pub fn PartyName.saved_readings(self) -> List<Text> {
  @readings.map(reading => reading.keys().join(" "))
}

// A single word doesn't stand for a longer name.
fn stands_for(part: Reading, whole: Reading) -> Bool {
  whole.has_all(part) and (part.size >= 2 or (part.size == 1 and part.has_all(whole)))
}

// ## Words that don't count

// Readings leave out every filler. Keys have to stay as they were saved, so they keep a few.
type Filler = always | in_readings

table filler(word: Str) -> Filler? {
  "and" or "the"                               => :always
  "co" or "company" or "corp" or "corporation" => :always
  "inc" or "incorporated"                      => :always
  "limited" or "llc" or "llp" or "ltd"         => :always
  "gmbh" or "lp" or "plc" or "pllc"            => :in_readings
  else                                         => none
}

// In Chinese, Japanese and Korean, one character can be a whole name.
fn is_initial(word: Str) -> Bool {
  (first, size) = word.bytes.decode_char(0) else return false
  size == word.size
    and unicode.is_letter(first)
    and unicode.script(first) is not :han | :hangul | :hiragana | :katakana
}

// ## Keys

// Each entry of work is saved with its keys and found by them, so a change here needs a migration.
fn all_keys(typed: Str, foldings: [Folding]) -> List<PartyKey> {
  var keys = keys_of(typed, foldings[0])
  for folding in foldings[1..] {
    for key in take keys_of(typed, folding) { _ = keys.push_unique(key) }
  }

  keys
}

// Case, accents and punctuation never count. The first key also ignores spacing, the second the
// order of the words, and the third that order along with initials and words such as "Inc".
fn keys_of(name: Str, folding: Folding) -> List<PartyKey> {
  plain = without(folding.of(unicode.nfkc(name)), is_silent)
  words = unicode.split_where(plain, character => is_separator(character))
  sorted = words.sorted()
  var keys: List<PartyKey> = [PartyKey(words.join("")), PartyKey(sorted.join(""))]
  essential = sorted.filter(word => word.size > 1 and filler(word) != :always)
  if not essential.is_empty() { keys.push(PartyKey(essential.join(""))) }
  keys
}

// ## Readings

fn all_readings(typed: Str, foldings: [Folding]) -> List<Reading> {
  var readings = List<Reading>()
  punctuations = letters.punctuations_of(typed)
  for folding in foldings {
    for name in punctuations {
      for reading in take readings_of(name, folding) { _ = readings.push_unique(reading) }
    }
  }

  readings
}

// Reads a name with its punctuation as spaces, and with it taken out.
fn readings_of(name: Str, folding: Folding) -> List<Reading> {
  // An acute accent is often typed for an apostrophe, and NFKC would make a space of it.
  text = unicode.nfkc(name.replace("´", "'"))
  spaced = unicode.split_where(text, each => is_separator(each) or is_apostrophe(each))
  [reading_of(spaced, folding), reading_of(unicode.words(text), folding)]
}

fn reading_of(typed_words: [Str], folding: Folding) -> Reading {
  var reading = Set<Text>()
  for typed in typed_words {
    word = letters_of(folding.of(typed))

    // Folding takes a loose accent off an initial, but makes two letters of Æ.
    if is_initial(word) or is_initial(letters_of(typed)) { continue }
    if not word.is_empty() and filler(word) is none { reading.put(word) }
  }

  reading
}

fn letters_of(word: Str) -> Text { without(word, each => is_silent(each) or is_separator(each)) }

fn without(text: Str, is_dropped: fn(Char) -> Bool) -> Text {
  var kept = ""
  for character in text.chars {
    if not is_dropped(character) { kept.push_char(character) }
  }

  kept
}
