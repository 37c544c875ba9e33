// A plain model of when two names match, written from the rule in NOTES.md, and a way to draw
// names that are alike. It calls nothing in party_names.stet, and only knows the characters below.
import random { Rng }
import ./samples { pick }

// Several of these are parts of others, or two others run together.
const vocabulary: List<Text> = [
  "María", "MARIA", "López", "lopez", "García", "Ann", "Jo", "Joann", "Wal", "Mart", "Walmart", "O",
  "Brien", "OBrien", "U", "S", "US", "É", "7", "Inc", "The", "and", "PLC", "L.P.", "GmbH", "pllc",
]

const gaps: List<Text> = [" ", " ", " ", " ", "-", ", ", ".", ". ", "'", " & "]
const punctuation: List<Text> = ["-", ",", ".", "'", "&"]
const first_forms: Str = "and co company corp corporation inc incorporated limited llc llp ltd the"
const later_forms: Str = "plc pllc lp gmbh"

fn words(name: Str, punctuation_as: Str) -> List<Text> {
  var plain = name.lower_ascii().replace("í", "i").replace("ó", "o").replace("É", "e")
  for mark in punctuation { plain = plain.replace(mark, punctuation_as) }
  plain.words().map(word => Text(word))
}

// What the service has always saved beside a client's name.
pub fn saved_keys(name: Str) -> List<Text> {
  all = words(name.replace("'", ""), " ")
  essential = all.filter(word => word.size > 1 and not first_forms.words().has(word))
  var keys: List<Text> = [all.join(""), all.sorted().join("")]
  if not essential.is_empty() { keys.push(essential.sorted().join("")) }
  keys
}

fn counted(name: Str, punctuation_as: Str) -> List<Text> {
  var found = List<Text>()
  for word in words(name, punctuation_as) {
    is_form = first_forms.words().has(word) or later_forms.words().has(word)
    if not is_form and not (word.size == 1 and word[0].is_letter()) { found.push_unique(word) }
  }

  found
}

pub fn is_match(first: Str, second: Str) -> Bool {
  if saved_keys(first).any(key => saved_keys(second).has(key)) { return true }
  for ours in [counted(first, " "), counted(first, "")] {
    for theirs in [counted(second, " "), counted(second, "")] {
      common = ours.count(word => theirs.has(word))
      if common >= 1 and common == ours.size and common == theirs.size { return true }
      if common >= 2 and (common == ours.size or common == theirs.size) { return true }
    }
  }

  false
}

// Returns ways that people might type one name, with words left out, added, moved and joined.
pub fn alike(edit rng: Rng, count: Size) -> List<Text> {
  whole = List.filled_by(1 + rng.below(4), _ => pick(edit rng, vocabulary))
  List.filled_by(count, _ => {
    var parts = whole.filter(_ => rng.below(4) > 0)
    while parts.is_empty() or (parts.size < 8 and rng.below(3) == 0) {
      parts.insert(rng.below(parts.size + 1), pick(edit rng, vocabulary))
    }

    if rng.below(3) == 0 { parts.swap(0, parts.size - 1) }
    parts[0] + parts[1..].map(part => pick(edit rng, gaps) + part).join("")
  })
}
