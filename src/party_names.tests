import random
import server/db
import ./conflicts { Sieve }
import ./letters { disguised_marks, has_rare_letter }
import ./name_model

// Whatever matches has to get through the sieve too.
fn is_same_party(first: Str, second: Str) -> Bool {
  (ours, theirs) = (PartyName(first), PartyName(second))
  if not ours.matches(theirs) { return false }

  expect Sieve([ours]).may_match(second) and Sieve([theirs]).may_match(first)
  true
}

test "a party is recognized however its name is typed" {
  expect is_same_party("María López", "LOPEZ,  Maria")
  expect is_same_party("María López", "Mari\u{301}a\u{a0}Lo\u{200b}pez ")
  expect is_same_party("Acme, L.L.C.", "acme llc")
  expect is_same_party("O’Brien, Pat", "Pat OBrien")
  expect is_same_party("Ana De La Cruz", "Ana Delacruz")
  expect is_same_party("Smith-Jones, Al", "Al Smith Jones")
  expect is_same_party("王 伟", "王伟")
  expect is_same_party("Иванов Пётр", "петр иванов")
}

test "initials and a company's form are often left out" {
  expect is_same_party("Acme", "The Acme Company, L.L.C.")
  expect is_same_party("Bolt & Sons, Inc.", "Bolt and Sons")
  expect is_same_party("López, María E.", "Maria Lopez")
  expect not is_same_party("A. B.", "C. D.")
  expect not is_same_party("State", "State Farm, Inc.")
}

test "other names are other parties" {
  expect not is_same_party("María López", "Mario López")
  expect not is_same_party("Amy Lee", "May Lee")
  expect not is_same_party("王伟", "王芳")
}

test "a word that has stopped counting doesn't undo a match by key" {
  expect is_same_party("Acme PLC", "The AcmePLC")
  expect is_same_party("LP", "LP, Inc.")
  expect not is_same_party("LP", "PLC")
}

test "an apostrophe is read as a space and as nothing, however it's typed" {
  name = "Ana D{each("'", "’", "ʼ", "`", "´")}Angelo"
  expect is_same_party(name, "Ana Dangelo Ruiz")
  expect is_same_party(name, "Ana D Angelo Ruiz")
}

// Unicode calls these letters, though they're written as an apostrophe or an accent is.
fn looks_like_a_mark(character: Char) -> Bool {
  character is '\u{2b9}'..='\u{2bf}' | '\u{2c6}'..='\u{2cb}' | '\u{a78b}' | '\u{a78c}'
}

// Such as Ⓐ, № and ㈱, and the marks that make one Japanese syllable into another.
fn is_part_of_a_word(character: Char) -> Bool {
  spelled = unicode.nfkc("{character}").char_list()
  character is '゛' | '゜' or spelled.any(each => unicode.is_letter(each) or each.is_digit())
}

test "every mark of punctuation, and every loose accent, is read as a space and as nothing" {
  set_time_limit(120s)
  marks = List.filled_by(0x10000, number => Char.of(u32(number)) else 'a').filter(each => {
    looks_like_a_mark(each)
      or (unicode.is_punctuation_or_symbol(each) and not is_part_of_a_word(each))
  })

  expect marks.size > 3_000
  for other in ["Ana Delrio Ruiz", "Ana Del Rio Ruiz"] {
    expect marks.filter(mark => not is_same_party("Ana Del{mark}Rio", other)) == []
  }
}

test "case doesn't count, for any character that has one" {
  set_time_limit(120s)
  var cased = 0, missed = List<Char>()
  for number in 0..0x20000 {
    character = Char.of(u32(number)) else continue
    plain = unicode.nfkc("{character}")
    if unicode.upper(plain) == unicode.lower(plain) { continue }

    // conflicts.stet counts on this.
    folded = Folding.every_letter.of(plain)
    expect folded == Folding.common_letters.of(plain) or not folded.is_ascii()

    cased += 1
    for typed in ["{character}", unicode.nfd("{character}")] {
      for other in [unicode.upper(plain), unicode.lower(plain)] {
        // These match by their words, by their spelling as typed, and by it in alphabetical order.
        if not is_same_party("Ana B{typed}d", "ANA B{other}D RUIZ")
            or not is_same_party("Del B{typed}d", "DELB{other}D")
            or not is_same_party("Del Rio, B{typed}d", "DELRIO, B{other}D") {
          _ = missed.push_unique(character)
        }
      }
    }
  }

  expect cased > 2_800
  expect missed.size == 0
}

test "a match that hangs on a rare capital still holds" {
  expect is_same_party("Nɑh NⱭH", "Nɑh NⱭH Casino")
  expect is_same_party("Ɑna Ива", "ИваⱭna")
}

test "a trademark sign ends a word" {
  expect is_same_party("Acme{each("™", "℠", "®")}{each("", " ")}Foods", "Acme Foods Stores")
}

test "an initial is one letter of any alphabet" {
  initial = each("E", "É", "Æ", "Ọ\u{301}", "И", "ع")
  expect is_same_party("Ana {initial}. Ruiz", "Ana Ruiz Soto")
  expect not is_same_party("{initial}. Ruiz", "{initial}. Ruiz Soto")
}

test "a digit, or one character of Chinese or Korean, is a word" {
  expect is_same_party("7-Eleven", "7 Eleven Stores")
  expect not is_same_party("Union Local 5", "Transit Union Local 6")
  expect is_same_party("王 伟", "王 伟 先生")
  expect is_same_party("김 민수", "김 민수 박사")
  expect not is_same_party("김 민수", "이 민수")
}

// conflicts.stet counts on this.
test "every word is in the first key, and has nothing that `like` would misread" (
  first: Text,
  second: Text,
) {
  gaps: List<Text> = ["", " ", "´", "%", "_", "\\", "\u{200b}", "™"]
  for gap in gaps + disguised_marks.char_list().map(mark => "{mark}") {
    typed = "{first}{gap}{second}"
    name = PartyName(typed)
    key = Text(name.keys[0])
    unmarked = without(key, each => disguised_marks.contains("{each}"))
    common = letters.punctuations_of(typed).flat_map(text => readings_of(text, :common_letters))
    for reading in common {
      expect reading.all(word => key.contains(word)) or reading.all(word => unmarked.contains(word))
    }

    // A name with a rare letter is found by that instead.
    expect has_rare_letter(typed) or name.readings.all(reading => common.has(reading))
    expect common.all(reading => name.readings.has(reading))
    for reading in name.readings { expect reading.all(word => db.escape_like(word) == word) }
  }
}

test "a name always matches itself" (name: Text) { expect is_same_party(name, name) }

test "names match just when a plain model says so" (seed: Int) {
  var rng = random.new(seed)
  names = name_model.alike(edit rng, 6)
  for first in names {
    expect (first, names.filter(second => is_same_party(first, second)))
      == (first, names.filter(second => name_model.is_match(first, second)))
  }
}

test "a name's keys are still those that were saved for it" (seed: Int) {
  var rng = random.new(seed)
  for name in name_model.alike(edit rng, 6) {
    expect PartyName(name).keys == name_model.saved_keys(name).map(key => PartyKey(key))
  }
}
