// Finds the interpreters who have a party as a private client. party_names.stet decides each match,
// but reading thousands of names is slow. So the shortcuts here first rule out most of those that
// can't match, and none that could.
//
// They rest on this. If a name matches a party, then at least one of these is true:
//
// 1. It shares a key with the party.
// 2. It shares two words with the party, or their only one. Its first key has all of its words, so
//    that fits one of the party's `key_patterns`.
// 3. The same, but a word was read with a disguised mark taken out. Keys keep those marks, so the
//    first key fits once they're removed.
// 4. It has a rare letter. It may then match by a word that's folded further than its first key is,
//    or by a key that wasn't saved with it.
import sql { Row }
import unicode
import server/db { Tx }
import server/row
import ./access
import ./facts { Work, WorkKind }
import ./letters { Folding }
import ./listings { Account }
import ./party_index { PartyIndex }
import ./party_names { PartyName }

// For each interpreter who has any, one entry of private work that matches a party. Their own
// name counts as such an entry, so it rules them out, and is hidden, just as a client is.
pub type Conflicts { entries: Map<Int, Work> = Map() }

pub fn Conflicts.is_empty(self) -> Bool { @entries.is_empty() }

pub fn Conflicts.work_of(self, id: Int) -> List<Work> {
  if @entries.get(id) is some(work) { [work] } else { [] }
}

fn Conflicts.add_if_party(edit self, id: Int, typed: Str, parties: PartyIndex) {
  if @entries.has(id) { return }

  party = PartyName(typed)
  if parties.has_match(party) { @entries[id] = Work { party, kind: :private } }
}

// How many names a request has the memory and the CPU time to read at once.
pub const batch_size = 500

data Declared is Row { interpreter_id: Int, party: Text }

pub fn find(edit tx: Tx, parties: PartyIndex, accounts: [Account]) -> Conflicts {
  var found = Conflicts {}
  sieve = Sieve(parties.names)
  for account in accounts {
    if sieve.may_match(account.name) { found.add_if_party(account.id, account.name, parties) }
  }

  likely = work_that_may_match(edit tx, parties, accounts.map(account => account.id))
  for batch in likely.chunks(batch_size) {
    for entry in tx.all<Declared>(
      "select interpreter_id, party from {access.all_earlier_work()} where id = any({batch})"
    ) {
      found.add_if_party(entry.interpreter_id, entry.party, parties)
    }
  }

  found
}

// ## The shortcut for clients, whose keys are saved

// These are regular expressions.
const any_disguised_mark: Text = "[{letters.disguised_marks}]"

const any_rare_letter: Text =
  "[{letters.rare_letters.map(((first, last)) => "{first}-{last}").join("")}]"

// Returns the ids of these interpreters' private work that passes one of the four tests above.
fn work_that_may_match(edit tx: Tx, parties: PartyIndex, ids: [Int]) -> List<Int> {
  (keys, patterns) = (parties.keys.keys(), key_patterns(parties.names))

  // Folding a rare letter further never gives ASCII, so the fourth test is seldom needed.
  may_differ_in_case = not keys.all(key => Text(key).is_ascii())
  row.required(tx.one<List<Int>>("""
    select coalesce(array_agg(id), '\{}') from {access.all_earlier_work()}
    where interpreter_id = any({ids}) and kind = {WorkKind.private}
      and (party_keys[1] like any({patterns}) or party_keys && {keys}::text[]
        or (party_keys[1] ~ {any_disguised_mark}
          and translate(party_keys[1], {letters.disguised_marks}, '') like any({patterns}))
        or ({may_differ_in_case} and party ~ {any_rare_letter}))
    """))
}

// With more patterns than this, it's quicker to read every name than to try them.
const max_patterns = 200

// Returns patterns for SQL's `like`.
fn key_patterns(names: [PartyName]) -> List<Text> {
  patterns =
    Set.of(names.flat_map(name => name.readings.flat_map(each => patterns_of(each.keys()))))
  if patterns.size > max_patterns { ["%"] } else { patterns.keys() }
}

// Each pattern asks for two of the words. A long name has too many pairs, so it asks for just one.
fn patterns_of(words: [Text]) -> List<Text> {
  if words.size is not 2..=5 { return words.map(word => "%{word}%") }
  words.flat_map(first => words.filter(word => word != first).map(second => "%{first}%{second}%"))
}

// ## The shortcut for interpreters' own names, which have no saved keys

// A name that passes one of the first three tests has every letter of a party's key or pattern.
// Checking its letters is ten times quicker than reading it.
pub type Sieve { wanted: List<u64> }

pub fn Sieve.new(parties: [PartyName]) -> Sieve {
  keys = parties.flat_map(name => name.keys.map(key => Text(key)))
  Sieve { wanted: (keys + key_patterns(parties)).map(text => bytes_in(text.replace("%", ""))) }
}

pub fn Sieve.may_match(self, typed: Str) -> Bool {
  found = bytes_in(Folding.common_letters.of(unicode.nfkc(typed)))
  @wanted.any(bits => (bits & found) == bits) or letters.has_rare_letter(typed)
}

// Returns a bit for each byte. Some bytes share one.
fn bytes_in(text: Str) -> u64 {
  var bits: u64 = 0
  for byte in text.bytes { bits |= u64(1) << (byte % 64) }
  bits
}
