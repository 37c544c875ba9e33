// A hearing's parties, filed so that each of an interpreter's clients, of whom there may be
// thousands, is only compared with a few of them.
import ./party_names { PartyKey, PartyName, Reading }
import ./rules

// For each word, some positions in a list of names.
type Filing { positions: Map<Text, Set<Int>> = Map() }

const nowhere: Set<Int> = Set()

fn Filing.under(self, word: Text) -> read Set<Int> { @positions.get(word) else nowhere }

// Files each position under the words that are listed for it.
fn Filing.new(words: [List<Text>]) -> Filing {
  claim every word: Text, at: Int {
    result.under(word).has(at) == (0 <= at < words.size and words[at].has(word))
  }

  var filing = Filing {}
  for position, listed in words {
    for done, added in listed {
      invariant every word: Text, at: Int {
        filing.under(word).has(at)
          == ((0 <= at < position and words[at].has(word))
            or (at == position and listed[..done].has(word)))
      }

      filing.positions.get_or_insert(added, Set()).add(position)
    }
  }

  filing
}

// Returns the word of each reading that has the fewest names under it.
fn Filing.rarest_words(self, name: PartyName) -> List<Text> {
  claim every reading in name.readings {
    reading.is_empty() or any word in result { reading.has(word) }
  }

  var rarest = List<Text>()
  for next in name.readings {
    if next.keys().min_by(word => @under(word).size) is some(word) { rarest.push(word) }
  }

  rarest
}

pub type PartyIndex {
  pub readonly names: List<PartyName>,
  pub readonly keys: Set<PartyKey>,
  by_word: Filing,
  by_rarest_word: Filing,
}
  claim every key: PartyKey {
    @keys.has(key) == any name in @names { name.keys.has(key) }
  }
  claim every word: Text, at: Int {
    if @by_word.under(word).has(at) or @by_rarest_word.under(word).has(at) { 0 <= at < @names.size }
  }
  claim every at, name in @names {
    every reading in name.readings {
      (every word in reading { @by_word.under(word).has(at) })
        and (reading.is_empty() or any word in reading { @by_rarest_word.under(word).has(at) })
    }
  }

pub fn PartyIndex.new(names: [PartyName]) -> PartyIndex {
  claim identical(result.names[..], names)

  by_word = Filing(names.map(name => name.readings.flat_map(reading => reading.keys())))
  by_rarest_word = Filing(names.map(name => by_word.rarest_words(name)))
  PartyIndex { names, keys: Set.of(names.flat_map(name => name.keys)), by_word, by_rarest_word }
}

// Returns the saved readings of the names that are filed under each rarest word.
pub fn PartyIndex.readings_by_rarest_word(self) -> Map<Text, List<Text>> {
  Map.of(@by_rarest_word.positions.keys(), word => {
    (word, @by_rarest_word.under(word).keys().flat_map(at => @names[at].saved_readings()))
  })
}

// If two readings match, one has all the words of the other, and so has its rarest.
pub fn PartyIndex.has_match(self, client: PartyName) -> Bool {
  claim result == any name in @names { rules.names_match(name, client) }

  client.keys.any(key => @keys.has(key))
    or @by_word.rarest_words(client).any(word => @matches_at(@by_word.under(word), client))
    or client.readings.any(reading => {
      reading.any(word => @matches_at(@by_rarest_word.under(word), client))
    })
}

fn PartyIndex.matches_at(self, positions: Set<Int>, client: PartyName) -> Bool {
  positions.any(at => @names[at].matches(client))
}
