// A language's words, and the pairs of them that differ in just one sound.
import ./inventory { SoundId }

pub data Word { spelling: Text, meanings: List<Text> = [] }

// Words are keyed by their sounds, so those that sound alike are one word with several meanings.
pub data Lexicon { words: Map<List<SoundId>, Word> = Map() }

// Two words, given by their sounds, that differ only at one position.
pub data Pair { first: List<SoundId>, second: List<SoundId>, position: Size }

pub spec fn is_pair(lexicon: Lexicon, pair: Pair, sound: SoundId, other: SoundId) -> Bool {
  lexicon.words.has(pair.first)
    and lexicon.words.has(pair.second)
    and pair.position < pair.first.size == pair.second.size
    and pair.first[pair.position] == sound
    and pair.second[pair.position] == other
    and every at in 0..pair.first.size {
      (pair.first[at] != pair.second[at]) == (at == pair.position)
    }
}

// Returns the pairs whose first word has `sound` where the second has `other`.
pub fn Lexicon.pairs(self, sound: SoundId, other: SoundId) -> List<Pair> {
  require sound != other
  claim every pair in result { is_pair(self, pair, sound, other) }
  claim every pair: Pair {
    if is_pair(self, pair, sound, other) { result.has(pair) }
  }

  // No two words are paired twice.
  claim result.all_distinct(pair => (pair.first, pair.second))

  var pairs = List<Pair>()
  for first, _ in @words {
    invariant every pair: Pair {
      if is_pair(self, pair, sound, other) and not _rest.has(pair.first) { pairs.has(pair) }
    }

    invariant every pair in pairs { not _rest.has(pair.first) }

    if first.has(sound) { pairs.append(@pairs_from(first, sound, other)) }
  }

  pairs
}

fn Lexicon.pairs_from(self, first: [SoundId], sound: SoundId, other: SoundId) -> List<Pair> {
  proved require sound != other and @words.has(first)
  claim every pair in result { is_pair(self, pair, sound, other) }
  claim every pair: Pair {
    if is_pair(self, pair, sound, other) and pair.first == first { result.has(pair) }
  }

  claim every pair in result { pair.first == first }
  claim result.all_distinct(pair => (pair.first, pair.second))

  var pairs = List<Pair>()
  for position, found in first {
    invariant every pair: Pair {
      if is_pair(self, pair, sound, other) and pair.first == first and pair.position < position {
        pairs.has(pair)
      }
    }

    invariant every pair in pairs { pair.position < position }

    if found != sound { continue }
    var second = copy first
    second[position] = other
    if @words.has(second) { pairs.push(Pair { first, second, position }) }
  }

  pairs
}
