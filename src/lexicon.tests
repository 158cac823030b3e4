import ./sound_file
import ./word_file

const spellings = ["s", "h", "sh", "t", "a"]

fn pairs_in(words: Str, sound: Str, other: Str) -> List<Text> {
  lexicon = word_file.parse(words.replace(" ", "\n"), sound_file.parse(spellings.join("\n")))
  id = spellings.find(sound) else panic("no {sound}")
  other_id = spellings.find(other) else panic("no {other}")
  lexicon.pairs(id, other_id).map(pair => {
    "{lexicon.words[pair.first].spelling}~{lexicon.words[pair.second].spelling}"
  })
}

test "a two-letter sound takes one position" {
  expect pairs_in("asha ata asa as.ha at.ha", "sh", "t") == ["asha~ata"]
  expect pairs_in("asha ata asa as.ha at.ha", "s", "t") == ["asa~ata", "as.ha~at.ha"]
}

test "words that differ twice, or in length, or not at all, aren't a pair" {
  expect pairs_in("sas tat ta sa.s sasa", "s", "t").is_empty()
  expect pairs_in("sat tas", "s", "t").is_empty()
}

test "a word may be in a pair at each of its positions" {
  expect pairs_in("sas tas sat", "s", "t") == ["sas~tas", "sas~sat"]
}

type FewSounds = Int where 0 <= it < 3

test "the pairs agree with comparing every two words" (drawn: List<List<FewSounds>>) {
  var words = Map<List<SoundId>, Word>()
  for sounds in drawn.first_items(30) {
    words[List<SoundId>.filled_by(min(sounds.size, 3), at => sounds[at])] = Word { spelling: "" }
  }

  var expected = List<(List<SoundId>, List<SoundId>)>()
  for a, _ in words {
    for b, _ in words {
      if a.size != b.size { continue }
      differences = List.filled_by(a.size, at => (a[at], b[at])).filter(((x, y)) => x != y)
      if differences == [(0, 1)] { expected.push((a, b)) }
    }
  }

  found = Lexicon { words }.pairs(0, 1).map(pair => (pair.first, pair.second))
  expect found.sorted() == expected.sorted()
}
