// Reads the word list. Each line is a word and then any meaning, as in "shala river".
import ./inventory { Inventory, SoundId }
import ./lexicon { Lexicon, Word }
import ./lines { BadLine }
import ./spelling

pub fn parse(text: Str, inventory: Inventory) -> Lexicon {
  var words = Map<List<SoundId>, Word>()
  lines.for_each_entry(text, entry => {
    (written, meaning) = lines.cut_first_word(entry)
    edit word = words.get_or_insert(sounds_of(written, inventory), Word { spelling: written })
    if not meaning.is_empty() { word.meanings.push_unique(meaning) }
  })

  Lexicon { words }
}

// A dot keeps the letters on its two sides from being read as one sound.
fn sounds_of(written: Str, inventory: Inventory) -> List<SoundId> {
  var sounds = List<SoundId>()
  for part in written.split('.') {
    part_sounds = spelling.split(inventory, part) catch stuck {
      fail BadLine { message: "in {written}, no sound matches the start of {part[stuck.at..]}" }
    }

    sounds.append(part_sounds)
  }

  if sounds.is_empty() {
    fail BadLine { message: "expected a word, but found only dots" }
  }

  sounds
}
