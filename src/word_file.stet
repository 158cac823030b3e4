// Reads the word list. Each line is a word and then any meaning, as in "shala river".
import ./inventory { Inventory, SoundId }
import ./lexicon { Lexicon, Word }
import ./lines { BadLine }
import ./spelling

pub fn parse(text: Str, inventory: Inventory) -> Lexicon {
  var words = Map<List<SoundId>, Word>()
  lines.for_each_entry(text, entry => {
    (written, meaning) = lines.cut_first_word(entry)
    edit word = words.get_or_insert(sounds_of(written, inventory), Word { spelling: written })
    if not meaning.is_empty() { word.meanings.push_unique(meaning) }
  })

  Lexicon { words }
}

// A dot keeps the letters on its two sides from being read as one sound.
spec fn dotted_reading(written: [u8], inventory: Inventory) -> [SoundId] {
  written.parts('.').flat_map(part => spelling.reading(inventory, part))
}

spec fn is_word(written: [u8], inventory: Inventory) -> Bool {
  (every part in written.parts('.') { spelling.is_readable(inventory, part) })
    and any byte in written { byte != '.' }
}

fn sounds_of(written: Str, inventory: Inventory) -> List<SoundId> {
  claim succeeds == is_word(written, inventory)
  claim if succeeds { result == dotted_reading(written, inventory) }

  // The sounds exist, and no letter is lost or added.
  claim if succeeds {
    (every sound in result { sound < inventory.sounds.size })
      and spelling.spelled(inventory, result) == written.bytes.filter(byte => byte != '.')
  }

  proof parts_hold_the_letters(written)
  spec parts = written.bytes.parts('.')
  spec var done = 0
  var sounds = List<SoundId>()
  for part in written.split('.') {
    invariant 0 <= done <= parts.size and _rest.remaining() == parts[done..]
    invariant every earlier in parts[..done] { spelling.is_readable(inventory, earlier) }
    invariant sounds == parts[..done].flat_map(earlier => spelling.reading(inventory, earlier))
    invariant spelling.spelled(inventory, sounds) == parts[..done].flat_map(earlier => earlier)
    invariant every sound in sounds {
      sound < inventory.sounds.size and spelling.spelled(inventory, [sound]).size > 0
    }

    proof spelling.reading_spells(inventory, part)
    spec done += 1

    part_sounds = spelling.split(inventory, part) catch stuck {
      fail BadLine { message: "in {written}, no sound matches the start of {part[stuck.at..]}" }
    }

    sounds.append(part_sounds)
  }

  if sounds.is_empty() {
    fail BadLine { message: "expected a word, but found only dots" }
  }

  sounds
}

proof fn parts_hold_the_letters(written: [u8]) {
  decreases written.size
  claim written.parts('.').flat_map(part => part) == written.filter(byte => byte != '.')

  end = written.find_or_end('.')
  prove written[..end].filter(byte => byte != '.') == written[..end]
  if end < written.size {
    parts_hold_the_letters(written[end + 1..])
    prove written == written[..end] + ['.'] + written[end + 1..]
  }
}
