// Reads the word list. Each line is a word and then any meaning, as in "shala river".
part word_file_rules

import ./cleaning
import ./inventory { Inventory, SoundId }
import ./lexicon { Lexicon, Word }
import ./lines { BadLine, Entry, Mistake, Mistakes }
import ./spelling

pub fn parse(text: Str, inventory: Inventory) -> Lexicon {
  spec listed = lines.entries(cleaning.for_meanings(text))
  claim succeeds == every entry in listed { is_word(entry.first_word, inventory) }

  // No word or meaning is dropped, and none is made up.
  claim if succeeds {
    every entry in listed { is_kept(result.words, entry, inventory) }
  }

  claim if succeeds { are_from(result.words, listed, inventory) }

  // Every bad line is reported, and no other.
  claim if fails refusal {
    refusal.all.map(mistake => mistake.line_number) == bad_lines(listed, inventory)
  }

  var words = Map<List<SoundId>, Word>(), mistakes = List<Mistake>()
  entries = lines.entries(cleaning.for_meanings(text))
  for at, entry in entries {
    invariant every earlier in entries[..at] {
      if is_word(earlier.first_word, inventory) { is_kept(words, earlier, inventory) }
    }

    invariant are_from(words, entries, inventory)
    invariant mistakes.map(mistake => mistake.line_number) == bad_lines(entries[..at], inventory)

    // This is why a list loads exactly when all of its words can be read.
    invariant mistakes.is_empty()
      == every earlier in entries[..at] { is_word(earlier.first_word, inventory) }

    sounds = sounds_of(entry.first_word, inventory) catch bad {
      mistakes.push(entry.mistake(bad))
      continue
    }

    edit word = words.get_or_insert(sounds, Word { spelling: entry.first_word })
    if not entry.rest.is_empty() { word.meanings.push_unique(entry.rest) }
  }

  if not mistakes.is_empty() { fail Mistakes { all: mistakes } }
  Lexicon { words }
}

fn sounds_of(written: Str, inventory: Inventory) -> List<SoundId> {
  claim succeeds == is_word(written, inventory)
  claim if succeeds { result == dotted_reading(written, inventory) }

  // The sounds exist, and no letter is lost or added.
  claim if succeeds {
    (every sound in result { sound < inventory.sounds.size })
      and spelling.spelled(inventory, result) == written.bytes.filter(byte => byte != '.')
  }

  proof parts_hold_the_letters(written)
  spec parts = written.bytes.parts('.')
  spec var done = 0
  var sounds = List<SoundId>()
  for part in written.split('.') {
    invariant 0 <= done <= parts.size and _rest.remaining() == parts[done..]
    invariant every earlier in parts[..done] { spelling.is_readable(inventory, earlier) }
    invariant sounds == parts[..done].flat_map(earlier => spelling.reading(inventory, earlier))
    invariant spelling.spelled(inventory, sounds) == parts[..done].flat_map(earlier => earlier)
    invariant every sound in sounds {
      sound < inventory.sounds.size and spelling.spelled(inventory, [sound]).size > 0
    }

    proof spelling.reading_spells(inventory, part)
    spec done += 1

    part_sounds = spelling.split(inventory, part) catch stuck {
      fail BadLine { message: "in {written}, no sound matches the start of {part[stuck.at..]}" }
    }

    sounds.append(part_sounds)
  }

  if sounds.is_empty() {
    fail BadLine { message: "expected a word, but found only dots" }
  }

  sounds
}
