// The rules for the word list, as the claims state them. None of this runs.
part of word_file

// Says that the entry's word is there, with its meaning if it has one.
spec fn is_kept(words: Map<List<SoundId>, Word>, entry: Entry, inventory: Inventory) -> Bool {
  words.get(dotted_reading(entry.first_word, inventory)) is some(word)
    and (entry.rest.is_empty() or word.meanings.has(entry.rest))
}

// Says that each word is spelled as an entry with its sounds is, and has only such entries'
// meanings.
spec fn are_from(words: Map<List<SoundId>, Word>, entries: [Entry], inventory: Inventory) -> Bool {
  every sounds, word in words {
    dotted_reading(word.spelling, inventory) == sounds
      and (any entry in entries { entry.first_word == word.spelling })
      and every meaning in word.meanings {
        any entry in entries {
          entry.rest == meaning and dotted_reading(entry.first_word, inventory) == sounds
        }
      }
  }
}

spec fn bad_lines(entries: [Entry], inventory: Inventory) -> [Int] {
  entries.filter(entry => not is_word(entry.first_word, inventory)).map(entry => entry.line_number)
}

// A dot keeps the letters on its two sides from being read as one sound.
spec fn dotted_reading(written: [u8], inventory: Inventory) -> [SoundId] {
  written.parts('.').flat_map(part => spelling.reading(inventory, part))
}

spec fn is_word(written: [u8], inventory: Inventory) -> Bool {
  (every part in written.parts('.') { spelling.is_readable(inventory, part) })
    and any byte in written { byte != '.' }
}

proof fn parts_hold_the_letters(written: [u8]) {
  decreases written.size
  claim written.parts('.').flat_map(part => part) == written.filter(byte => byte != '.')

  end = written.find_or_end('.')
  prove written[..end].filter(byte => byte != '.') == written[..end]
  if end < written.size { parts_hold_the_letters(written[end + 1..]) }
}
