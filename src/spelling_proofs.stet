part of spelling

// Says that the text can't be read from any position that's flagged.
spec fn are_dead_ends(inventory: Inventory, text: [u8], is_dead_end: [Bool]) -> Bool {
  is_dead_end.size == text.size + 1 and every at in 0..=text.size {
    if is_dead_end[at] { not is_readable(inventory, text[at..]) }
  }
}

// Says that these sounds begin the text's reading unless they've led to a dead end, and that the
// same goes for those that are left each time that the search goes back.
spec fn is_on_track(inventory: Inventory, text: [u8], sounds: [SoundId]) -> Bool {
  last = sounds.last() else return true
  done = spelled(inventory, sounds)
  last < inventory.sounds.size
    and done.is_prefix_of(text)
    and is_on_track(inventory, text, sounds[..sounds.size - 1])
    and if is_readable(inventory, text[done.size..]) {
      is_readable(inventory, text)
        and reading(inventory, text) == sounds + reading(inventory, text[done.size..])
    }
}

proof fn spelled_is_readable(inventory: Inventory, sounds: [SoundId]) {
  claim is_readable(inventory, spelled(inventory, sounds))

  if not sounds.is_empty() { spelled_is_readable(inventory, sounds[1..]) }
}

pub proof fn reading_spells(inventory: Inventory, text: [u8]) {
  decreases text.size
  claim every sound in reading(inventory, text) { letters(inventory, sound).size > 0 }
  claim if is_readable(inventory, text) { spelled(inventory, reading(inventory, text)) == text }

  if first_sound(inventory, text, inventory.sounds.size) is some(first) {
    reading_spells(inventory, text[letters(inventory, first).size..])
  }
}

// A sound with the letters of the first few would be longer than the first, and could begin too.
proof fn first_sound_is_whole(inventory: Inventory, text: [u8], end: Int, sound: Int) {
  require 2 <= end <= reading(inventory, text).size
  claim letters(inventory, sound) != spelled(inventory, reading(inventory, text)[..end])

  sounds = reading(inventory, text)
  reading_spells(inventory, text)
  spelled_is_readable(inventory, sounds[end..])
  prove text == spelled(inventory, sounds[..end]) + spelled(inventory, sounds[end..])
  prove sounds[..end] == [sounds[0]] + [sounds[1]] + sounds[2..end]
}

proof fn later_sound_is_whole(inventory: Inventory, text: [u8], start: Int, end: Int, sound: Int) {
  require 0 <= start, start + 2 <= end <= reading(inventory, text).size
  decreases start
  claim letters(inventory, sound) != spelled(inventory, reading(inventory, text)[start..end])

  if start == 0 {
    first_sound_is_whole(inventory, text, end, sound)
  } else if first_sound(inventory, text, inventory.sounds.size) is some(first) {
    rest = text[letters(inventory, first).size..]
    later_sound_is_whole(inventory, rest, start - 1, end - 1, sound)
  }
}

proof fn reading_splits_no_sound(inventory: Inventory, text: [u8]) {
  claim splits_no_sound(inventory, reading(inventory, text))

  sounds = reading(inventory, text)
  prove every start in 0..sounds.size {
    every end in start + 2..=sounds.size {
      every sound in 0..inventory.sounds.size {
        letters(inventory, sound) != spelled(inventory, sounds[start..end])
      }
    }
  } by {
    later_sound_is_whole(inventory, text, start, end, sound)
  }
}
