// Splits a written word into its sounds.
part spelling_proofs

import ./inventory { Inventory, SoundId }

// No run of sounds spells the text beyond byte `at`.
pub data Unspellable { at: Size }

spec fn letters(inventory: Inventory, sound: Int) -> [u8] {
  if 0 <= sound < inventory.sounds.size { inventory.sounds[sound].spelling.bytes } else { [] }
}

pub spec fn spelled(inventory: Inventory, sounds: [SoundId]) -> [u8] {
  sounds.flat_map(sound => letters(inventory, sound))
}

pub spec fn is_readable(inventory: Inventory, text: [u8]) -> Bool {
  decreases text.size

  text.size == 0 or any sound in 0..inventory.sounds.size {
    start = letters(inventory, sound)
    start.size > 0 and start.is_prefix_of(text) and is_readable(inventory, text[start.size..])
  }
}

// Says that the text begins with this sound, and that the rest can be read.
spec fn can_begin(inventory: Inventory, text: [u8], sound: Int) -> Bool {
  start = letters(inventory, sound)
  start.size > 0 and start.is_prefix_of(text) and is_readable(inventory, text[start.size..])
}

// The longest of the first `count` sounds that can begin the text.
spec fn first_sound(inventory: Inventory, text: [u8], count: Size) -> SoundId? {
  claim if result is some(sound) {
    sound < count and can_begin(inventory, text, sound) and every other in 0..count {
      if can_begin(inventory, text, other) {
        letters(inventory, other).size < letters(inventory, sound).size
          or (letters(inventory, other).size == letters(inventory, sound).size and other >= sound)
      }
    }
  } else {
    every other in 0..count { not can_begin(inventory, text, other) }
  }

  if count == 0 { return none }
  last = count - 1
  best = first_sound(inventory, text, last)
  if not can_begin(inventory, text, last) { return best }
  earlier = best else return last
  if letters(inventory, earlier).size < letters(inventory, last).size { last } else { earlier }
}

// At each point this takes the longest spelling that lets the rest be read. So with the sounds t,
// ts and sh but no h, "tsa" begins with ts, and "tsha" with t and sh.
pub spec fn reading(inventory: Inventory, text: [u8]) -> [SoundId] {
  decreases text.size

  first = first_sound(inventory, text, inventory.sounds.size) else return []
  [first] + reading(inventory, text[letters(inventory, first).size..])
}

// Says that no two or more sounds in a row have the letters of a single sound, as s and h have
// sh's.
spec fn splits_no_sound(inventory: Inventory, sounds: [SoundId]) -> Bool {
  every start in 0..sounds.size {
    every end in start + 2..=sounds.size {
      every sound in 0..inventory.sounds.size {
        letters(inventory, sound) != spelled(inventory, sounds[start..end])
      }
    }
  }
}

// Returns the text's `reading`. It looks for the longest sound, and goes back from a dead end.
pub fn split(inventory: Inventory, text: [u8]) -> List<SoundId> {
  claim succeeds == is_readable(inventory, text)
  claim if succeeds { result == reading(inventory, text) }

  // A word that any sounds spell is never refused.
  claim every sounds: List<SoundId> {
    if spelled(inventory, sounds) == text { succeeds }
  }

  // The sounds exist, and spell the word exactly.
  claim if succeeds {
    (every sound in result { sound < inventory.sounds.size }) and spelled(inventory, result) == text
  }

  // A sound that's spelled with several letters is never read as several sounds.
  claim if succeeds { splits_no_sound(inventory, result) }
  claim terminates

  prove every sounds: List<SoundId> { is_readable(inventory, spelled(inventory, sounds)) } by {
    spelled_is_readable(inventory, sounds)
  }

  proof reading_spells(inventory, text)
  proof reading_splits_no_sound(inventory, text)

  var sounds = List<SoundId>(), at = 0, furthest = 0
  var is_dead_end = List.filled(text.size + 1, false)
  while at < text.size {
    // Going forward or back, the sounds so far spell just what has been read.
    invariant 0 <= at <= text.size and spelled(inventory, sounds) == text[..at]
    invariant is_on_track(inventory, text, sounds)
    invariant are_dead_ends(inventory, text, is_dead_end)
    invariant every end in 0..=sounds.size {
      is_dead_end.get(spelled(inventory, sounds[..end]).size) == false
    }

    invariant every sound in sounds { letters(inventory, sound).size > 0 }
    decreases (is_dead_end.count(is_dead => not is_dead), text.size - at)

    if longest_sound(inventory, text[at..], is_dead_end[at..]) is some(sound) {
      sounds.push(sound)
      at += inventory.spelling(sound).size
      furthest = max(furthest, at)
    } else {
      is_dead_end[at] = true
      last = sounds.pop() else fail Unspellable { at: furthest }
      at -= inventory.spelling(last).size
    }
  }

  sounds
}

// Returns the longest sound that begins the text and doesn't stop at a dead end.
fn longest_sound(inventory: Inventory, text: [u8], is_dead_end: [Bool]) -> SoundId? {
  proved require are_dead_ends(inventory, text, is_dead_end)

  spec right = first_sound(inventory, text, inventory.sounds.size)
  claim if result is some(sound) {
    start = letters(inventory, sound)
    start.size > 0
      and start.is_prefix_of(text)
      and not is_dead_end[start.size]
      and if can_begin(inventory, text, sound) { right == sound }
  } else {
    right is none
  }

  var longest: SoundId? = none, longest_size = 0
  for id, sound in inventory.sounds {
    invariant if longest is some(best) {
      best < id
        and longest_size == letters(inventory, best).size > 0
        and letters(inventory, best).is_prefix_of(text)
        and not is_dead_end[longest_size]
    } else {
      longest_size == 0
    }

    invariant every other in 0..id {
      if can_begin(inventory, text, other) {
        longest is some(best)
          and (letters(inventory, other).size < longest_size
            or (letters(inventory, other).size == longest_size and other >= best))
      }
    }

    size = sound.spelling.size
    if size > longest_size and text.starts_with(sound.spelling) and not is_dead_end[size] {
      (longest, longest_size) = (id, size)
    }
  }

  longest
}
