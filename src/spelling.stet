// Splits a written word into its sounds.
import ./inventory { Inventory, SoundId }

// No run of sounds spells the text beyond byte `at`.
pub data Unspellable { at: Size }

spec fn spelled(inventory: Inventory, sounds: [SoundId]) -> [u8] {
  last = sounds.last() else return []
  before = spelled(inventory, sounds[..sounds.size - 1])
  if last < inventory.sounds.size { before + inventory.sounds[last].spelling.bytes } else { before }
}

// At each point this takes the longest spelling that lets the rest be read. So with the sounds t,
// ts and sh but no h, "tsa" begins with ts, and "tsha" with t and sh.
pub fn split(inventory: Inventory, text: [u8]) -> List<SoundId> {
  claim if succeeds { spelled(inventory, result) == text }

  var sounds = List<SoundId>(), at = 0, furthest = 0
  var is_dead_end = List.filled(text.size + 1, false)
  while at < text.size {
    // Going forward or back, the sounds so far spell just what has been read.
    invariant 0 <= at <= text.size and spelled(inventory, sounds) == text[..at]

    if longest_sound(inventory, text[at..], is_dead_end[at..]) is some(sound) {
      sounds.push(sound)
      at += inventory.spelling(sound).size
      furthest = max(furthest, at)
    } else {
      is_dead_end[at] = true
      last = sounds.pop() else fail Unspellable { at: furthest }
      at -= inventory.spelling(last).size
    }
  }

  sounds
}

// Returns the longest sound that begins the text and doesn't stop at a dead end.
fn longest_sound(inventory: Inventory, text: [u8], is_dead_end: [Bool]) -> SoundId? {
  claim if result is some(sound) {
    sound < inventory.sounds.size and text.starts_with(inventory.sounds[sound].spelling)
  }

  var longest: SoundId? = none, longest_size = 0
  for id, sound in inventory.sounds {
    size = sound.spelling.size
    if size > longest_size and text.starts_with(sound.spelling) and not is_dead_end[size] {
      (longest, longest_size) = (id, size)
    }
  }

  longest
}
