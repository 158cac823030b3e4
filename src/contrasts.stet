// Compares one sound with each of the others, by their features and by the words that they tell
// apart.
import ./inventory { Choice, Inventory, SoundId }
import ./lexicon { Lexicon, Pair }

pub data Neighbor {
  sound: SoundId,
  // What's true of the neighbor and not of the opened sound. Their number is the distance.
  differences: List<Choice>,
  // The first word of each pair has the opened sound.
  pairs: List<Pair>,
}

spec fn distance(inventory: Inventory, a: SoundId, b: SoundId) -> Int {
  range_list(0, inventory.features.size).count(feature => {
    inventory.sounds[a].has(feature) != inventory.sounds[b].has(feature)
  })
}

spec fn is_right(
  inventory: Inventory,
  words: Lexicon,
  opened: SoundId,
  neighbor: Neighbor,
) -> Bool {
  neighbor.sound < inventory.sounds.size
    and neighbor.differences.size == distance(inventory, opened, neighbor.sound)
    and every pair: Pair {
      neighbor.pairs.has(pair) == lexicon.is_pair(words, pair, opened, neighbor.sound)
    }
}

// Returns all the other sounds, nearest first. Of those that are as near, one with more pairs comes
// first.
pub fn neighbors(inventory: Inventory, words: Lexicon, opened: SoundId) -> List<Neighbor> {
  require opened < inventory.sounds.size
  claim every sound: SoundId {
    result.any(neighbor => neighbor.sound == sound)
      == (sound < inventory.sounds.size and sound != opened)
  }

  claim every neighbor in result { is_right(inventory, words, opened, neighbor) }
  claim every at in 1..result.size {
    distance(inventory, opened, result[at - 1].sound)
      <= distance(inventory, opened, result[at].sound)
  }

  var found = List<Neighbor>()
  for sound in 0..inventory.sounds.size {
    if sound == opened { continue }
    found.push(Neighbor {
      sound,
      differences: differences(inventory, opened, sound),
      pairs: words.pairs(opened, sound),
    })
  }

  found.sort_by(neighbor => (neighbor.differences.size, -neighbor.pairs.size))
  found
}

fn differences(inventory: Inventory, opened: SoundId, other: SoundId) -> List<Choice> {
  require opened < inventory.sounds.size and other < inventory.sounds.size
  claim result.size == distance(inventory, opened, other)

  var found = List<Choice>()
  for feature in 0..inventory.features.size {
    choice = Choice { feature, is_present: inventory.sounds[other].has(feature) }
    if not inventory.sounds[opened].fits(choice) { found.push(choice) }
  }

  found
}
