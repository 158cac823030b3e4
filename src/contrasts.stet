// Compares one sound with each of the others, by their features and by the words that they tell
// apart.
import ./inventory { Choice, Inventory, SoundId }
import ./lexicon { Lexicon, Pair }

pub data Neighbor {
  sound: SoundId,
  // What's true of the neighbor and not of the opened sound. Their number is the distance.
  differences: List<Choice>,
  // The first word of each pair has the opened sound.
  pairs: List<Pair>,
}

spec fn distance(inventory: Inventory, a: SoundId, b: SoundId) -> Int {
  range_list(0, inventory.features.size).count(feature => {
    inventory.sounds[a].has(feature) != inventory.sounds[b].has(feature)
  })
}

// Says that `found` has, once each, just the choices that fit `other` and don't fit `opened`.
spec fn are_differences(
  inventory: Inventory,
  opened: SoundId,
  other: SoundId,
  found: [Choice],
) -> Bool {
  found.size == distance(inventory, opened, other)
    and found.all_distinct(choice => choice.feature)
    and every choice: Choice {
      found.has(choice)
        == (choice.feature < inventory.features.size
          and inventory.sounds[other].has(choice.feature) == choice.is_present
          and inventory.sounds[opened].has(choice.feature) != choice.is_present)
    }
}

spec fn is_right(
  inventory: Inventory,
  words: Lexicon,
  opened: SoundId,
  neighbor: Neighbor,
) -> Bool {
  neighbor.sound < inventory.sounds.size
    and are_differences(inventory, opened, neighbor.sound, neighbor.differences)
    and neighbor.pairs.all_distinct(pair => (pair.first, pair.second))
    and every pair: Pair {
      neighbor.pairs.has(pair) == lexicon.is_pair(words, pair, opened, neighbor.sound)
    }
}

// Of two that are as near, the one with more pairs comes first, and then the earlier in the file.
spec fn comes_before(a: Neighbor, b: Neighbor) -> Bool {
  if a.differences.size != b.differences.size { return a.differences.size < b.differences.size }
  if a.pairs.size != b.pairs.size { a.pairs.size > b.pairs.size } else { a.sound < b.sound }
}

// Says that `found` has each of the other sounds once, with its differences and pairs, in order.
pub spec fn are_neighbors(
  inventory: Inventory,
  words: Lexicon,
  opened: SoundId,
  found: [Neighbor],
) -> Bool {
  opened < inventory.sounds.size
    and found.size == inventory.sounds.size - 1
    and found.all_distinct(neighbor => neighbor.sound)
    and (every neighbor in found {
      neighbor.sound != opened and is_right(inventory, words, opened, neighbor)
    })
    and every at in 1..found.size { comes_before(found[at - 1], found[at]) }
}

// Returns all the other sounds, nearest first.
pub fn neighbors(inventory: Inventory, words: Lexicon, opened: SoundId) -> List<Neighbor> {
  require opened < inventory.sounds.size
  claim every sound: SoundId {
    result.any(neighbor => neighbor.sound == sound)
      == (sound < inventory.sounds.size and sound != opened)
  }

  claim result.all_distinct(neighbor => neighbor.sound) and result.size == inventory.sounds.size - 1
  claim every neighbor in result { is_right(inventory, words, opened, neighbor) }
  claim every at in 1..result.size {
    distance(inventory, opened, result[at - 1].sound)
      <= distance(inventory, opened, result[at].sound)
  }

  claim are_neighbors(inventory, words, opened, result)

  var found = List<Neighbor>()
  for sound in 0..inventory.sounds.size {
    invariant found.size == if sound > opened { sound - 1 } else { sound }
    invariant every at, neighbor in found {
      neighbor.sound == if at < opened { at } else { at + 1 }
    }

    if sound == opened { continue }
    found.push(Neighbor {
      sound,
      differences: differences(inventory, opened, sound),
      pairs: words.pairs(opened, sound),
    })
  }

  found.sort_by(neighbor => (neighbor.differences.size, -neighbor.pairs.size))
  found
}

fn differences(inventory: Inventory, opened: SoundId, other: SoundId) -> List<Choice> {
  require opened < inventory.sounds.size and other < inventory.sounds.size
  claim are_differences(inventory, opened, other, result)

  var found = List<Choice>()
  for feature in 0..inventory.features.size {
    invariant found.size == range_list(0, feature).count(
      earlier => inventory.sounds[opened].has(earlier) != inventory.sounds[other].has(earlier)
    )

    choice = Choice { feature, is_present: inventory.sounds[other].has(feature) }
    if not inventory.sounds[opened].fits(choice) { found.push(choice) }
  }

  found
}
