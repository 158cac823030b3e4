// The rules for a change, as the claims state them. None of this runs.
part of change

spec fn has_choices(inventory: Inventory, sound: SoundId, choices: [Choice]) -> Bool {
  sound < inventory.sounds.size and every choice in choices {
    inventory.sounds[sound].has(choice.feature) == choice.is_present
  }
}

spec fn is_selected(inventory: Inventory, item: Item, sound: SoundId) -> Bool {
  match item {
    :sound(named) => sound == named
    :features(choices) => has_choices(inventory, sound, choices)
  }
}

// Says that `other` has exactly the features that `sound` would have once the choices were set.
spec fn is_match(inventory: Inventory, sound: SoundId, choices: [Choice], other: SoundId) -> Bool {
  has_choices(inventory, other, choices) and has_the_rest(inventory, sound, choices, other)
}

spec fn has_the_rest(
  inventory: Inventory,
  sound: SoundId,
  choices: [Choice],
  other: SoundId,
) -> Bool {
  sound < inventory.sounds.size
    and other < inventory.sounds.size
    and every feature in 0..inventory.features.size {
      if not (any choice in choices { choice.feature == feature }) {
        inventory.sounds[other].has(feature) == inventory.sounds[sound].has(feature)
      }
    }
}

pub spec fn is_targeted(inventory: Inventory, action: Action, sound: SoundId) -> Bool {
  action is :delete(target) | :replace(target, _) and is_selected(inventory, target, sound)
}

// Says that `other` is one of the sounds that RESULT asks for in place of `sound`.
spec fn is_candidate(inventory: Inventory, item: Item, sound: SoundId, other: SoundId) -> Bool {
  match item {
    :sound(named) => other == named
    :features(choices) => is_match(inventory, sound, choices, other)
  }
}

pub spec fn is_fate(inventory: Inventory, action: Action, sound: SoundId, fate: Fate?) -> Bool {
  if not is_targeted(inventory, action, sound) { return fate is none }
  :replace(_, item) = action else return fate is some(:deleted)
  if is_selected(inventory, item, sound) { return fate is some(:fits_already) }
  match fate {
    some(:becomes(only)) => every other: SoundId {
      is_candidate(inventory, item, sound, other) == (other == only)
    }
    some(:no_match) => every other: SoundId { not is_candidate(inventory, item, sound, other) }
    some(:several(found)) => found.size > 1
      and found.all_distinct(other => other)
      and every other: SoundId {
        is_candidate(inventory, item, sound, other) == found.has(other)
      }
    else => false
  }
}

// The sounds that stand where this one stood, in a place that fits.
spec fn replacement(inventory: Inventory, action: Action, sound: SoundId) -> [SoundId] {
  if not is_targeted(inventory, action, sound) { return [sound] }
  :replace(_, item) = action else return []
  if is_selected(inventory, item, sound) { return [sound] }
  match item {
    :sound(named) => [named]
    :features(choices) => {
      found = matches(inventory, sound, choices, inventory.sounds.size)
      if found.size == 1 { found } else { [sound] }
    }
  }
}

// Those of the first `count` sounds that match.
spec fn matches(inventory: Inventory, sound: SoundId, choices: [Choice], count: Size) -> [SoundId] {
  claim every other: SoundId {
    result.has(other) == (other < count and is_match(inventory, sound, choices, other))
  }

  claim result.all_distinct(other => other)

  if count == 0 { return [] }
  earlier = matches(inventory, sound, choices, count - 1)
  if is_match(inventory, sound, choices, count - 1) { earlier + [count - 1] } else { earlier }
}

// Says that the context describes a place that has just these sounds on its two sides.
spec fn is_place(
  inventory: Inventory,
  context: Context,
  left: [SoundId],
  right: [SoundId],
) -> Bool {
  (before, after) = (context.before, context.after)
  (if context.starts_word { left.size == before.size } else { left.size >= before.size })
    and (if context.ends_word { right.size == after.size } else { right.size >= after.size })
    and (every at, item in before {
      is_selected(inventory, item, left[left.size - before.size + at])
    })
    and every at, item in after { is_selected(inventory, item, right[at]) }
}

// What the change puts in the gap before word[at], and then in that sound's place.
spec fn piece(inventory: Inventory, change: Change, word: [SoundId], at: Int) -> [SoundId] {
  if at < 0 or at > word.size { return [] }
  kept: [SoundId] = if at < word.size { [word[at]] } else { [] }
  if change.action is :insert(sound) {
    return if is_place(inventory, change.context, word[..at], word[at..]) {
      [sound] + kept
    } else {
      kept
    }
  }

  if at < word.size and is_place(inventory, change.context, word[..at], word[at + 1..]) {
    replacement(inventory, change.action, word[at])
  } else {
    kept
  }
}

spec fn pieces(inventory: Inventory, change: Change, word: [SoundId], count: Int) -> [SoundId] {
  claim if is_of(inventory, change) {
    every sound in result { sound < inventory.sounds.size or word.has(sound) }
  }

  if count <= 0 { return [] }
  pieces(inventory, change, word, count - 1) + piece(inventory, change, word, count - 1)
}

// The word as the change leaves it. Every piece is judged on the word as it stood.
pub spec fn applied(inventory: Inventory, change: Change, word: [SoundId]) -> [SoundId] {
  pieces(inventory, change, word, word.size + 1)
}

// Says that if RESULT is a spelling, the language has that sound.
pub spec fn is_of(inventory: Inventory, change: Change) -> Bool {
  if change.action is :insert(sound) | :replace(_, :sound(sound)) {
    sound < inventory.sounds.size
  } else {
    true
  }
}

// Says what mustn't happen to a word, whatever the context is.
spec fn is_unharmed(
  inventory: Inventory,
  action: Action,
  word: [SoundId],
  changed: [SoundId],
) -> Bool {
  match action {
    // An insertion loses and moves no other sound, and adds at most one in each place.
    :insert(added) => changed.filter(sound => sound != added)
        == word.filter(sound => sound != added)
      and word.size <= changed.size <= 2 * word.size + 1
    // Nor does a deletion touch any sound that TARGET doesn't select.
    :delete(target) => changed.size <= word.size
      and changed.filter(sound => not is_selected(inventory, target, sound))
        == word.filter(sound => not is_selected(inventory, target, sound))
    // A replacement puts only a sound that fits RESULT, and only for one that TARGET selects.
    :replace(target, item) => changed.size == word.size and every at, sound in word {
      changed[at] == sound
        or (is_selected(inventory, target, sound) and is_selected(inventory, item, changed[at]))
    }
  }
}

proof fn fate_gives_replacement(inventory: Inventory, action: Action, sound: SoundId, fate: Fate?) {
  require is_fate(inventory, action, sound, fate)
  claim replacement(inventory, action, sound) == match fate {
    some(:deleted) => []
    some(:becomes(other)) => [other]
    else => [sound]
  }
}
