// The rules for a list of changes, as the claims state them. None of this runs.
part of effects

// The word after each of the changes in turn.
pub spec fn ending(inventory: Inventory, changes: [Change], word: [SoundId]) -> [SoundId] {
  // Any sound that the word didn't have is one of the language's.
  claim if (every each_change in changes { change.is_of(inventory, each_change) }) {
    every sound in result { sound < inventory.sounds.size or word.has(sound) }
  }

  last = changes.last() else return word
  change.applied(inventory, last, ending(inventory, changes[..changes.size - 1], word))
}

// Says that each is a word of the list with its true ending, and that none is there twice.
spec fn are_outcomes(
  inventory: Inventory,
  lexicon: Lexicon,
  changes: [Change],
  found: [Outcome],
) -> Bool {
  found.all_distinct(word => word.before) and every word in found {
    lexicon.words.has(word.before) and word.after == ending(inventory, changes, word.before)
  }
}

spec fn are_changed(
  inventory: Inventory,
  lexicon: Lexicon,
  changes: [Change],
  found: [Outcome],
) -> Bool {
  are_outcomes(inventory, lexicon, changes, found) and every sounds, _ in lexicon.words {
    (any word in found { word.before == sounds }) == (ending(inventory, changes, sounds) != sounds)
  }
}

spec fn are_alike(
  inventory: Inventory,
  lexicon: Lexicon,
  changes: [Change],
  found: [Outcome],
) -> Bool {
  are_outcomes(inventory, lexicon, changes, found)
    and are_together(found)
    and every sounds, _ in lexicon.words {
      (any word in found { word.before == sounds }) == any other, _ in lexicon.words {
        other != sounds and ending(inventory, changes, other) == ending(inventory, changes, sounds)
      }
    }
}

// Says that no other word comes between two that end up the same.
spec fn are_together(words: [Outcome]) -> Bool {
  every first in 0..words.size {
    every last in first..words.size {
      every between in first..last {
        if words[first].after == words[last].after { words[between].after == words[first].after }
      }
    }
  }
}

spec fn has_twin(words: [Outcome], word: Outcome) -> Bool {
  any other in words { other.before != word.before and other.after == word.after }
}

spec fn are_selected(inventory: Inventory, last: Change, found: [(SoundId, Fate)]) -> Bool {
  (every at in 1..found.size { found[at - 1].0 < found[at].0 })
    and (every entry in found { change.is_fate(inventory, last.action, entry.0, entry.1) })
    and every sound in 0..inventory.sounds.size {
      (any entry in found { entry.0 == sound }) == change.is_targeted(inventory, last.action, sound)
    }
}

pub spec fn are_effects(
  inventory: Inventory,
  lexicon: Lexicon,
  changes: [Change],
  found: Effects,
) -> Bool {
  are_changed(inventory, lexicon, changes, found.changed)
    and are_alike(inventory, lexicon, changes, found.alike)
    and if changes.last() is some(last) {
      are_selected(inventory, last, found.selected)
    } else {
      found.selected.is_empty()
    }
}

proof fn twins_share_a_group(words: [Outcome], sounds: List<SoundId>, group: [Outcome]) {
  require words.all_distinct(word => word.before)
  require identical(group, words.filter(word => word.after == sounds))
  claim group.all_distinct(word => word.before)
  claim every word: Outcome {
    group.has(word) == (words.has(word) and word.after == sounds)
  }

  claim every word in group { has_twin(words, word) == (group.size > 1) }
}

proof fn group_stays_together(alike: [Outcome], sounds: List<SoundId>, group: [Outcome]) {
  require are_together(alike)
  require (every word in alike { word.after != sounds }),
    every word in group { word.after == sounds }
  claim are_together(alike + group)
}
