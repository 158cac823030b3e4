// What a list of changes does to a language: which words it alters, and which it makes alike.
part effects_rules

import ./change { Change, Fate }
import ./inventory { Inventory, SoundId }
import ./lexicon { Lexicon }

// A word's sounds as it was loaded, and as it ends up.
pub data Outcome { before: List<SoundId>, after: List<SoundId> }

pub data Effects {
  // Each sound that the last change selects, and what it becomes.
  selected: List<(SoundId, Fate)>,
  // The words that end up different, in the word list's order.
  changed: List<Outcome>,
  // The words that end up like some other word, one group after another.
  alike: List<Outcome>,
  group_count: Size,
}

pub fn find(inventory: Inventory, lexicon: Lexicon, changes: [Change]) -> Effects {
  claim are_effects(inventory, lexicon, changes, result)

  all = outcomes(inventory, lexicon.words.keys(), changes)
  (alike, group_count) = grouped(all)
  Effects {
    selected: if changes.last() is some(last) { selected_by(inventory, last) } else { [] },
    changed: all.filter(word => word.after != word.before),
    alike,
    group_count,
  }
}

pub fn outcomes(inventory: Inventory, loaded: [List<SoundId>], changes: [Change]) -> List<Outcome> {
  claim result.size == loaded.size
  claim every at, word in result {
    word.before == loaded[at] and word.after == ending(inventory, changes, loaded[at])
  }

  var words = copy loaded
  for next in changes { words = next.apply(inventory, words) }

  List.filled_by(loaded.size, at => Outcome { before: loaded[at], after: words[at] })
}

// Returns the words that end up like another, one group after the other, and the number of groups.
fn grouped(words: [Outcome]) -> (List<Outcome>, Size) {
  proved require words.all_distinct(word => word.before)
  claim result.0.all_distinct(word => word.before) and are_together(result.0)
  claim every word: Outcome {
    result.0.has(word) == (words.has(word) and has_twin(words, word))
  }

  var alike = List<Outcome>(), count = 0
  groups = words.group_by(word => word.after)
  for sounds, group in groups {
    invariant alike.all_distinct(word => word.before) and are_together(alike)
    invariant every word: Outcome {
      alike.has(word) == (words.has(word) and has_twin(words, word) and not _rest.has(word.after))
    }

    proof twins_share_a_group(words, sounds, group)
    proof group_stays_together(alike, sounds, group)
    if group.size > 1 {
      alike.extend(group)
      count += 1
    }
  }

  (alike, count)
}

fn selected_by(inventory: Inventory, last: Change) -> List<(SoundId, Fate)> {
  claim are_selected(inventory, last, result)

  var selected = List<(SoundId, Fate)>()
  for sound, fate in last.action.fates(inventory) {
    if fate is some(found) { selected.push((sound, found)) }
  }

  selected
}

// Says that this position in `alike` has the first word of a group.
pub fn Effects.starts_group(self, at: Size) -> Bool {
  require at < @alike.size
  claim if are_together(@alike) {
    result == every earlier in 0..at { @alike[earlier].after != @alike[at].after }
  }

  at == 0 or @alike[at - 1].after != @alike[at].after
}
