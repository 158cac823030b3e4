// What a list of changes does to a language: which words it alters, and which it makes alike.
import ./change { Change, Fate }
import ./inventory { Inventory, SoundId }
import ./lexicon { Lexicon }

// A word's sounds as it was loaded, and as it ends up.
pub data Outcome { before: List<SoundId>, after: List<SoundId> }

pub data Effects {
  // Each sound that the last change selects, and what it becomes.
  selected: List<(SoundId, Fate)>,
  // The words that end up different, in the word list's order.
  changed: List<Outcome>,
  // The words that end up like some other word, one group after another.
  alike: List<Outcome>,
  group_count: Size,
}

pub fn find(inventory: Inventory, lexicon: Lexicon, changes: [Change]) -> Effects {
  all = outcomes(inventory, lexicon.words.keys(), changes)
  groups = all.group_by(word => word.after).values().filter(group => group.size > 1)
  Effects {
    selected: if changes.last() is some(last) { selected_by(inventory, last) } else { [] },
    changed: all.filter(word => word.after != word.before),
    alike: groups.flat_map(group => group),
    group_count: groups.size,
  }
}

fn outcomes(inventory: Inventory, loaded: [List<SoundId>], changes: [Change]) -> List<Outcome> {
  var words = copy loaded
  for next in changes { words = next.apply(inventory, words) }
  List.filled_by(loaded.size, at => Outcome { before: loaded[at], after: words[at] })
}

fn selected_by(inventory: Inventory, last: Change) -> List<(SoundId, Fate)> {
  var selected = List<(SoundId, Fate)>()
  for sound, fate in last.action.fates(inventory) {
    if fate is some(found) { selected.push((sound, found)) }
  }

  selected
}

// Says that this position in `alike` has the first word of a group.
pub fn Effects.starts_group(self, at: Size) -> Bool {
  at == 0 or @alike[at - 1].after != @alike[at].after
}
