// How each kind of the user's text is shown. The views get it from here, so that no mark is lost on
// the way to the screen. None of this is for saving.
import unicode
import extra/tui { Run, Style }
import ./inventory { FeatureId, Inventory, SoundId }
import ./legible
import ./lexicon { Word }
import ./new_word

pub const muted = Style { dim: true }

pub fn sound(inventory: Inventory, id: SoundId) -> Text { legible.text(inventory.spelling(id)) }

pub fn feature(inventory: Inventory, id: FeatureId) -> Text { legible.text(inventory.features[id]) }

// Returns the features that the sound has, with spaces between them.
pub fn features_of(inventory: Inventory, id: SoundId) -> Text {
  legible.text(inventory.feature_names(id).join(" "))
}

// These two return how many columns the widest name takes.
pub fn sound_width(inventory: Inventory) -> Int {
  inventory.sounds.map(listed => width(listed.spelling)).max() else 0
}

pub fn feature_width(inventory: Inventory) -> Int {
  inventory.features.map(name => width(name)).max() else 0
}

fn width(name: Str) -> Int { unicode.display_width(legible.text(name)) }

// Returns the word as she wrote it.
pub fn word(loaded: Word) -> Text { legible.text(loaded.spelling) }

// Returns the same in three pieces. The middle one has the bytes from `start` to `end` of its
// spelling, with the whole of each letter that they touch.
pub fn word_around(loaded: Word, start: Size, end: Size) -> (Text, Text, Text) {
  (before, middle, after) = legible.cut_around(loaded.spelling, start, end)
  (legible.text(before), legible.text(middle), legible.text(after))
}

// Returns a word that the changes have left with these sounds.
pub fn changed_word(inventory: Inventory, sounds: [SoundId]) -> Text {
  if sounds.is_empty() { "∅" } else { legible.text(new_word.spell(sounds, inventory)) }
}

// Returns the run that follows a word.
pub fn meanings(loaded: Word) -> Run {
  text = if loaded.meanings.is_empty() { "" } else { "  {loaded.meanings.join("; ")}" }
  Run { text: legible.text(text), style: muted }
}

// Returns a change as she typed it, or a refusal that quotes a part of one.
pub fn typed(text: Str) -> Text { legible.text(text) }
