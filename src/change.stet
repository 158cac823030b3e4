// A sound change, and what it does to sounds and to words.
import ./inventory { Choice, Inventory, SoundId }

// One sound, or all those that fit some features.
pub type Item = sound(SoundId) | features(List<Choice>)

pub type Action = insert(SoundId) | delete(target: Item) | replace(target: Item, result: Item)

// What has to be directly beside a place. With nothing given, every place fits.
pub data Context {
  starts_word: Bool = false,
  before: List<Item> = [],
  after: List<Item> = [],
  ends_word: Bool = false,
}

pub data Change { action: Action, context: Context = Context {} }

// What a change does to a sound that it selects, in a place that fits.
pub type Fate =
  | deleted
  | becomes(SoundId)
  // In each of these cases the sound stays.
  | fits_already
  | no_match
  | several(candidates: List<SoundId>)

fn Item.selects(self, inventory: Inventory, sound: SoundId) -> Bool {
  match self {
    :sound(named) => sound == named
    :features(choices) => inventory.sounds[sound].fits_all(choices)
  }
}

// Returns the fate of each of the language's sounds, or none if TARGET doesn't select it.
pub fn Action.fates(self, inventory: Inventory) -> List<Fate?> {
  List.filled_by(inventory.sounds.size, sound => @fate(inventory, sound))
}

fn Action.fate(self, inventory: Inventory, sound: SoundId) -> Fate? {
  match self {
    :insert(_) => none
    :delete(target) | :replace(target, _) if not target.selects(inventory, sound) => none
    :delete(_) => :deleted
    :replace(_, item) if item.selects(inventory, sound) => :fits_already
    :replace(_, :sound(other)) => :becomes(other)
    :replace(_, :features(choices)) => match sounds_like(inventory, sound, choices) {
      [] => :no_match
      [only] => :becomes(only)
      candidates => :several(candidates)
    }
  }
}

// Returns the sounds that fit the choices, and are like this one in every other feature.
fn sounds_like(inventory: Inventory, sound: SoundId, choices: [Choice]) -> List<SoundId> {
  inventory.select(choices).filter(other => every feature in 0..inventory.features.size {
    inventory.sounds[other].has(feature) == inventory.sounds[sound].has(feature)
      or choices.any(choice => choice.feature == feature)
  })
}

// Says that the sounds beside word[start..end] are as the context asks.
fn Context.fits(self, inventory: Inventory, word: [SoundId], start: Size, end: Size) -> Bool {
  (first, last) = (start - @before.size, end + @after.size)
  if first < 0 or last > word.size { return false }
  if (@starts_word and first > 0) or (@ends_word and last < word.size) { return false }
  (every at, item in @before { item.selects(inventory, word[first + at]) })
    and every at, item in @after { item.selects(inventory, word[end + at]) }
}

// Returns each of the words as this change leaves it.
pub fn Change.apply(self, inventory: Inventory, words: [List<SoundId>]) -> List<List<SoundId>> {
  if @action is :insert(sound) {
    return words.map(word => @context.insert(inventory, word, sound))
  }

  fates = @action.fates(inventory)
  words.map(word => @context.alter(inventory, word, fates))
}

fn Context.insert(self, inventory: Inventory, word: [SoundId], sound: SoundId) -> List<SoundId> {
  var changed = List<SoundId>()
  for at in 0..word.size + 1 {
    if @fits(inventory, word, at, at) { changed.push(sound) }
    if at < word.size { changed.push(word[at]) }
  }

  changed
}

fn Context.alter(self, inventory: Inventory, word: [SoundId], fates: [Fate?]) -> List<SoundId> {
  var changed = List<SoundId>()
  for at, sound in word {
    match fates[sound] {
      some(:deleted) if @fits(inventory, word, at, at + 1) => {}
      some(:becomes(other)) if @fits(inventory, word, at, at + 1) => changed.push(other)
      else => changed.push(sound)
    }
  }

  changed
}
