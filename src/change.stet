// A sound change, and what it does to sounds and to words.
part change_rules

import ./inventory { Choice, Inventory, SoundId }

// One sound, or all those that fit some features.
pub type Item = sound(SoundId) | features(List<Choice>)

pub type Action = insert(SoundId) | delete(target: Item) | replace(target: Item, result: Item)

// What has to be directly beside a place. With nothing given, every place fits.
pub data Context {
  starts_word: Bool = false,
  before: List<Item> = [],
  after: List<Item> = [],
  ends_word: Bool = false,
}

pub data Change { action: Action, context: Context = Context {} }

// What a change does to a sound that it selects, in a place that fits.
pub type Fate =
  | deleted
  | becomes(SoundId)
  // In each of these cases the sound stays.
  | fits_already
  | no_match
  | several(candidates: List<SoundId>)

fn Item.selects(self, inventory: Inventory, sound: SoundId) -> Bool {
  claim result == is_selected(inventory, self, sound)

  match self {
    :sound(named) => sound == named
    :features(choices) => inventory.sounds[sound].fits_all(choices)
  }
}

// Returns the fate of each of the language's sounds, or none if TARGET doesn't select it.
pub fn Action.fates(self, inventory: Inventory) -> List<Fate?> {
  claim result.size == inventory.sounds.size
  claim every sound, fate in result { is_fate(inventory, self, sound, fate) }

  List.filled_by(inventory.sounds.size, sound => @fate(inventory, sound))
}

fn Action.fate(self, inventory: Inventory, sound: SoundId) -> Fate? {
  proved require sound < inventory.sounds.size
  claim is_fate(inventory, self, sound, result)

  match self {
    :insert(_) => none
    :delete(target) | :replace(target, _) if not target.selects(inventory, sound) => none
    :delete(_) => :deleted
    :replace(_, item) if item.selects(inventory, sound) => :fits_already
    :replace(_, :sound(other)) => :becomes(other)
    :replace(_, :features(choices)) => match sounds_like(inventory, sound, choices) {
      [] => :no_match
      [only] => :becomes(only)
      candidates => :several(candidates)
    }
  }
}

// Returns the sounds that fit the choices, and are like this one in every other feature.
fn sounds_like(inventory: Inventory, sound: SoundId, choices: [Choice]) -> List<SoundId> {
  proved require sound < inventory.sounds.size
  claim every other: SoundId {
    result.has(other) == is_match(inventory, sound, choices, other)
  }

  claim result.all_distinct(other => other)

  inventory.select(choices).filter(other => keeps_the_rest(inventory, sound, choices, other))
}

fn keeps_the_rest(inventory: Inventory, sound: SoundId, choices: [Choice], other: SoundId) -> Bool {
  proved require sound < inventory.sounds.size and other < inventory.sounds.size
  claim result == has_the_rest(inventory, sound, choices, other)

  every feature in 0..inventory.features.size {
    inventory.sounds[other].has(feature) == inventory.sounds[sound].has(feature)
      or choices.any(choice => choice.feature == feature)
  }
}

// Says that the sounds beside word[start..end] are as the context asks.
fn Context.fits(self, inventory: Inventory, word: [SoundId], start: Size, end: Size) -> Bool {
  proved require start <= end <= word.size
  claim result == is_place(inventory, self, word[..start], word[end..])

  (first, last) = (start - @before.size, end + @after.size)
  if first < 0 or last > word.size { return false }
  if (@starts_word and first > 0) or (@ends_word and last < word.size) { return false }
  (every at, item in @before { item.selects(inventory, word[first + at]) })
    and every at, item in @after { item.selects(inventory, word[end + at]) }
}

// Returns each of the words as this change leaves it.
pub fn Change.apply(self, inventory: Inventory, words: [List<SoundId>]) -> List<List<SoundId>> {
  claim result.size == words.size
  claim every at, word in words { result[at] == applied(inventory, self, word) }
  claim every at, word in words { is_unharmed(inventory, @action, word, result[at]) }

  if @action is :insert(sound) { return words.map(word => @insert(inventory, word, sound)) }

  fates = @action.fates(inventory)
  words.map(word => @alter(inventory, word, fates))
}

fn Change.insert(self, inventory: Inventory, word: [SoundId], sound: SoundId) -> List<SoundId> {
  proved require @action == :insert(sound)
  claim result == applied(inventory, self, word) and is_unharmed(inventory, @action, word, result)

  var changed = List<SoundId>()
  for at in 0..word.size + 1 {
    invariant changed == pieces(inventory, self, word, at)

    spec done = word[..min(at, word.size)]

    invariant changed.filter(other => other != sound) == done.filter(other => other != sound)
    invariant done.size <= changed.size <= done.size + at

    if @context.fits(inventory, word, at, at) { changed.push(sound) }
    if at < word.size { changed.push(word[at]) }
  }

  changed
}

fn Change.alter(self, inventory: Inventory, word: [SoundId], fates: [Fate?]) -> List<SoundId> {
  proved require @action is not :insert(_)
  proved require every sound, fate in fates { is_fate(inventory, @action, sound, fate) }
  claim result == applied(inventory, self, word) and is_unharmed(inventory, @action, word, result)

  var changed = List<SoundId>()
  for at, sound in word {
    invariant changed == pieces(inventory, self, word, at)

    fate = fates[sound]
    proof fate_gives_replacement(inventory, @action, sound, fate)
    match fate {
      some(:deleted) if @context.fits(inventory, word, at, at + 1) => {}
      some(:becomes(other)) if @context.fits(inventory, word, at, at + 1) => changed.push(other)
      else => changed.push(sound)
    }
  }

  changed
}
