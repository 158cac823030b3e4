// A sound change, and what it does to sounds and to words.
import ./inventory { Choice, SoundId }

// One sound, or all those that fit some features.
pub type Item = sound(SoundId) | features(List<Choice>)

pub type Action = insert(SoundId) | delete(target: Item) | replace(target: Item, result: Item)

// What has to be directly beside a place. With nothing given, every place fits.
pub data Context {
  starts_word: Bool = false,
  before: List<Item> = [],
  after: List<Item> = [],
  ends_word: Bool = false,
}

pub data Change { action: Action, context: Context = Context {} }
