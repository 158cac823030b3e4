// A language's sounds and their features.

// Positions in an Inventory's two lists.
pub type SoundId = Size
pub type FeatureId = Size

pub data Sound {
  spelling: Text,
  // Indexed by FeatureId. The sound lacks any feature that's past the end.
  features: List<Bool>,
}

pub data Inventory { features: List<Text> = [], sounds: List<Sound> = [] }

pub fn Sound.has(self, feature: FeatureId) -> Bool {
  feature < @features.size and @features[feature]
}

pub fn Inventory.spelling(self, sound: SoundId) -> Str { @sounds[sound].spelling }

pub fn Inventory.feature_names(self, sound: SoundId) -> List<Text> {
  var names = List<Text>()
  for feature, name in @features {
    if @sounds[sound].has(feature) { names.push(name) }
  }

  names
}
