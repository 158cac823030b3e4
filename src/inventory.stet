// A language's sounds and their features.

// Positions in an Inventory's two lists.
pub type SoundId = Size
pub type FeatureId = Size

pub data Sound {
  spelling: Text,
  // Indexed by FeatureId. The sound lacks any feature that's past the end.
  features: List<Bool>,
}

pub data Inventory { features: List<Text> = [], sounds: List<Sound> = [] }

// A feature that a sound must have, as in +voiced, or must lack, as in -voiced.
pub data Choice { feature: FeatureId, is_present: Bool }

pub fn Sound.has(self, feature: FeatureId) -> Bool {
  // The other claims call this, so it's tied here to the flags that the file's reader sets.
  claim result == (@features.get(feature) == true)

  feature < @features.size and @features[feature]
}

pub fn Sound.fits(self, choice: Choice) -> Bool { @has(choice.feature) == choice.is_present }

pub fn Sound.fits_all(self, choices: [Choice]) -> Bool { choices.all(choice => @fits(choice)) }

// Returns the sounds that fit every choice, in the file's order.
pub fn Inventory.select(self, choices: [Choice]) -> List<SoundId> {
  claim every sound: SoundId {
    result.has(sound)
      == (sound < @sounds.size
        and every choice in choices { @sounds[sound].has(choice.feature) == choice.is_present })
  }

  claim every at in 1..result.size { result[at - 1] < result[at] }
  claim result.all_distinct(sound => sound)

  var selected = List<SoundId>()
  for id, sound in @sounds {
    if sound.fits_all(choices) { selected.push(id) }
  }

  selected
}

pub fn Inventory.spelling(self, sound: SoundId) -> Str { @sounds[sound].spelling }

pub fn Inventory.feature_names(self, sound: SoundId) -> List<Text> {
  claim result == range_list(0, @features.size)
    .filter(feature => @sounds[sound].has(feature))
    .map(feature => @features[feature])

  var names = List<Text>()
  for feature, name in @features {
    if @sounds[sound].has(feature) { names.push(name) }
  }

  names
}

spec fn term(names: [Text], choice: Choice) -> [u8] {
  name = names.get(choice.feature) else return []
  if choice.is_present { "+" + name } else { "-" + name }
}

// Says that each name is one word, and that no two are alike.
pub spec fn are_feature_names(names: [Text]) -> Bool {
  names.all_distinct(name => name) and every name in names { not name.has(' ') }
}

// Says that someone who reads the text finds these choices between its brackets, and nothing else.
pub spec fn reads_as(text: [u8], names: [Text], choices: [Choice]) -> Bool {
  if choices.is_empty() { return text == "[]" }
  if text.size < 2 or text[0] != '[' or text[text.size - 1] != ']' { return false }
  terms = text[1..text.size - 1].parts(' ')
  terms.size == choices.size
    and (every found in terms {
      any choice in choices { found == term(names, choice) }
    })
    and every choice: Choice {
      if choice.feature < names.size { terms.has(term(names, choice)) == choices.has(choice) }
    }
}

// Writes choices as a linguist would, as in "[+labial -voiced]".
pub fn Inventory.notation(self, choices: [Choice]) -> Text {
  require choices.all(choice => choice.feature < @features.size)
  claim if are_feature_names(@features) { reads_as(result, @features, choices) }

  in_order = choices.sorted_by(choice => (not choice.is_present, choice.feature))
  terms = in_order.map(choice => "{choice.sign()}{@features[choice.feature]}")
  prove every at in 0..terms.size { terms[at] == term(@features, in_order[at]) }
  prove if are_feature_names(@features) and terms.size > 0 { terms.join(" ").parts(' ') == terms }
  "[{terms.join(" ")}]"
}

pub fn Choice.sign(self) -> Str {
  if @is_present { "+" } else { "-" }
}
