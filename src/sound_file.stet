// Reads the file of sounds. Each line is a spelling and then features, as in "sh
// fricative -voiced".
import unicode
import ./inventory { FeatureId, Inventory, Sound }
import ./lines { BadLine, Entry, Mistake, Mistakes }

pub fn parse(text: Str) -> Inventory {
  var sounds = Map<Text, Sound>(), feature_ids = Map<Text, FeatureId>(), mistakes = List<Mistake>()
  for entry in lines.entries(text) {
    add_sound(entry, edit sounds, edit feature_ids) catch bad { mistakes.push(entry.mistake(bad)) }
  }

  if not mistakes.is_empty() { fail Mistakes { all: mistakes } }
  Inventory { features: feature_ids.keys(), sounds: sounds.values() }
}

fn add_sound(entry: Entry, edit sounds: Map<Text, Sound>, edit feature_ids: Map<Text, FeatureId>) {
  spelling = entry.first_word
  if sounds.has(spelling) {
    fail BadLine { message: "the sound {spelling} is listed twice" }
  }

  if spelling.contains(".") {
    fail BadLine { message: "{spelling} has a dot, which is kept for separating sounds" }
  }

  sounds[spelling] = Sound { spelling, features: parse_features(entry.rest, edit feature_ids) }
}

// Gives the next id to each feature that hasn't been seen before.
fn parse_features(text: Str, edit feature_ids: Map<Text, FeatureId>) -> List<Bool> {
  var stated = Map<FeatureId, Bool>()
  for word in unicode.words(text.replace(",", " ")) {
    (sign, name) = unicode.split_prefix_where(word, char => char is '+' | '-' | '−' | '–')
    if name.is_empty() or sign.char_count() > 1 {
      fail BadLine { message: "expected a feature such as voiced or -voiced, but found {word}" }
    }

    is_present = sign is "" | "+"
    next_id = feature_ids.size
    feature = feature_ids.get_or_insert(name, next_id)
    if stated.get_or_insert(feature, is_present) != is_present {
      fail BadLine { message: "a sound can't be both +{name} and -{name}" }
    }
  }

  List.filled_by(feature_ids.size, feature => stated.get(feature) == true)
}
