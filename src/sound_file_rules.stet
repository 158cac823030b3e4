// The rules for the file of sounds, as the claims state them. None of this runs.
part of sound_file

// Says that one of the words gives the feature this value.
spec fn states(words: [Text], name: Text, is_present: Bool) -> Bool {
  any word in words {
    statement(word) is some(said) and said.name == name and said.is_present == is_present
  }
}

// Says that each word states a feature, and that no two contradict each other.
spec fn are_features(words: [Text]) -> Bool {
  every word in words {
    statement(word) is some(said) and not states(words, said.name, not said.is_present)
  }
}

// Says that the flags are set for just the features that the words give, and that each feature that
// they state has an id.
spec fn has_just(flags: [Bool], words: [Text], names: [Text]) -> Bool {
  flags.size <= names.size
    and (every word in words { statement(word) is some(said) and names.has(said.name) })
    and every feature, name in names { (flags.get(feature) == true) == states(words, name, true) }
}

spec fn match_entries(sounds: [Sound], entries: [Entry], names: [Text]) -> Bool {
  sounds.size == entries.size and every at, sound in sounds {
    sound.spelling == entries[at].first_word
      and has_just(sound.features, feature_words(entries[at].rest), names)
  }
}

spec fn is_good(entries: [Entry], at: Int) -> Bool {
  entries.get(at) is some(entry)
    and not entry.first_word.contains(".")
    and not entry.first_word.contains(",")
    and not entry.first_word.contains(";")
    and not entry.first_word.contains("#")
    and are_features(feature_words(entry.rest))
    and every earlier in entries[..at] { earlier.first_word != entry.first_word }
}

spec fn bad_lines(entries: [Entry], count: Int) -> [Int] {
  range_list(0, count)
    .filter(at => not is_good(entries, at))
    .map(at => entries.get(at)?.line_number else 0)
}

// Says that each feature's id is its position in the map, and that its name is one word.
spec fn are_numbered(feature_ids: Map<Text, FeatureId>) -> Bool {
  every at, entry in feature_ids.entry_list() { entry.value == at and not entry.key.has(' ') }
}

spec fn names_of(feature_ids: Map<Text, FeatureId>) -> [Text] {
  feature_ids.entry_list().map(entry => entry.key)
}

proof fn names_are_distinct(feature_ids: Map<Text, FeatureId>) {
  claim names_of(feature_ids).all_distinct(name => name)
}

// A sound stays right as later lines add features.
proof fn new_names_are_lacked(sounds: [Sound], entries: [Entry], known: [Text], names: [Text]) {
  require known.is_prefix_of(names), names.all_distinct(name => name)
  claim if match_entries(sounds, entries, known) { match_entries(sounds, entries, names) }
}
