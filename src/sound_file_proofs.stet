part of sound_file

// Says that each feature's id is its position in the map, and that its name is one word.
spec fn are_numbered(feature_ids: Map<Text, FeatureId>) -> Bool {
  every at, entry in feature_ids.entry_list() { entry.value == at and not entry.key.has(' ') }
}

spec fn names_of(feature_ids: Map<Text, FeatureId>) -> [Text] {
  feature_ids.entry_list().map(entry => entry.key)
}

// A sound stays right as later lines add features.
proof fn new_names_are_lacked(sounds: [Sound], entries: [Entry], known: [Text], names: [Text]) {
  require known.is_prefix_of(names), names.all_distinct(name => name)
  claim if match_entries(sounds, entries, known) { match_entries(sounds, entries, names) }
}
