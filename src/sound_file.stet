// Reads the file of sounds. Each line is a spelling and then features, as in
// "sh fricative -voiced".
part sound_file_rules

import ./cleaning
import ./feature_notation { Statement, feature_words, statement }
import ./inventory { FeatureId, Inventory, Sound }
import ./lines { BadLine, Entry, Mistake, Mistakes }

pub fn parse(text: Str) -> Inventory {
  spec listed = lines.entries(cleaning.for_matching(text))
  claim succeeds == every at in 0..listed.size { is_good(listed, at) }

  // Each line gives one sound, which has just the features of that line.
  claim if succeeds { match_entries(result.sounds, listed, result.features) }

  // No two sounds are spelled alike, and no two features have one name.
  claim if succeeds {
    result.sounds.all_distinct(sound => sound.spelling)
      and inventory.are_feature_names(result.features)
  }

  // Every bad line is reported, and no other.
  claim if fails refusal {
    refusal.all.map(mistake => mistake.line_number) == bad_lines(listed, listed.size)
  }

  // `spellings` has those of bad lines too, so that a repeat of one is reported in the same run.
  var sounds = List<Sound>(), spellings = Set<Text>(), feature_ids = Map<Text, FeatureId>()
  var mistakes = List<Mistake>()
  entries = lines.entries(cleaning.for_matching(text))
  for at, entry in entries {
    invariant are_numbered(feature_ids)
    invariant every spelling: Text {
      spellings.has(spelling) == any earlier in entries[..at] { earlier.first_word == spelling }
    }

    invariant mistakes.map(mistake => mistake.line_number) == bad_lines(entries, at)
    invariant mistakes.is_empty() == every earlier in 0..at { is_good(entries, earlier) }
    invariant if mistakes.is_empty() { match_entries(sounds, entries[..at], names_of(feature_ids)) }

    spec known = names_of(feature_ids)
    is_repeat = not spellings.add(entry.first_word)
    sound = parse_sound(entry, is_repeat, edit feature_ids) catch bad {
      mistakes.push(entry.mistake(bad))
      continue
    }

    proof names_are_distinct(feature_ids)
    proof new_names_are_lacked(sounds, entries[..at], known, names_of(feature_ids))
    sounds.push(sound)
  }

  if not mistakes.is_empty() { fail Mistakes { all: mistakes } }
  Inventory { features: feature_ids.keys(), sounds }
}

fn parse_sound(entry: Entry, is_repeat: Bool, edit feature_ids: Map<Text, FeatureId>) -> Sound {
  proved require are_numbered(feature_ids)

  spelling = entry.first_word
  if is_repeat {
    fail BadLine { message: "the sound {spelling} is listed twice" }
  }

  if spelling.contains(".") {
    fail BadLine { message: "{spelling} has a dot, which is kept for separating sounds" }
  }

  // These aren't read as spaces, since "p, t, k" would then be one sound with two features.
  if spelling.contains(",") {
    fail BadLine { message: "{spelling} has a comma, but a spelling needs a space after it" }
  }

  if spelling.contains(";") {
    fail BadLine { message: "{spelling} has a semicolon, but a spelling needs a space after it" }
  }

  if spelling.contains("#") {
    fail BadLine { message: "{spelling} has a #, but a comment needs a space before it" }
  }

  Sound { spelling, features: parse_features(feature_words(entry.rest), edit feature_ids) }
}

// Gives the next id to each feature that hasn't been seen before.
fn parse_features(words: [Text], edit feature_ids: Map<Text, FeatureId>) -> List<Bool> {
  proved require are_numbered(feature_ids)
  claim are_numbered(feature_ids) and names_of(old feature_ids).is_prefix_of(names_of(feature_ids))
  claim succeeds == are_features(words)
  claim if succeeds { has_just(result, words, names_of(feature_ids)) }

  var stated = Map<FeatureId, Bool>()
  for at, word in words {
    invariant are_numbered(feature_ids)
      and names_of(old feature_ids).is_prefix_of(names_of(feature_ids))
    invariant every feature, _ in stated { feature < feature_ids.size }
    invariant every earlier in words[..at] {
      statement(earlier) is some(said)
        and feature_ids.get(said.name) is some(feature)
        and stated.get(feature) == said.is_present
    }

    invariant every name, feature in feature_ids {
      if stated.get(feature) is some(is_present) { states(words, name, is_present) }
    }

    Statement { name, is_present } = statement(word) else fail BadLine {
      message: "expected a feature such as voiced or -voiced, but found {word}",
    }

    next_id = feature_ids.size
    feature = feature_ids.get_or_insert(name, next_id)
    if stated.get_or_insert(feature, is_present) != is_present {
      fail BadLine { message: "a sound can't be both +{name} and -{name}" }
    }
  }

  List.filled_by(feature_ids.size, feature => stated.get(feature) == true)
}
