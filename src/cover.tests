import ./sound_file

// Looks for features that every one of these sounds has one of. Returns their names.
fn cover_of(text: Str, limit: Size) -> Text? {
  table = sound_file.parse(text)
  allowed = List.filled_by(table.features.size, feature => Choice { feature, is_present: false })
  outsiders = List<SoundId>.filled_by(table.sounds.size, sound => sound)
  table.notation(try find(table.sounds, allowed, outsiders, limit))
}

test "nothing is needed to rule out no sounds" { expect cover_of("", 0) == "[]" }

test "a sound that fits every choice can't be ruled out" {
  expect cover_of("p labial\nh", 5) is none
}

test "the choice that rules out the most is given up when it leads to a longer answer" {
  trap = "a wide top\nb wide top\nc top x\nd wide low\ne wide low\nf low y"
  expect cover_of(trap, 3) == "[-wide -top -low]"
  expect cover_of(trap, 2) == "[-top -low]"
  expect cover_of(trap, 1) is none
}

test "features that mean the same don't multiply the work" {
  text = List.filled_by(40, n => "s{n} a{n} b{n} c{n}").join("\n")
  expect cover_of(text, 39) is none and cover_of(text, 40) is not none
}
