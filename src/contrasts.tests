import ./sound_file
import ./word_file

// Returns a line for each neighbor of the first sound.
fn neighbors_of_first(sounds: Str, words: Str) -> List<Text> {
  language = sound_file.parse(sounds)
  neighbors(language, word_file.parse(words, language), 0).map(neighbor => {
    "{language.spelling(neighbor.sound)} {language.notation(neighbor.differences)} {neighbor.pairs.size}"
  })
}

test "neighbors come nearest first, with what sets each apart" {
  sounds =
    "p labial stop\na vowel voiced\nm labial nasal voiced\nb labial stop voiced\nP labial stop"
  expect neighbors_of_first(sounds, "pa\nma\nap\nam\nba") == [
    "P [] 0",
    "b [+voiced] 1",
    "m [+voiced +nasal -stop] 2",
    "a [+vowel +voiced -labial -stop] 0",
  ]
}

test "a tie goes to the neighbor with more pairs, and then to the file's order" {
  expect neighbors_of_first("p\nb x\nt y\nk z", "p\nk") == ["k [+z] 1", "b [+x] 0", "t [+y] 0"]
}

test "the only sound has no neighbors" { expect neighbors_of_first("p stop", "p\npp").is_empty() }
