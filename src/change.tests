import ./change_line
import ./example
import ./sound_file

// The word has spaces between its sounds, and so has the result.
fn after(line: Str, word: Str) -> Text {
  language = sound_file.parse(example.sounds)
  spellings = language.sounds.map(sound => sound.spelling)
  sounds: List<SoundId> = word.words().map(name => spellings.find(name) else panic("no {name}"))
  changed = change_line.parse(line, language).apply(language, [sounds])
  changed[0].map(sound => spellings[sound]).join(" ")
}

test after {
  "[+stop] > [+voiced] / [+vowel] _ [+vowel]", "p a t a ch a k" => "p a d a ch a k"
  "h > 0", "h a sh a h"                                => "a sh a"
  "[] > 0", "p a"                                      => ""
  "p > b / # _", "p a p"                               => "b a p"
  "p > b / _ #", "p a p"                               => "p a b"
  "p > b / # a _ i #", "a p i"                         => "a b i"
  "p > b / # a _ i #", "a a p i"                       => "a a p i"
  "p > b / # a _ i #", "a p i i"                       => "a p i i"
  "p > b / a i _ o u", "i a p o u a i p u o a i p o u" => "i a p o u a i p u o a i b o u"
  "p > b / a a _ a a", "a p a"                         => "a p a"
}

test "an insertion is made once in each place that fits, the ends included" {
  expect after("0 > a", "p i m") == "a p a i a m a"
  expect after("0 > a / a _", "a a") == "a a a a"
  expect after("0 > e / # _ s [+stop]", "s t a s t") == "e s t a s t"
  expect after("0 > e / _ #", "s t") == "s t e"
  expect after(each("0 > a", "0 > a / # _ #"), "") == "a"
  expect after("0 > a / # _ #", "p") == "p"
}

test "each place is judged on the word as it stood" {
  expect after("a > e / e l _", "p e l a l a") == "p e l e l a"
  expect after("a > e / a _", "a a a") == "a e e"
  expect after("a > 0 / _ #", "p a a") == "p a"
  expect after("a > 0 / # _", "a a p") == "a p"
}

fn fates_of(sounds: Str, line: Str) -> List<Fate?> {
  language = sound_file.parse(sounds)
  change_line.parse(line, language).action.fates(language)
}

test "a sound becomes the only one with exactly the new features, or else stays" {
  sounds = "p stop\nb stop voiced\nbh stop voiced\n0 vowel"
  expect fates_of(sounds, "[+stop] > [+voiced]")
    == [:several([1, 2]), :fits_already, :fits_already, none]
  expect fates_of(sounds, "[] > [-voiced]")
    == [:fits_already, :becomes(0), :becomes(0), :fits_already]
  expect fates_of(sounds, "[] > [+stop]")[3] == :no_match
  expect fates_of(sounds, "[] > [+stop -vowel]")[3] == :becomes(0)
}

test "a spelling selects just its own sound, even if another has the same features" {
  expect fates_of("b voiced\nbh voiced", "b > bh") == [:becomes(1), none]
  expect fates_of("b voiced\nbh voiced", "bh > 0") == [none, :deleted]
}
