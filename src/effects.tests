import ./change_line
import ./example
import ./new_word
import ./sound_file
import ./word_file

// Returns the words that change, and then the groups with a | before each.
fn effects_of(lines: [Str], words: Str) -> (Text, Text) {
  language = sound_file.parse(example.sounds)
  loaded = word_file.parse(words.replace(" ", "\n"), language)
  found = find(language, loaded, lines.map(line => change_line.parse(line, language)))
  changed = found.changed.map(word => {
    "{loaded.words[word.before].spelling}>{new_word.spell(word.after, language)}"
  })

  var groups = ""
  for at, word in found.alike {
    groups.add(
      "{if found.starts_group(at) { "|" } else { " " }}{loaded.words[word.before].spelling}"
    )
  }

  expect groups.count("|") == found.group_count
  (changed.join(" "), groups)
}

test "each change works on what the one before left" {
  words = "kim chim shim asha acha"
  expect effects_of(["k > ch / _ i", "ch > sh"], words)
    == ("kim>shim chim>shim acha>asha", "|kim chim shim|asha acha")
  expect effects_of(["ch > sh", "k > ch / _ i"], words)
    == ("kim>chim chim>shim acha>asha", "|chim shim|asha acha")
}

test "a word that's changed and then put back hasn't changed" {
  expect effects_of(["p > b", "b > p"], "pa bi") == ("bi>pi", "")
}

test "words with the same letters but other sounds aren't a group" {
  expect effects_of(["h > 0"], "paha paa h asha") == ("paha>pa.a h>", "")
}

test "words that were one word already aren't a group" {
  expect effects_of([], "pa pa p.a") == ("", "")
  expect effects_of(["p > b"], "pa pa p.a") == ("pa>ba", "")
}

test "a group's words are together, however far apart they were" {
  expect effects_of(["[+stop] > 0"], "pa pi ku ti ta i")
    == ("pa>a pi>i ku>u ti>i ta>a", "|pa ta|pi ti i")
}

test "words with no sounds left are alike" {
  expect effects_of(["[] > 0"], "pa i") == ("pa> i>", "|pa i")
}

test "the selected sounds are the last change's, and need no words" {
  language = sound_file.parse("p stop\nb stop voiced\na voiced")
  changes = ["a > 0", "[+stop] > [+voiced]"].map(line => change_line.parse(line, language))
  expect find(language, Lexicon {}, changes).selected == [(0, :becomes(1)), (1, :fits_already)]
}
