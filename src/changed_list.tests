import ./change_line
import ./sound_file

const example_sounds: Str = embed "../example/sounds.txt"

fn written(typed: [Text], words: Str, sounds: Str = example_sounds) -> Text {
  language = sound_file.parse(sounds)
  loaded = word_file.parse(words, language)
  changes = typed.map(line => change_line.parse(line, language))
  write(language, loaded, typed, effects.outcomes(language, loaded.words.keys(), changes))
}

test "the changes come first, and then each meaning of each word in the list's order" {
  expect written(["k > ch / _ i", "p  > b"], "# Nouns\nkim seed # old\nma\nchim bird\nkim grain")
    == "# 1. k > ch / _ i\n# 2. p  > b\nchim seed\nchim grain\nma\nchim bird\n"
}

test "a changed word has just the dots that it needs, and an unchanged one keeps its own" {
  expect written(["a > 0 / s _ h"], "s.a.h.u\n.pa.la.") == "# 1. a > 0 / s _ h\ns.hu\n.pa.la.\n"
  expect written(["p > b", "b > p"], "p.a\nb.i").lines()[2..] == ["p.a", "pi"]
}

test "words that end up alike keep their own lines" {
  expect written(["p > b"], "pa\nba\npi leaf\nbi leaf").lines()[1..]
    == ["ba", "ba", "bi leaf", "bi leaf"]
}

test "a word with no sounds left is a comment, even if a sound is spelled ∅" {
  expect written(["h > 0"], "h breath\nh sigh\nhh\nh∅ nothing", "h\n∅").lines()[1..]
    == ["# h → ∅ breath", "# h → ∅ sigh", "# hh → ∅", "∅ nothing"]
}

test "a line end in a change doesn't end its comment" {
  end = each("\n", "\r", "\r\n", "\u{b}", "\u{c}", "\u{85}", "\u{2028}", "\u{2029}")
  expect written(["p >{end}b"], "pa") == "# 1. p > b\nba\n"
}

// These overlap, join up as Unicode, or look like something else in a change or on the screen.
const tangled = ["a", "b", "aa", "ab", "bba", "á", "\u{301}", "\u{323}", "=", "\u{338}", "∅", "0"]
const meanings = ["", "leaf", "C#; a,#b", "\u{301}x  y", "a # b", "#", "\u{200b}#a", "e\u{301}"]

type Pick = Int where 0 <= it < 12
type Picks = List<Pick> where 1 <= it.size <= 4
type Edits = List<(Pick?, Pick?)> where it.size <= 4

test "the list loads with her sounds, and has just the words and meanings that were left" (
  drawn: List<(Picks, u8)>,
  edits: Edits,
) {
  sounds = tangled.join("\n")
  language = sound_file.parse(sounds)
  words = drawn
    .map(((picks, meaning)) => {
      "{picks.map(pick => tangled[pick]).join(".")} {meanings[meaning % meanings.size]}"
    })
    .join("\n")

  typed = edits.map(((target, result)) => match (target, result) {
    (some(from), some(to)) => "{tangled[from]}. > {tangled[to]}."
    (some(from), none) => "{tangled[from]}. > 0"
    (none, some(to)) => "0 > {tangled[to]}. / [] _"
    (none, none) => "[] > 0 / _ #"
  })

  var expected = Map<List<Size>, Set<Text>>()
  for before, word in word_file.parse(words, language).words {
    var after = copy before
    for line in typed {
      after = change_line.parse(line, language).apply(language, [after])[0]
    }

    if not after.is_empty() { expected.get_or_insert(after, Set()).extend(word.meanings) }
  }

  loaded = word_file.parse(written(typed, words, sounds), language)
  expect loaded.words.map((after, word) => (after, word.meanings))
    == expected.map((after, all) => (after, all.keys()))
}
