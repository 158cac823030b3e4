import unicode
import ./change_line
import ./example
import ./sound_file

fn written(typed: [Text], words: Str, sounds: Str = example.sounds) -> Text {
  language = sound_file.parse(sounds)
  loaded = word_file.parse(words, language)
  changes = typed.map(line => change_line.parse(line, language))
  write(language, loaded, typed, effects.outcomes(language, loaded.words.keys(), changes))
}

test "the changes come first, and then each meaning of each word in the list's order" {
  expect written(["k > ch / _ i", "p  > b"], "# Nouns\nkim seed # old\nma\nchim bird\nkim grain")
    == "# 1. k > ch / _ i\n# 2. p  > b\nchim seed\nchim grain\nma\nchim bird\n"
}

test "a changed word has just the dots that it needs, and an unchanged one keeps its own" {
  expect written(["a > 0 / s _ h"], "s.a.h.u\n.pa.la.") == "# 1. a > 0 / s _ h\ns.hu\n.pa.la.\n"
  expect written(["p > b", "b > p"], "p.a\nb.i").lines()[2..] == ["p.a", "pi"]
}

test "words that end up alike keep their own lines" {
  expect written(["p > b"], "pa\nba\npi leaf\nbi leaf").lines()[1..]
    == ["ba", "ba", "bi leaf", "bi leaf"]
}

test "a word with no sounds left is a comment, even if a sound is spelled ∅" {
  expect written(["h > 0"], "h breath\nh sigh\nhh\nh∅ nothing", "h\n∅").lines()[1..]
    == ["# h → ∅ breath", "# h → ∅ sigh", "# hh → ∅", "∅ nothing"]
}

test "a line end in a change doesn't end its comment" {
  end = each("\n", "\r", "\r\n", "\u{b}", "\u{c}", "\u{85}", "\u{2028}", "\u{2029}")
  expect written(["p >{end}b"], "pa") == "# 1. p > b\nba\n"
}

// These overlap, join up as Unicode, or look like something else in a change or on the screen.
const tangled = ["a", "b", "aa", "ab", "bba", "á", "\u{301}", "\u{323}", "=", "\u{338}", "∅", "0"]
const meanings = ["", "leaf", "C#; a,#b", "\u{301}x  y", "a # b", "#", "\u{200b}#a", "e\u{301}"]

type Pick = Int where 0 <= it < 12
type Picks = List<Pick> where 1 <= it.size <= 4
type Edits = List<(Pick?, Pick?)> where it.size <= 4

test "the list loads with her sounds, and has just the words and meanings that were left" (
  drawn: List<(Picks, u8)>,
  edits: Edits,
) {
  sounds = tangled.join("\n")
  language = sound_file.parse(sounds)
  words = drawn
    .map(((picks, meaning)) => {
      "{picks.map(pick => tangled[pick]).join(".")} {meanings[meaning % meanings.size]}"
    })
    .join("\n")

  typed = edits.map(((target, result)) => match (target, result) {
    (some(from), some(to)) => "{tangled[from]}. > {tangled[to]}."
    (some(from), none) => "{tangled[from]}. > 0"
    (none, some(to)) => "0 > {tangled[to]}. / [] _"
    (none, none) => "[] > 0 / _ #"
  })

  var expected = Map<List<Size>, Set<Text>>()
  for before, word in word_file.parse(words, language).words {
    var after = copy before
    for line in typed {
      after = change_line.parse(line, language).apply(language, [after])[0]
    }

    if not after.is_empty() { expected.get_or_insert(after, Set()).extend(word.meanings) }
  }

  loaded = word_file.parse(written(typed, words, sounds), language)
  expect loaded.words.map((after, word) => (after, word.meanings))
    == expected.map((after, all) => (after, all.keys()))
}

// A part of a meaning as she typed it, and as it should be saved.
table Part     | typed: Str  | saved: Str {
  letter       | "خ"         | "خ"
  emoji        | "\u{1f469}" | "\u{1f469}"
  added_accent | "e\u{301}"  | "\u{e9}"
  with_hash    | "C#"        | "C#"
  space        | " "         | " "
  no_break     | "\u{a0}"    | "\u{a0}"
}

table Invisible | text: Str {
  non_joiner    | "\u{200c}"
  joiner        | "\u{200d}"
  as_emoji      | "\u{fe0f}"
  soft_hyphen   | "\u{ad}"
  zero_width    | "\u{200b}"
  right_to_left | "\u{200f}"
  tag           | "\u{e0067}"
}

type Invisibles = List<Invisible> where it.size <= 2
type Meaning = List<(Part, Invisibles)> where it.size <= 5

fn joined(run: [Invisible]) -> Text { run.map(invisible => invisible.text).join("") }

test "each meaning is saved as she spelled it, whether its word changes, stays or is lost" (
  drawn: List<Meaning>,
  stray: Invisibles,
  has_comment: Bool,
) {
  var lines_typed = List<Text>(), expected = List<Text>()
  for parts in drawn {
    var typed = joined(stray), saved = ""
    for (part, run) in parts {
      typed.add(part.typed + joined(run))
      saved.add(if part is :space | :no_break { "{part.saved}" } else { part.saved + joined(run) })
    }

    lines_typed.push(if has_comment { "{typed} {joined(stray)}# a note" } else { typed })
    if not unicode.trim(saved).is_empty() { expected.push_unique(" {unicode.trim(saved)}") }
  }

  if expected.is_empty() { expected.push("") }
  for (word, start) in [("ha", "a"), ("pa", "pa"), ("h", "# h → ∅")] {
    spelled = "{joined(stray)}{word}{joined(stray)}"
    list = lines_typed.map(meaning => "\n{spelled} {meaning}").join("")
    expect written(["h > 0"], word + list)
      == "# 1. h > 0\n" + expected.map(meaning => "{start}{meaning}\n").join("")
  }
}

test "a joiner stays between a meaning's letter and its accent, but not a word's" {
  expect written(["p > b"], "pe\u{200c}\u{301} e\u{200c}\u{301}", "p\nb\né").lines()[1]
    == "bé e\u{200c}\u{301}"
}
