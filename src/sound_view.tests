import ./driver { Screen, down, escape, right }
import ./example
import ./sound_file
import ./word_file

fn open_p(keys: Str) -> Screen {
  Screen("\t\r{keys}", example.small_sounds, example.small_words)
}

test "opening a sound lists its neighbors, and its pairs with the nearest" {
  screen = open_p("")
  expect screen.shows("It tells apart 3 pairs of words. Top contrasts: b (2), m (1).")
  expect screen.shows("│ b 1 2 ■■ [+voiced] │\n│ t 1 0 [-labial] │")
  expect screen.shows("│ pata leaf ~ bata child │\n│ tap ~ tab │")
}

test "the summary names only four contrasts, though a fifth has as many pairs" {
  var screen = Screen("\t\r")
  expect screen.panel("Sound p")[1]
    == "It tells apart 16 pairs of words. Top contrasts: b (3), t (2), k (2), s (2)."

  for _ in 0..27 {
    if not screen.shows("╭ p ~ sh:") { screen.press(down) }
  }

  expect screen.panel("p ~ sh")[0] == "p ~ sh: 2 word pairs"
}

test "the pairs follow the selected neighbor" {
  expect open_p("{down}").shows("No two words differ only by one p in place of t.")
  expect open_p("{down}{down}{down}").shows("│ pata leaf ~ mata eye │")
}

test "words that differ twice aren't a pair, and the panel's sentence is true of them" {
  screen = Screen("\t\r", words: "papa\nbaba")
  expect screen.shows("│ No two words differ only by one p in place of b. │")
}

test "a # in a meaning is plain text, unless a space comes before it" {
  screen = Screen("\t\r", words: "pala the note C#; a tune # check this\nbala #child")
  expect screen.shows("│ pala the note C#; a tune ~ bala │")
}

test "a sound that's only added to a word makes no pair, and isn't said to tell nothing apart" {
  var screen = Screen("\t{right.repeat(16)}\r", words: "pala\npalan")
  expect screen.shows("╭ Sound n ")
  expect screen.shows("│ No two words differ only by having another sound in its place. │")
  for _ in 0..screen.state.inventory.sounds.size - 1 {
    expect screen.shows(": 0 word pairs")
    screen.press(down)
  }
}

test "Enter opens a neighbor in turn" { expect open_p("\r").shows("│ bata child ~ pata leaf │") }

test "one Escape leaves an opened neighbor, with the cursor still on the first sound" {
  var screen = Screen("\t\r{down}\r")
  expect screen.panel("Sound ")[0] == "Sound t"
  screen.press(escape)
  expect screen.panel("Sounds:").last() == "p: consonant labial stop"
}

test "Escape goes back to the same sound, with the marks kept" {
  var screen = Screen("\t {right}\r", example.small_sounds, example.small_words)
  screen.press(escape)
  screen.press(" ")
  expect screen.shows("│ ● Marked: p b │")
}

fn picked_out(written: Str, position: Size) -> Text {
  language = sound_file.parse("s\nh\nsh\né\nस\nत\n\u{94d}")
  state = App.new(language, word_file.parse(written, language))
  word_runs(state, state.lexicon.words.keys()[0], position).map(run => run.text).join("|").trim()
}

test "the whole of the contrasting sound is picked out" {
  expect picked_out("éshé", 1) == "é|sh|é|"
  expect picked_out("és.hé", 1) == "é|s|.hé|"
  expect picked_out(".és..hé", 2) == ".és..|h|é|"
}

test "in a conjunct, only the sound's own letter is picked out, with its marks" {
  expect picked_out("स्त", each(0, 1)) == "|स्|त|"
  expect picked_out("स्त", 2) == "स्|त||"
}

test "any pair gets some of a bar, and the most get all of it" {
  expect bar(0, 0) == "" and bar(3, 5) == "■■■"
  expect bar(1, 900) == "■" and bar(900, 900).char_count() == bar_width
}
