import ./sound_file
import ./word_file

fn picked_out(written: Str, position: Size) -> Text {
  language = sound_file.parse("s\nh\nsh\né\nस\nत\n\u{94d}")
  state = App.new(language, word_file.parse(written, language))
  word_runs(state, state.lexicon.words.keys()[0], position).map(run => run.text).join("|").trim()
}

test "the whole of the contrasting sound is picked out" {
  expect picked_out("éshé", 1) == "é|sh|é|"
  expect picked_out("és.hé", 1) == "é|s|.hé|"
  expect picked_out(".és..hé", 2) == ".és..|h|é|"
}

test "in a conjunct, only the sound's own letter is picked out, with its marks" {
  expect picked_out("स्त", each(0, 1)) == "|स्|त|"
  expect picked_out("स्त", 2) == "स्|त||"
}

test "any pair gets some of a bar, and the most get all of it" {
  expect bar(0, 0) == "" and bar(3, 5) == "■■■"
  expect bar(1, 900) == "■" and bar(900, 900).char_count() == bar_width
}
