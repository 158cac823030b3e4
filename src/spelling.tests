import ./sound_file

fn split_by(spellings: Str, word: Str) -> Text {
  language = sound_file.parse(spellings.replace(" ", "\n"))
  split(language, word).map(sound => language.spelling(sound)).join(" ")
}

test "a sound spelled with two letters is one sound" {
  expect split_by("s h sh a", "shash") == "sh a sh"
  expect split_by("sh s h a aa", "saaah") == "s aa a h"
  expect split_by("t ʃ t͡ʃ ɛ ɛ̃", "t͡ʃɛ̃tʃɛ") == "t͡ʃ ɛ̃ t ʃ ɛ"
}

test "a long spelling gives way if the rest couldn't be read after it" {
  expect split_by("t ts sh a", "tsatsha") == "ts a t sh a"
}

test "a refusal says how far the word could be read" {
  expect split_by("sh a", "shaxa") fails Unspellable { at: 3 }
  expect split_by("sh a", "sa") fails Unspellable { at: 0 }
}

test "a long word with many readings is refused promptly" {
  expect split_by("a aa aaa", "a".repeat(5000) + "x") fails Unspellable { at: 5000 }
}

type Letter = a | b

// Returns every way to write the word with these spellings.
fn readings(spellings: [Text], word: Str) -> List<List<Text>> {
  if word.is_empty() { return [[]] }
  var found = List<List<Text>>()
  for first in spellings {
    rest = word.strip_prefix(first) else continue
    for reading in readings(spellings, rest) { found.push([first] + reading) }
  }

  found
}

test "of all the readings, the one whose long sounds come earliest is taken" (
  mask: u8,
  letters: List<Letter>,
) {
  var spellings = List<Text>()
  for bit, spelling in ["a", "b", "aa", "ab", "ba", "bb", "aba", "bba"] {
    if ((mask >> bit) & 1) == 1 { spellings.push(spelling) }
  }

  word = letters.first_items(9).map(letter => letter.name).join("")
  all = readings(spellings, word)
  if all.max_by(reading => reading.map(sound => sound.size)) is some(best) {
    expect split_by(spellings.join(" "), word) == best.join(" ")
  } else {
    expect split_by(spellings.join(" "), word) fails Unspellable { .. }
  }
}
