import ./lines { Mistakes }
import ./sound_file

fn sample() -> Inventory { sound_file.parse("s\nh\nsh\na\n\u{e3}") }

// Returns each word as its sounds and its meanings.
fn parsed(text: Str) -> List<Text> {
  language = sample()
  parse(text, language).words.map((sounds, word) => {
    "{sounds.map(sound => language.spelling(sound)).join("-")}={word.meanings.join("/")}"
  })
}

test "a line is a word and any meaning" {
  expect parsed("# Nouns\nasha\tthe  open sea # poetic\n\nhas\n")
    == ["a-sh-a=the  open sea", "h-a-s="]
}

test "a word after a lone CR isn't taken for a meaning" {
  expect parsed("sa sun\rha moon\r") == ["s-a=sun", "h-a=moon"]
}

test "a dot separates letters that would be one sound" {
  expect parsed("asha\nas.ha") == ["a-sh-a=", "a-s-h-a="]
}

test "words that sound alike are one word, with all of their meanings" {
  expect parsed("sasa wind\nsa.sa rope\nsasa wind\nsasa") == ["s-a-s-a=wind/rope"]
}

test "an accent matches however it was typed" { expect parsed("sa\u{303}") == ["s-\u{e3}="] }

test "every word that can't be read is reported with its line" {
  _ = parse("sha\nshéa\nSa\n..\nsa.hax", sample()) catch e {
    expect e.all.map(mistake => "{mistake.line_number}: {mistake.message}") == [
      "2: in shéa, no sound matches the start of éa",
      "3: in Sa, no sound matches the start of Sa",
      "4: expected a word, but found only dots",
      "5: in sa.hax, no sound matches the start of x",
    ]

    return
  }

  panic("the list was accepted")
}

test "any text is either read or refused" (text: Text) {
  found = parse(text, sample()) catch Mistakes(_) { return }
  expect found.words.all((sounds, _) => not sounds.is_empty())
}
