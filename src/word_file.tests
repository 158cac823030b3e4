import ./drawn_file { DrawnFile, FileLayout, LineLayout }
import ./sound_file

fn sample() -> Inventory { sound_file.parse("s\nh\nsh\na\n\u{e3}") }

// Returns each word as its sounds and its meanings.
fn parsed(text: Str) -> List<Text> {
  language = sample()
  parse(text, language).words.map((sounds, word) => {
    "{sounds.map(sound => language.spelling(sound)).join("-")}={word.meanings.join("/")}"
  })
}

test "a line is a word and any meaning" {
  expect parsed("# Nouns\nasha\tthe  open sea # poetic\n\nhas\n")
    == ["a-sh-a=the  open sea", "h-a-s="]
}

test "a word after a lone CR isn't taken for a meaning" {
  expect parsed("sa sun\rha moon\r") == ["s-a=sun", "h-a=moon"]
}

test "a dot separates letters that would be one sound" {
  expect parsed("asha\nas.ha") == ["a-sh-a=", "a-s-h-a="]
}

test "words that sound alike are one word, with all of their meanings" {
  expect parsed("sasa wind\nsa.sa rope\nsasa wind\nsasa") == ["s-a-s-a=wind/rope"]
}

test "an accent matches however it was typed" { expect parsed("sa\u{303}") == ["s-\u{e3}="] }

test "every word that can't be read is reported with its line" {
  _ = parse("sha\nshéa\nSa\n..\nsa.hax", sample()) catch e {
    expect e.all.map(mistake => "{mistake.line_number}: {mistake.message}") == [
      "2: in shéa, no sound matches the start of éa",
      "3: in Sa, no sound matches the start of Sa",
      "4: expected a word, but found only dots",
      "5: in sa.hax, no sound matches the start of x",
    ]

    return
  }

  panic("the list was accepted")
}

test "any text is either read or refused" (text: Text) {
  found = parse(text, sample()) catch Mistakes(_) { return }
  expect found.words.all((sounds, _) => not sounds.is_empty())
}

// Neither x nor # is a sound's letter.
table Letter   | typed: Str | normal: Str {
  s            | "s"        | "s"
  h            | "h"        | "h"
  a            | "a"        | "a"
  dot          | "."        | "."
  whole_accent | "\u{e3}"   | "\u{e3}"
  added_accent | "a\u{303}" | "\u{e3}"
  x            | "x"        | "x"
  a_and_hash   | "a#"       | "a#"
}

table Meaning | text: Str {
  missing     | ""
  short       | "sa"
  long        | "the  open sea, at dawn."
  with_hash   | "C#; a,#b"
}

type Letters = List<Letter> where 1 <= it.size <= 4
data DrawnWord { letters: Letters, meaning: Meaning, layout: LineLayout }

fn DrawnWord.is_bad(self) -> Bool {
  @letters.any(letter => letter is :x | :a_and_hash) or @letters.all(letter => letter is :dot)
}

fn DrawnWord.spelling(self) -> Text { @letters.map(letter => letter.normal).join("") }

// In the sample, s and h make one sound when they're side by side, and no other letters do.
fn DrawnWord.sounds(self) -> List<SoundId> {
  one_letter_each = @spelling().replace("sh", "S").replace(".", "")
  one_letter_each.char_list().map(char => {
    ['s', 'h', 'S', 'a', '\u{e3}'].find(char) else panic("{char} isn't a sound")
  })
}

// Returns the file, and the numbers of its bad lines.
fn file_of(drawn: [DrawnWord], layout: FileLayout) -> (Text, List<Int>) {
  var file = DrawnFile.new(), bad = List<Int>()
  for word in drawn {
    typed = word.letters.map(letter => letter.typed).join("")
    line_number = file.add(typed, word.meaning.text, word.layout)
    if word.is_bad() { bad.push(line_number) }
  }

  (file.text(layout), bad)
}

test "a drawn list gives just its words, first spellings and meanings" (
  drawn: List<DrawnWord>,
  layout: FileLayout,
) {
  good = drawn.filter(word => not word.is_bad())
  var expected = List<(List<SoundId>, Word)>()
  for sounds, alike in good.group_by(word => word.sounds()) {
    meanings = Set<Text>.of(
      alike.filter(word => word.meaning is not :missing).map(word => word.meaning.text)
    )
    expected.push((sounds, Word { spelling: alike[0].spelling(), meanings: meanings.keys() }))
  }

  expect parse(file_of(good, layout).0, sample()).words.map((sounds, word) => (sounds, word))
    == expected
}

test "a drawn list is refused for just its bad lines" (drawn: List<DrawnWord>, layout: FileLayout) {
  (text, bad) = file_of(drawn, layout)
  _ = parse(text, sample()) catch e {
    expect e.all.map(mistake => mistake.line_number) == bad and not bad.is_empty()
    return
  }

  expect bad.is_empty()
}
