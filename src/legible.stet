// Keeps combining marks in sight. The terminal library drops a mark that begins a run of text or
// follows an invisible character, and drops a space with its mark where a line wraps.
import unicode

// Returns the text with no invisible characters, and with a stand-in for the letter of each mark
// that has none. This is only for show, and is never saved or read back.
pub fn text(written: Str) -> Text {
  // Every sound and feature is measured for each frame, and most are plain.
  if written.is_ascii() { return written }

  var shown = "", previous = ' '
  for char in written.chars {
    if unicode.is_default_ignorable(char) { continue }
    if stand_in(char) is some(base) and not can_carry(previous, char) { shown.add(base) }
    shown.push_char(char)
    previous = char
  }

  shown
}

// Returns what to draw the character on, or none if it stands alone. Hangul's vowels and final
// consonants are drawn inside a syllable and can't go on a circle, so they get its blank fillers.
fn stand_in(char: Char) -> Str? {
  match char {
    '\u{1161}'..='\u{11a7}' | '\u{d7b0}'..='\u{d7c6}' => "\u{115f}"
    '\u{11a8}'..='\u{11ff}' | '\u{d7cb}'..='\u{d7fb}' => "\u{115f}\u{1160}"
    else => if is_mark(char) { "◌" } else { none }
  }
}

fn can_carry(previous: Char, char: Char) -> Bool {
  if not is_mark(char) { return unicode.grapheme_count("{previous}{char}") == 1 }
  not previous.is_space() and unicode.category(previous) is not :control | :format
}

fn is_mark(char: Char) -> Bool {
  unicode.category(char) is :nonspacing_mark | :spacing_mark | :enclosing_mark
}

// Cuts the word in three at `start` and `end`, each moved outward if it would part a letter from
// one of its marks.
pub fn cut_around(word: Str, start: Size, end: Size) -> (Str, Str, Str) {
  var first = 0
  for (at, char) in unicode.char_indices(word) {
    if stand_in(char) is not none { continue }
    if at <= start { first = at }
    if at >= end { return (word[..first], word[first..at], word[at..]) }
  }

  (word[..first], word[first..], "")
}
