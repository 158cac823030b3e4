// Keeps combining marks in sight. The terminal library drops a mark that begins a run of text or
// follows an invisible character, and drops a space with its mark where a line wraps.
import unicode

// Returns the text with no invisible characters, and with a dotted circle under each mark that has
// no letter before it. This is only for show, and is never saved or read back.
pub fn text(written: Str) -> Text {
  var shown = "", has_letter = false
  for char in written.chars {
    if unicode.is_default_ignorable(char) { continue }
    if is_mark(char) and not has_letter { shown.add("◌") }
    shown.push_char(char)
    has_letter = not char.is_space() and unicode.category(char) is not :control | :format
  }

  shown
}

fn is_mark(char: Char) -> Bool {
  unicode.category(char) is :nonspacing_mark | :spacing_mark | :enclosing_mark
}

// Cuts the word in three at `start` and `end`, each moved outward if it would part a letter from
// one of its marks.
pub fn cut_around(word: Str, start: Size, end: Size) -> (Str, Str, Str) {
  var first = 0
  for (at, char) in unicode.char_indices(word) {
    if is_mark(char) { continue }
    if at <= start { first = at }
    if at >= end { return (word[..first], word[first..at], word[at..]) }
  }

  (word[..first], word[first..], "")
}
