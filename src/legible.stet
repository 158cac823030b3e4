// Keeps combining marks in sight. The terminal library drops a mark that begins a run of text.
import unicode

fn is_mark(char: Char) -> Bool {
  unicode.category(char) is :nonspacing_mark | :spacing_mark | :enclosing_mark
}

// Cuts the text in three at `start` and `end`, each moved outward if it would part a letter from
// one of its marks.
pub fn cut_around(text: Str, start: Size, end: Size) -> (Str, Str, Str) {
  var first = 0
  for (at, char) in unicode.char_indices(text) {
    if is_mark(char) { continue }
    if at <= start { first = at }
    if at >= end { return (text[..first], text[first..at], text[at..]) }
  }

  (text[..first], text[first..], "")
}
