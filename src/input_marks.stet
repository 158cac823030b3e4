// Makes up for the marks that the terminal library's input doesn't draw, which are those that have
// nothing to sit on. A circle can't be put in the input, since it would become typed text.
import unicode
import extra/tui
import ./legible

// Returns the marks that begin the line, to be drawn just in front of the input.
pub fn in_front(line: Str) -> Text { legible.text(undrawn_start(line)) }

// Returns the whole line, to be drawn again, if the input drops any later mark. It does that after
// a tab, another control character or a zero-width space.
pub fn repeated_line(line: Str) -> Text? {
  drawn = line[undrawn_start(line).size..]
  if unicode.graphemes(drawn).all(cluster => in_front(cluster).is_empty()) { return none }
  unicode.words(legible.text(line)).join(" ")
}

// Returns whatever takes no room at the start of the text.
fn undrawn_start(text: Str) -> Str {
  (start, _) = unicode.split_prefix_where(text, char => tui.display_width("{char}") == 0)
  start
}
