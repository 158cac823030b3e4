// Reads a file that has one entry on each line, and gathers the mistakes in it.
import unicode

// What's wrong with one line.
pub data BadLine { message: Text }

pub data Mistake { line_number: Int, message: Text }
pub data Mistakes { all: List<Mistake> }

// Unicode's line ends, apart from LF. Each also counts as a space, so one that wasn't taken for a
// line end would turn the next entry into features or a meaning. CR LF has to come before CR.
const other_line_ends = ["\r\n", "\r", "\u{b}", "\u{c}", "\u{85}", "\u{2028}", "\u{2029}"]

// Returns the text with LF for every line end, and each accented letter in one form, however it was
// typed.
fn normalized(text: Str) -> Text {
  var normal = unicode.nfc(text.trim_prefix("\u{feff}"))
  for line_end in other_line_ends { normal = normal.replace(line_end, "\n") }
  normal
}

// Calls `read_entry` for each line that isn't blank or a comment. It goes on after a bad line, so
// that the whole file can be corrected at once.
pub fn for_each_entry(text: Str, read_entry: fn(Str) fails BadLine) {
  var mistakes = List<Mistake>()
  normal = normalized(text)
  for index, line in normal.lines() {
    entry = unicode.trim(line.cut('#').0)
    if entry.is_empty() { continue }
    read_entry(entry) catch bad {
      mistakes.push(Mistake { line_number: index + 1, message: bad.message })
    }
  }

  if not mistakes.is_empty() { fail Mistakes { all: mistakes } }
}

// Splits an entry into its first word and the rest.
pub fn cut_first_word(entry: Str) -> (Str, Str) {
  (word, rest) = unicode.split_prefix_where(entry, char => not char.is_space())
  (word, unicode.trim(rest))
}
