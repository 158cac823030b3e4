// Reads a file that has one entry on each line, and gathers the mistakes in it.
import unicode

// What's wrong with one line.
pub data BadLine { message: Text }

pub data Mistake { line_number: Int, message: Text }
pub data Mistakes { all: List<Mistake> }

// Calls `read_entry` for each line that isn't blank or a comment. It goes on after a bad line, so
// that the whole file can be corrected at once.
pub fn for_each_entry(text: Str, read_entry: fn(Str) fails BadLine) {
  var mistakes = List<Mistake>()

  // In normal form, an accented letter is the same however it was typed.
  normal = unicode.nfc(text.trim_prefix("\u{feff}"))
  for index, line in normal.lines() {
    entry = unicode.trim(line.cut('#').0)
    if entry.is_empty() { continue }
    read_entry(entry) catch bad {
      mistakes.push(Mistake { line_number: index + 1, message: bad.message })
    }
  }

  if not mistakes.is_empty() { fail Mistakes { all: mistakes } }
}

// Splits an entry into its first word and the rest.
pub fn cut_first_word(entry: Str) -> (Str, Str) {
  (word, rest) = unicode.split_prefix_where(entry, char => not char.is_space())
  (word, unicode.trim(rest))
}
