// Finds the entries in a file that has one on each line.
import unicode
import ./cleaning

// A line that isn't blank or a comment.
pub data Entry { line_number: Int, first_word: Text, rest: Text }

// What's wrong with one line.
pub data BadLine { message: Text }

pub data Mistake { line_number: Int, message: Text }

// A reader goes on after a bad line, so that the whole file can be corrected at once.
pub data Mistakes { all: List<Mistake> }

// Unicode's line ends, apart from LF. Each also counts as a space, so one that wasn't taken for a
// line end would turn the next entry into features or a meaning. CR LF has to come before CR.
const other_line_ends = ["\r\n", "\r", "\u{b}", "\u{c}", "\u{85}", "\u{2028}", "\u{2029}"]

pub fn with_lf_ends(text: Str) -> Text {
  var with_lf = copy text
  for line_end in other_line_ends { with_lf = with_lf.replace(line_end, "\n") }
  with_lf
}

// Returns what comes before any comment, without the spaces around it.
fn content(line: Str) -> Str { unicode.trim(before_comment(line)) }

// A # begins a comment only at the start of a line or after white space.
fn before_comment(line: Str) -> Str {
  var can_begin = true
  for (at, char) in unicode.char_indices(line) {
    if char == '#' and can_begin { return line[..at] }
    can_begin = char.is_space()
  }

  line
}

// Returns an entry for each line that isn't blank or a comment. The caller has cleaned the text
// in the way that suits an entry's `rest`.
pub fn entries(cleaned: Str) -> List<Entry> {
  spec lines = with_lf_ends(cleaned).lines()
  claim every index, line in lines {
    content(line).is_empty() or result.has(Entry.of(index + 1, content(line)))
  }

  claim every entry in result {
    lines.get(entry.line_number - 1) is some(line)
      and not content(line).is_empty()
      and entry == Entry.of(entry.line_number, content(line))
  }

  claim every at in 1..result.size { result[at - 1].line_number < result[at].line_number }

  var found = List<Entry>()
  text = with_lf_ends(cleaned)
  for index, line in text.lines() {
    invariant every entry in found { entry.line_number <= index }

    written = content(line)
    if not written.is_empty() { found.push(Entry.of(index + 1, written)) }
  }

  found
}

fn Entry.of(line_number: Int, written: Str) -> Entry {
  (first_word, rest) = unicode.split_prefix_where(written, char => not char.is_space())

  // The first word is a spelling, even in a file that was cleaned for its meanings.
  Entry { line_number, first_word: cleaning.for_matching(first_word), rest: unicode.trim(rest) }
}

pub fn Entry.mistake(self, bad: BadLine) -> Mistake {
  Mistake { line_number: @line_number, message: bad.message }
}
