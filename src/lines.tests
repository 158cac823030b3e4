table Piece      | char: Char {
  letter         | 'a'
  other_letter   | 'ʃ'
  comma          | ','
  space          | ' '
  no_break_space | '\u{a0}'
  hash           | '#'
  lf             | '\n'
  cr             | '\r'
  separator      | '\u{2028}'
  joiner         | '\u{200d}'
}

// Goes through the text once, a character at a time.
fn expected_entries(pieces: [Piece]) -> List<Entry> {
  var found = List<Entry>(), line_number = 1, is_comment = false, spaces = ""
  for at, piece in pieces {
    previous = pieces[..at].last_where(earlier => earlier is not :joiner) else :lf
    follows_text = previous is :letter | :other_letter | :comma | :hash
    match piece {
      :joiner => if follows_text and not is_comment {
        edit entry = found[found.size - 1]
        if not entry.rest.is_empty() { entry.rest.push_char(piece.char) }
      }
      :lf if previous is :cr => {}
      :lf | :cr | :separator => (line_number, is_comment) = (line_number + 1, false)
      :hash if not follows_text => is_comment = true
      :space | :no_break_space => spaces.push_char(piece.char)
      :letter | :other_letter | :comma | :hash => if not is_comment {
        gap = replace(edit spaces, "")
        if found.last()?.line_number != line_number {
          found.push(Entry { line_number, first_word: "{piece.char}", rest: "" })
          continue
        }

        edit entry = found[found.size - 1]
        if not entry.rest.is_empty() {
          entry.rest.add("{gap}{piece.char}")
        } else if gap.is_empty() {
          entry.first_word.push_char(piece.char)
        } else {
          entry.rest.push_char(piece.char)
        }
      }
    }
  }

  found
}

test "every letter outside a comment ends up in its line's entry" (pieces: List<Piece>) {
  text = pieces.map(piece => "{piece.char}").join("")
  expect entries(cleaning.for_meanings(text)) == expected_entries(pieces)
}

// Returns one of Unicode's invisible characters. Each of its ranges is as likely as any other.
fn invisible(pick: u16) -> Char {
  ranges = unicode.property_ranges("Default_Ignorable_Code_Point") else panic("Unicode has these")
  count = ranges.size / 2
  (first, last) = (ranges[pick % count * 2], ranges[pick % count * 2 + 1])
  Char.of(u32(first + pick / count % (last - first + 1))) else panic("it's a character")
}

test "files that look the same have entries that look the same" (drawn: List<(Piece, Bool, u16?)>) {
  var plain = "", with_invisibles = ""
  for (piece, has_accent, pick) in drawn {
    accent = if has_accent { "\u{303}" } else { "" }
    hidden = if pick is some(picked) { "{invisible(picked)}" } else { "" }
    plain.add("{piece.char}{accent}")
    with_invisibles.add("{hidden}{piece.char}{hidden}{accent}")
  }

  expect as_seen(with_invisibles) == as_seen(plain)
  expect entries(cleaning.for_matching(with_invisibles)) == as_seen(plain)
}

// What follows the first word may be a meaning, which keeps some invisible characters.
fn as_seen(text: Str) -> List<Entry> {
  found = entries(cleaning.for_meanings(text))
  found.map(entry => Entry { ..entry, rest: cleaning.for_matching(entry.rest) })
}
