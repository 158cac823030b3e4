// Writes entries into a file in any of the layouts that are allowed, for tests with drawn inputs.
pub table Space | text: Str {
  one           | " "
  several       | "   "
  tab           | "\t"
  no_break      | "\u{a0}"
}

pub table LineEnd | text: Str {
  lf              | "\n"
  cr_lf           | "\r\n"
  cr              | "\r"
  separator       | "\u{2028}"
}

// A line that holds no entry.
pub table Filler   | text: Str {
  empty            | ""
  spaces           | " \t"
  comment          | "# sa voiced"
  indented_comment | "  #"
}

pub table Ending   | text: Str {
  nothing          | ""
  spaces           | " \t"
  comment          | " # not # this"
  close_comment    | "\t#sa"
  no_break_comment | "\u{a0}#sa"
}

pub data LineLayout { above: Filler?, indent: Space?, gap: Space, ending: Ending }
pub data FileLayout { has_byte_order_mark: Bool, line_end: LineEnd, ends_last_line: Bool }

pub type DrawnFile { lines: List<Text> = [] }

pub fn DrawnFile.new() -> DrawnFile { DrawnFile {} }

// Returns the number of the entry's line.
pub fn DrawnFile.add(edit self, first_word: Str, rest: Str, layout: LineLayout) -> Int {
  if layout.above is some(filler) { @lines.push(filler.text) }
  gap = if rest.is_empty() { "" } else { layout.gap.text }
  @lines.push("{layout.indent?.text else ""}{first_word}{gap}{rest}{layout.ending.text}")
  @lines.size
}

pub fn DrawnFile.text(self, layout: FileLayout) -> Text {
  start = if layout.has_byte_order_mark { "\u{feff}" } else { "" }
  end = if layout.ends_last_line { layout.line_end.text } else { "" }
  start + @lines.join(layout.line_end.text) + end
}
