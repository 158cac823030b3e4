// Reads a panel's text back from the screen, without its border or scrollbar.
import unicode
import extra/tui { Frame }

// Returns the title and the lines of the panel whose title begins so, with spaces closed up.
pub fn read_panel(frame: Frame, title: Str) -> List<Text> {
  text = frame.text()
  lines = text.lines()
  top = lines.find_where(line => line.contains("╭ {title}")) else panic("no {title} in\n{text}")
  left = unicode.display_width(lines[top].cut_text("╭ {title}").0)
  var found = List<Text>()
  for line in lines[top..] {
    chars = line[unicode.truncate(line, left, "").size..].char_list()
    if chars[0] == '╰' { break }
    var inside = ""
    for char in chars[1..] {
      if char is '│' | '╮' { break }
      if char is not '─' | '┃' { inside.push_char(char) }
    }

    if not inside.is_blank() { found.push(inside.words().list().join(" ")) }
  }

  found
}
