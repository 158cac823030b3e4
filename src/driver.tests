// Runs the whole interface with no terminal. A test types keys into a Screen, and reads it back.
import unicode
import extra/term_ui as ui
import extra/tui { Event, Frame }
import ./app { App }
import ./description { Description }
import ./example
import ./shortener { Draft, SharedDraft }
import ./sound_file
import ./view
import ./word_file

pub const clear_line = "\x15"
pub const down = "\x1b[B"
pub const end = "\x1b[F"
pub const escape = "\x1b"
pub const home = "\x1b[H"
pub const right = "\x1b[C"
pub const save = "\x13"
pub const shift_tab = "\x1b[Z"
pub const take_back = "\x12"

pub type Screen {
  pub readonly state: App,
  pub session: ui.Session,
  pub readonly frame: Frame,
  // No search runs in the background, so a description is shortened only when a test asks.
  draft: Draft,
}

// Starts on the text of these two files, and types the keys.
pub fn Screen.new(
  keys: Str,
  sounds: Str = example.sounds,
  words: Str = example.words,
  size: (Int, Int) = (80, 24),
) -> Screen {
  inventory = sound_file.parse(sounds)
  var screen = Screen {
    state: App.new(inventory, word_file.parse(words, inventory)),
    session: ui.Session.new(size),
    frame: Frame.new((0, 0)),
    draft: Draft.new(),
  }

  screen.press(keys)
  screen
}

// Types the keys, and draws the screen as main does. Esc has to be the last of them, or it's read
// as Alt.
pub fn Screen.press(edit self, keys: Str) {
  @session.send_keys(keys)
  with SharedDraft = edit @draft {
    @frame = @session.render((edit provider) => with ui.View = edit provider {
      @state.consult_shortener()
      view.show(edit @state)
    })
  }
}

// Sends any other event, such as a paste or a click.
pub fn Screen.send(edit self, take event: Event) {
  @session.send_event(event)
  @press("")
}

// Presses Tab until the control with this name has the focus.
pub fn Screen.focus(edit self, name: Str) {
  for _ in 0..5 {
    if @session.focused_name() != name { @press("\t") }
  }

  expect @session.focused_name() == name
}

// Returns the description that the background search would start on now, if there's any.
pub fn Screen.begin_search(edit self) -> Description? {
  with SharedDraft = edit @draft { SharedDraft.unfinished() }
}

// Delivers what that search finds, even if the marks have changed since it began.
pub fn Screen.deliver_search(edit self, take begun: Description) {
  begun.improve()
  with SharedDraft = edit @draft { SharedDraft.offer(begun) }
  @press("")
}

pub fn Screen.finish_search(edit self) {
  while @begin_search() is some(begun) { @deliver_search(begun) }
}

pub fn Screen.text(self) -> Text { @frame.text() }

// Says that the text is on the screen, once the spaces in each row are closed up.
pub fn Screen.shows(self, text: Str) -> Bool {
  @text().lines().map(line => line.words().list().join(" ")).join("\n").contains(text)
}

// Returns the title and the lines of the panel whose title begins so. Its border and scrollbar are
// left out, and spaces are closed up.
pub fn Screen.panel(self, title: Str) -> List<Text> {
  text = @text()
  lines = text.lines()
  top = lines.find_where(line => line.contains("╭ {title}")) else panic("no {title} in\n{text}")
  left = unicode.display_width(lines[top].cut_text("╭ {title}").0)
  var found = List<Text>()
  for line in lines[top..] {
    chars = line[unicode.truncate(line, left, "").size..].char_list()
    if chars[0] == '╰' { break }
    var inside = ""
    for char in chars[1..] {
      if char is '│' | '╮' { break }
      if char is not '─' | '┃' { inside.push_char(char) }
    }

    if not inside.is_blank() { found.push(inside.words().list().join(" ")) }
  }

  found
}

// Says that the line for a new change holds just this, and that it's drawn.
pub fn Screen.has_line(self, line: Str) -> Bool {
  @state.line == line and @text().lines()[1].starts_with("│ {line} ")
}

// Returns the letters that are picked out in the pairs, row by row.
pub fn Screen.picked_out(self) -> List<Text> {
  @frame.runs().flat_map(row => {
    row.filter(run => run.style.underline and run.style.color == :yellow).map(run => run.text)
  })
}
