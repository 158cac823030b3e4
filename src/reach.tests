// Checks that the keys reach everything on an 80 by 24 screen, however much has to scroll. It reads
// only the screen, and never the program's state.
import extra/term_ui as ui
import extra/tui { Frame }
import ./app { App }
import ./panels { read_panel }
import ./sound_file
import ./view
import ./word_file

const down = "\x1b[B"
const right = "\x1b[C"

const example_sounds: Str = embed "../example/sounds.txt"
const example_words: Str = embed "../example/words.txt"

type Screen { state: App, session: ui.Session, frame: Frame }

fn Screen.new(sounds: Str, words: Str = "") -> Screen {
  inventory = sound_file.parse(sounds)
  state = App.new(inventory, word_file.parse(words, inventory))
  var screen = Screen { state, session: ui.Session.new((80, 24)), frame: Frame.new((0, 0)) }
  screen.press("")
  screen
}

fn Screen.press(edit self, keys: Str) {
  @session.send_keys(keys)
  @frame =
    @session.render((edit provider) => with ui.View = edit provider { view.show(edit @state) })
}

// Returns the words of the tile or the row that the cursor is drawn on.
fn Screen.selected(self) -> List<Text> {
  ui.highlighted_text(@frame).words().map(word => copy word)
}

// Scrolls the panel that has the focus to its end, and returns each of the lines that it showed.
fn Screen.scroll_through(edit self, title: Str) -> List<Text> {
  var visible = read_panel(@frame, title)
  var seen = copy visible[1..]
  loop {
    @press(down)
    next = read_panel(@frame, title)
    if next == visible { return seen }
    seen.push(next[next.size - 1])
    visible = next
  }
}

test "all ten differences between ch and w can be read, and so can their pair" {
  var screen = Screen(example_sounds, example_words)
  screen.press("\t{right.repeat(6)}\r")
  for _ in 0..27 {
    if screen.selected()[0] != "w" { screen.press(down) }
  }

  screen.press("\t")
  shown = screen.scroll_through("ch ~ w").join(" ")
  expect shown.contains("acha to cut ~ awa water")
  expect shown.contains(
    "[+labial +voiced +dorsal +sonorant +high +back -stop -coronal -palatal -sibilant]"
  )
}
