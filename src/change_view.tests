// Types into the whole view at 80 by 24, and reads the screen.
import extra/tui { Frame }
import ./panels { read_panel }
import ./sound_file
import ./view
import ./word_file

const escape = "\x1b"
const take_back = "\x12"

const example_sounds: Str = embed "../example/sounds.txt"
const example_words: Str = embed "../example/words.txt"

type Screen { state: App, session: ui.Session, frame: Frame }

fn Screen.new(keys: Str, words: Str = example_words, sounds: Str = example_sounds) -> Screen {
  language = sound_file.parse(sounds)
  state = App.new(language, word_file.parse(words, language))
  var screen = Screen { state, session: ui.Session.new((80, 24)), frame: Frame.new((0, 0)) }
  screen.press(keys)
  screen
}

fn Screen.press(edit self, keys: Str) {
  @session.send_keys(keys)
  @frame =
    @session.render((edit provider) => with ui.View = edit provider { view.show(edit @state) })
}

fn Screen.panel(self, title: Str) -> List<Text> { read_panel(@frame, title) }

fn Screen.sounds(self) -> List<Text> { @panel("Sounds in the last change")[1..] }

// Says that the line holds just this, and that it's drawn.
fn Screen.has_line(self, line: Str) -> Bool {
  @state.line == line and @frame.text().lines()[1].starts_with("│ {line} ")
}

test "s is named on the main screen, whose help still takes one row" {
  expect Screen("+\t").frame.text().lines()[23].ends_with("c clear  s changes  q quit")
  marked = Screen("+\t ").frame.text()
  expect marked.contains("s changes these sounds") and marked.lines()[23].starts_with("tab panel")
}

test "s does nothing while a sound is open" {
  expect Screen("\t\rs").frame.text().contains("Neighbors")
}

test "with no marks the line starts empty, whatever was left in it" {
  var screen = Screen("sp > ")
  screen.press(escape)
  screen.press("s")
  expect screen.has_line("") and screen.sounds() == ["There are no changes yet."]
}

test "Enter adds to a numbered list, which Esc keeps" {
  var screen = Screen("sp > b\rh > 0\r")
  screen.press(escape)
  screen.press("s0 > a\r")
  expect screen.panel("Changes") == ["Changes: 3", "1. p > b", "2. h > 0", "3. 0 > a"]
  expect screen.has_line("")
}

test "Esc gives the focus back to the panel that had it" {
  (keys, name) = each(("", "features"), ("\t", "sounds"), ("\t \t", "description"))
  var screen = Screen("{keys}s\t")
  screen.press(escape)
  expect screen.session.focused_name() == name
}

test "the key that's named takes the last change back, from any panel" {
  var screen = Screen("sp > b\rh  > 0\rxyz\r" + "\t".repeat(each(0..5)))
  expect screen.frame.text().contains("ctrl+r take back the last change")
  screen.press("{take_back} / _ #")
  expect screen.has_line("h  > 0 / _ #") and screen.panel("Changes") == ["Changes: 1", "1. p > b"]
  expect screen.sounds() == ["p → b"] and not screen.frame.text().contains("Not added")
  screen.press(take_back.repeat(2))
  expect screen.has_line("p > b") and screen.panel("Changes") == ["Changes: 0"]
}

test "q doesn't quit from any panel of the Changes screen, but does after Esc" {
  var screen = Screen("sp > b\r" + "\t".repeat(each(0..5)) + "q")
  expect not screen.session.has_quit() and not screen.frame.text().contains("quit")
  screen.press(escape)
  screen.press("q")
  expect screen.session.has_quit()
}

test "it says what the last change does to sounds, with no word list" {
  expect Screen("s[+labial +stop] > 0\r", "").sounds() == ["p is deleted", "b is deleted"]
  expect Screen("s0 > e\r", "").sounds() == ["e is inserted."]
  expect Screen("s[+stop +vowel] > e\r", "").sounds() == ["TARGET selects no sound."]
}

test "case 8: a bad change is refused, and stays in the line" {
  (line, reason) = each(
    ("q > k", "no sound q"),
    ("[+vioced] > p", "no feature vioced"),
    ("p > [+voiced -voiced]", "both +voiced and -voiced"),
    ("p b", "expected > after p"),
    ("p >", "RESULT is missing"),
    ("p > b / a", "_ is missing"),
    ("p > b / a # _", "# in BEFORE"),
    ("0 > 0", "and not 0"),
    ("0 > [+vowel]", "and not [+vowel]"),
  )

  screen = Screen("s{line}\r")
  expect screen.has_line(line) and screen.panel("New change")[2..].join(" ").contains(reason)
  expect screen.panel("Changes") == ["Changes: 0"] and not screen.session.has_quit()
}

test "a very long refusal leaves the line and the list in view" {
  screen = Screen("sp > b\r{"x".repeat(900)}end\r")
  expect screen.panel("New change")[1].ends_with("xend")
  expect screen.panel("New change")[2].starts_with("Not added: there's no sound")
  expect screen.panel("Changes")[1] == "1. p > b"
}
