// Checks that combining marks can be seen, when they're sounds of their own. It reads only the
// screen, and never the program's state.
import extra/term_ui as ui
import extra/tui { Frame }
import ./app { App }
import ./panels { read_panel }
import ./sound_file
import ./view
import ./word_file

const end = "\x1b[F"
const right = "\x1b[C"

const tone_sounds = "p stop\nɛ vowel\nɔ vowel back\n\u{301} tone high\n\u{300} tone"
const tone_words = "pɛ\u{301} fire\npɛ\u{300} water\npɔ\u{301} stone"

type Screen { state: App, session: ui.Session, frame: Frame }

fn Screen.new(
  keys: Str,
  sounds: Str = tone_sounds,
  words: Str = tone_words,
  columns: Int = 80,
) -> Screen {
  inventory = sound_file.parse(sounds)
  state = App.new(inventory, word_file.parse(words, inventory))
  var screen = Screen { state, session: ui.Session.new((columns, 24)), frame: Frame.new((0, 0)) }
  screen.press(keys)
  screen
}

fn Screen.press(edit self, keys: Str) {
  @session.send_keys(keys)
  @frame =
    @session.render((edit provider) => with ui.View = edit provider { view.show(edit @state) })
}

fn Screen.panel(self, title: Str) -> List<Text> { read_panel(@frame, title) }

fn Screen.pairs(self) -> List<Text> {
  rows = @frame.text().lines().map(line => line.replace("│", "").words().list().join(" "))
  rows.filter(row => row.contains(" ~ ") and not row.starts_with("╭"))
}

fn Screen.picked_out(self) -> List<Text> {
  @frame.runs().flat_map(row => {
    row.filter(run => run.style.underline and run.style.color == :yellow).map(run => run.text)
  })
}

test "case 1: a pair keeps its tones, and a tone is picked out with its letter" {
  low = Screen("\t{end}\r")
  expect low.pairs() == ["pɛ\u{300} water ~ pɛ\u{301} fire"]
  expect low.picked_out() == ["ɛ\u{300}", "ɛ\u{301}"]

  vowel = Screen("\t{right}\r")
  expect vowel.pairs() == ["pɛ\u{301} fire ~ pɔ\u{301} stone"]
  expect vowel.picked_out() == ["ɛ\u{301}", "ɔ\u{301}"]
}

test "case 2: so do a dental mark and Devanagari vowel signs" {
  sounds = "t stop\nk stop back\na vowel\n\u{32a} dental"
  dental = Screen("\t\r", sounds, "t\u{32a}a one\nk\u{32a}a two\nta three\nka four")
  expect dental.pairs() == ["t\u{32a}a one ~ k\u{32a}a two", "ta three ~ ka four"]

  signs = "क stop\nल liquid\n\u{941} vowel high\n\u{93e} vowel"
  screen = Screen("\t{end}\r", signs, "कुल family\nकाल time")
  expect screen.pairs() == ["काल time ~ कुल family"] and screen.picked_out() == ["का", "कु"]
}
