// A Session runs the view with no terminal.
import ./example
import ./shortener { Draft, SharedDraft }
import ./sound_file
import ./word_file

const down = "\x1b[B"
const escape = "\x1b"
const right = "\x1b[C"

const sample_sounds = """
  p  consonant labial stop
  b  consonant labial stop voiced
  m  consonant labial nasal voiced
  t  consonant stop
  d  consonant stop voiced
  sh consonant fricative
  a  voiced
  """

const sample_words = """
  pata leaf
  bata child
  mata eye
  tap
  tab
  pasha river
  """

fn app_of(sounds: Str, words: Str = "") -> App {
  language = sound_file.parse(sounds)
  App.new(language, word_file.parse(words, language))
}

fn sample_app() -> App { app_of(sample_sounds, sample_words) }

fn render(edit session: ui.Session, edit state: App) -> Text {
  session.render((edit provider) => with ui.View = edit provider { show(edit state) }).text()
}

// Does at once what the shortener does in the background.
fn finish_search(edit state: App) {
  var best = copy (state.description else return)
  while not best.is_shortest { best.improve() }
  with SharedDraft = Draft.new() {
    _ = SharedDraft.exchange(best)
    state.consult_shortener()
  }
}

// Returns the text on the screen after each group of keys is typed, with runs of spaces closed up.
fn screen_after(groups: [Str], take start: App = sample_app()) -> Text {
  var state = start, session = ui.Session.new((80, 24))
  for keys in groups {
    session.send_keys(keys)
    _ = render(edit session, edit state)
    finish_search(edit state)
  }

  render(edit session, edit state).lines().map(line => line.words().list().join(" ")).join("\n")
}

test "the screen shows the sounds, and the features of the one under the cursor" {
  expect screen_after([]).contains("p b m t d sh a")
  expect screen_after([]).contains("p: consonant labial stop")
  expect screen_after(["\t", right, right]).contains("m: consonant labial voiced nasal")
}

test "Space asks for a feature, then for its absence, and then for neither" {
  expect screen_after([down, " "]).contains("[+labial]")
  expect screen_after([down, " "]).contains("│ p b m │")
  expect screen_after([down, "  "]).contains("│ t d sh a │")
  expect screen_after([down, "   "]).contains("Sounds: 7 of 7")
}

test "each chosen feature narrows the sounds further, and c brings them all back" {
  keys = [down, "-", down, "+"]
  expect screen_after(keys).contains("[+stop -labial]") and screen_after(keys).contains("│ t d │")
  expect screen_after([down, "-", down, "+c"]).contains("Sounds: 7 of 7")
}

test "each feature shows how many of the remaining sounds have it" {
  expect screen_after([]).contains("│ voiced 4 │")
  expect screen_after([down, "+"]).contains("│ voiced 2 │")
}

test "it says when no sound is left" {
  expect screen_after(["-", down, "+"]).contains("No sound fits all of those features.")
}

test "the cursor stays on its sound as others are hidden" {
  expect screen_after(["\t", right, right, right, "\t", down, "-"]).contains("t: consonant stop")
}

test "marking a natural group gives its shortest description" {
  screen = screen_after(["\t ", right, " "])
  expect screen.contains("│ ●p ●b m t d sh a │") and screen.contains("│ [+labial +stop] │")
  expect screen.contains("│ Exact. 2 features, the fewest possible.")
  expect screen.contains("│ ● Marked: p b │") and not screen.contains("extras")
}

test "semicolons between features don't spoil a description" {
  state = app_of("p labial; stop\nb labial; stop; voiced\nm labial voiced nasal\nt stop")
  screen = screen_after(["\t ", right, " ", right, " "], state)
  expect screen.contains("│ Exact. 1 feature") and screen.contains("│ [+labial] │")
  expect state.inventory.features == ["labial", "stop", "voiced", "nasal"]
}

test "marking any other group names the extras" {
  screen = screen_after(["\t ", right, right, " "])
  expect screen.contains("│ ●p ○b ●m t d sh a │") and screen.contains("│ [+labial] │")
  expect screen.contains("│ ○ Unavoidable extras: b │")
    and screen.contains("│ Not exact. 1 feature")
}

test "Space takes a mark off again, and x takes them all off" {
  expect screen_after(["\t ", right, "  "]).contains("│ ● Marked: p │")
  expect screen_after(["\t  "]).contains("Mark sounds to find")
  expect screen_after(["ax"]).contains("Mark sounds to find")
}

test "a marks what's shown, and the description still answers for the hidden sounds" {
  screen = screen_after(["+", down, "+ac"])
  expect screen.contains("│ ●p ●b ●m t d sh a │") and screen.contains("│ [+labial] │")
  expect screen_after(["\t ", right, right, " \x1b[Z", down, "-"]).contains("extras: b │")
}

test "u narrows the sounds by the description" {
  screen = screen_after(["\t ", right, right, " u"])
  expect screen.contains("Sounds: 3 of 7") and screen.contains("│ + labial 3 │")
}

test "a description isn't called the shortest while the search goes on" {
  var state = sample_app(), session = ui.Session.new((80, 24))
  session.send_keys("\t ")
  screen = render(edit session, edit state)
  expect screen.contains("so far. Looking for fewer") and not screen.contains("fewest possible")
}

test "opening a sound lists its neighbors, and its pairs with the nearest" {
  screen = screen_after(["\t\r"])
  expect screen.contains("It tells apart 3 pairs of words. Top contrasts: b (2), m (1).")
  expect screen.contains("│ b 1 2 ■■ [+voiced] │\n│ t 1 0 [-labial] │")
  expect screen.contains("│ pata leaf ~ bata child │\n│ tap ~ tab │")
}

test "the pairs follow the selected neighbor" {
  expect screen_after(["\t\r", down]).contains("No two words differ only by one p in place of t.")
  expect screen_after(["\t\r", down, down, down]).contains("│ pata leaf ~ mata eye │")
}

test "words that differ twice aren't a pair, and the panel's sentence is true of them" {
  screen = screen_after(["\t\r"], app_of(example.sounds, "papa\nbaba"))
  expect screen.contains("│ No two words differ only by one p in place of b. │")
}

test "a # in a meaning is plain text, unless a space comes before it" {
  state = app_of(example.sounds, "pala the note C#; a tune # check this\nbala #child")
  expect screen_after(["\t\r"], state).contains("│ pala the note C#; a tune ~ bala │")
}

test "a sound that's only added to a word makes no pair, and isn't said to tell nothing apart" {
  keys = "\t{right.repeat(16)}\r"
  state = app_of(example.sounds, "pala\npalan")
  screen = screen_after([keys], state)
  expect screen.contains("╭ Sound n ")
  expect screen.contains("│ No two words differ only by having another sound in its place. │")
  for at in 0..state.inventory.sounds.size - 1 {
    expect screen_after([keys, down.repeat(at)], state).contains(": 0 word pairs")
  }
}

test "Enter opens a neighbor in turn" {
  expect screen_after(["\t\r", "\r"]).contains("│ bata child ~ pata leaf │")
}

test "Escape goes back to the same sound, with the marks kept" {
  screen = screen_after(["\t ", right, "\r", escape, " "])
  expect screen.contains("│ ● Marked: p b │")
}

type ScreenSide = Int where 1 <= it <= 90

// The languages include one with a single sound, no features and no words.
test "no keys or clicks break the screen, at any size" (
  choices: List<u8>,
  columns: ScreenSide,
  rows: ScreenSide,
  is_bare: Bool,
) {
  bare = sound_file.parse("a")
  var state = if is_bare { App.new(bare, word_file.parse("", bare)) } else { sample_app() }
  var session = ui.Session.new((columns, rows))
  _ = render(edit session, edit state)
  for choice in choices.first_items(40) {
    events = session.active_events()
    session.send_event(events[choice % events.size])
    _ = render(edit session, edit state)
    expect state.chosen.all(made => state.chosen.count(other => other.feature == made.feature) == 1)
    expect state.shown().is_empty() or state.sound_at_cursor() is not none
  }
}

test "keys that are typed ahead each act on the screen that the last one left" {
  expect screen_after(["\t {right}\r{down}\r"]).contains("Sound d")
  expect screen_after(["{down}+\t{right} c"]).contains("│ p ●b m t d sh a │")
}

test "a very long description still shows its verdict, and scrolls to its extras" {
  language = sound_file.parse(List.filled_by(100, n => "s{n} only{n}").join("\n") + "\nplain")
  var state = App.new(language, word_file.parse("", language)), session = ui.Session.new((80, 24))
  session.send_keys("\t {right} ")
  _ = render(edit session, edit state)
  finish_search(edit state)
  expect render(edit session, edit state).contains("Not exact. 98 features, the fewest possible.")
  session.send_keys("\t\x1b[F")
  expect render(edit session, edit state).contains("Unavoidable extras: plain")
}
