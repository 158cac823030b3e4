import ./driver { Screen, down, end, right, shift_tab }
import ./example

// Types the keys, and lets any search for a shorter description finish.
fn sample(
  keys: Str,
  sounds: Str = example.small_sounds,
  words: Str = example.small_words,
) -> Screen {
  var screen = Screen(keys, sounds, words)
  screen.finish_search()
  screen
}

test "the screen shows the sounds, and the features of the one under the cursor" {
  expect sample("").shows("p b m t d sh a")
  expect sample("").shows("p: consonant labial stop")
  expect sample("\t{right}{right}").shows("m: consonant labial voiced nasal")
}

test "Space asks for a feature, then for its absence, and then for neither" {
  expect sample("{down} ").shows("[+labial]")
  expect sample("{down} ").shows("│ p b m │")
  expect sample("{down}  ").shows("│ t d sh a │")
  expect sample("{down}   ").shows("Sounds: 7 of 7")
}

test "each chosen feature narrows the sounds further, and c brings them all back" {
  screen = sample("{down}-{down}+")
  expect screen.shows("[+stop -labial]") and screen.shows("│ t d │")
  expect sample("{down}-{down}+c").shows("Sounds: 7 of 7")
}

test "each feature shows how many of the remaining sounds have it" {
  expect sample("").shows("│ voiced 4 │")
  expect sample("{down}+").shows("│ voiced 2 │")
}

test "the Sounds panel says when no sound is left" {
  expect sample("-{down}+").shows("No sound fits all of those features.")
}

test "the cursor stays on its sound as others are hidden" {
  expect sample("\t{right}{right}{right}\t{down}-").shows("t: consonant stop")
}

test "marking a natural group gives its shortest description" {
  screen = sample("\t {right} ")
  expect screen.shows("│ ●p ●b m t d sh a │") and screen.shows("│ [+labial +stop] │")
  expect screen.shows("│ Exact. 2 features, the fewest possible.")
  expect screen.shows("│ ● Marked: p b │") and not screen.shows("extras")
}

test "semicolons between features don't spoil a description" {
  sounds = "p labial; stop\nb labial; stop; voiced\nm labial voiced nasal\nt stop"
  screen = sample("\t {right} {right} ", sounds, "")
  expect screen.shows("│ Exact. 1 feature") and screen.shows("│ [+labial] │")
  expect screen.state.inventory.features == ["labial", "stop", "voiced", "nasal"]
}

test "marking any other group names the extras" {
  screen = sample("\t {right}{right} ")
  expect screen.shows("│ ●p ○b ●m t d sh a │") and screen.shows("│ [+labial] │")
  expect screen.shows("│ ○ Unavoidable extras: b │") and screen.shows("│ Not exact. 1 feature")
}

test "Space takes a mark off again, and x takes them all off" {
  expect sample("\t {right}  ").shows("│ ● Marked: p │")
  expect sample("\t  ").shows("Mark sounds to find")
  expect sample("ax").shows("Mark sounds to find")
}

test "a marks what's shown, and the description still answers for the hidden sounds" {
  screen = sample("+{down}+ac")
  expect screen.shows("│ ●p ●b ●m t d sh a │") and screen.shows("│ [+labial] │")
  expect sample("\t {right}{right} {shift_tab}{down}-").shows("extras: b │")
}

test "u narrows the sounds by the description" {
  screen = sample("\t {right}{right} u")
  expect screen.shows("Sounds: 3 of 7") and screen.shows("│ + labial 3 │")
}

test "a description isn't called the shortest while the search goes on" {
  screen = Screen("\t ", example.small_sounds, example.small_words)
  expect screen.shows("so far. Looking for fewer") and not screen.shows("fewest possible")
}

type ScreenSide = Int where 1 <= it <= 90

// The languages include one with a single sound, no features and no words.
test "no keys or clicks break the screen, at any size" (
  choices: List<u8>,
  columns: ScreenSide,
  rows: ScreenSide,
  is_bare: Bool,
) {
  (sounds, words) = if is_bare { ("a", "") } else { (example.small_sounds, example.small_words) }
  var screen = Screen("", sounds, words, (columns, rows))
  for choice in choices.first_items(40) {
    events = screen.session.active_events()
    screen.send(events[choice % events.size])
    state = screen.state
    expect state.chosen.all(made => state.chosen.count(other => other.feature == made.feature) == 1)
    expect state.shown().is_empty() or state.sound_at_cursor() is not none
  }
}

test "keys that are typed ahead each act on the screen that the last one left" {
  expect sample("\t {right}\r{down}\r").shows("Sound d")
  expect sample("{down}+\t{right} c").shows("│ p ●b m t d sh a │")
}

test "a very long description still shows its verdict, and scrolls to its extras" {
  sounds = List.filled_by(100, n => "s{n} only{n}").join("\n") + "\nplain"
  var screen = sample("\t {right} ", sounds, "")
  expect screen.shows("Not exact. 98 features, the fewest possible.")
  screen.press("\t{end}")
  expect screen.shows("Unavoidable extras: plain")
}
