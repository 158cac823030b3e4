// Checks that the keys reach everything on an 80 by 24 screen, however much has to scroll. It reads
// only the screen, and never the program's state.
import extra/term_ui as ui
import ./driver { Screen, clear_line, down, home, right, take_back }

// Returns the words of the tile or the row that the cursor is drawn on.
fn Screen.selected(self) -> List<Text> {
  ui.highlighted_text(@frame).words().map(word => copy word)
}

// Presses the key until the cursor stops, and returns the first word of each thing that it was on.
fn Screen.walk(edit self, key: Str) -> List<Text> {
  var seen = List<Text>()
  while @selected().first() is some(word) and word != seen.last() {
    seen.push(word)
    @press(key)
  }

  seen
}

// Scrolls the panel that has the focus to its end, and returns each of the lines that it showed.
fn Screen.scroll_through(edit self, title: Str) -> List<Text> {
  var visible = @panel(title)
  var seen = copy visible[1..]
  loop {
    @press(down)
    next = @panel(title)
    if next == visible { return seen }
    seen.push(next[next.size - 1])
    visible = next
  }
}

test "all ten differences between ch and w can be read, and so can their pair" {
  var screen = Screen("\t{right.repeat(6)}\r")
  for _ in 0..27 {
    if screen.selected()[0] != "w" { screen.press(down) }
  }

  screen.press("\t")
  shown = screen.scroll_through("ch ~ w").join(" ")
  expect shown.contains("acha to cut ~ awa water")
  expect shown.contains(
    "[+labial +voiced +dorsal +sonorant +high +back -stop -coronal -palatal -sibilant]"
  )
}

// Two sounds, p and b, differ in each of these features. Some names are wider than the screen.
type NameParts = Int where 1 <= it <= 24
data Difference { is_of_b: Bool, parts: NameParts, is_wide: Bool }
type Differences = List<Difference> where 1 <= it.size <= 30

fn check_differences(differences: [Difference], has_pair: Bool) {
  var of_p = List<Text>(), of_b = List<Text>()
  for at, difference in differences {
    letter = if difference.is_wide { "音" } else { "f" }
    name = List.filled_by(difference.parts, part => "{letter}{at}x{part}").join("-")
    if difference.is_of_b { of_b.push(name) } else { of_p.push(name) }
  }

  sounds = "p {of_p.join(" ")}\nb {of_b.join(" ")}"
  var screen = Screen("\t\r\t", sounds, if has_pair { "p\nb" } else { "" })
  terms = of_b.map(name => "+{name}") + of_p.map(name => "-{name}")
  expect screen.scroll_through("p ~ b").join("").replace(" ", "").contains("[{terms.join("")}]")
}

test "every difference can be read in full, however long its name" (
  differences: Differences,
  has_pair: Bool,
) {
  check_differences(differences, has_pair)
}

test "each of a thousand differences can be read in full" {
  thousand =
    List.filled_by(1000, at => Difference { is_of_b: at % 2 == 0, parts: 1, is_wide: false })
  check_differences(thousand, each(false, true))
}

fn numbered(prefix: Str, count: Size) -> List<Text> {
  List.filled_by(count, at => "{prefix}{at + 1}")
}

// The Nth sound has one feature, which is named for N's remainder by 7. Returns the screen with the
// first sound opened, and the cursor on its last neighbor.
fn check_sounds_and_neighbors(spellings: [Text]) -> Screen {
  lines = List.filled_by(spellings.size, at => "{spellings[at]} f{(at + 1) % 7}")
  var screen = Screen("\t", lines.join("\n"), "")
  expect screen.walk(right) == spellings

  screen.press("{home}\r")
  others = List.filled_by(spellings.size - 1, at => at + 1).sorted_by(at => at % 7 != 0)
  expect screen.walk(down) == others.map(at => spellings[at])
  screen
}

test "the cursor reaches each of 100 sounds, and each of 99 neighbors" {
  expect check_sounds_and_neighbors(numbered("s", 100)).selected()[..2] == ["s100", "2"]
}

type SoundCount = Int where 1 <= it <= 40
type PrefixSize = Int where 0 <= it <= 30

// Longer spellings leave fewer tiles in each row.
test "the cursor reaches each sound and neighbor, however the sounds fall into rows" (
  count: SoundCount,
  size: PrefixSize,
) {
  _ = check_sounds_and_neighbors(numbered("s".repeat(size), count))
}

test "the cursor reaches each of 100 features, and each sound that's left once all are chosen" {
  (features, spellings) = (numbered("feature", 100), numbered("s", 100))
  sign = each("+", "-")
  terms = features.map(name => "{sign}{name}").join(" ")
  var screen = Screen("", spellings.map(spelling => "{spelling} {terms}").join("\n"), "")
  expect screen.walk(down) == features

  screen.press(home + "{sign}{down}".repeat(100) + "\t")
  expect screen.panel("Sounds:")[1].starts_with("[{sign}feature1 {sign}feature2 ")
  expect screen.walk(right) == spellings
}

// Opens p in the example, with a word in p and another in b for each ending.
fn check_pairs(endings: [Text], meaning: Str) {
  words = ["p", "b"].flat_map(first => endings.map(ending => "{first}{ending} {meaning}"))
  var screen = Screen("\t\r", words: words.join("\n"))
  expect screen.selected()[..3] == ["b", "1", "{endings.size}"]

  screen.press("\t")
  rows = screen.scroll_through("p ~ b: {endings.size} word pairs").filter(row => row.contains("~"))
  without_meanings =
    rows.map(row => row.words().filter(word => not meaning.contains(word)).join(" "))
  expect without_meanings == endings.map(ending => "p{ending} ~ b{ending}")
}

test "scrolling shows each of 75 pairs, from pala ~ bala to punu ~ bunu" {
  var endings = List<Text>()
  for first in "aeiou".chars {
    for second in "lmn".chars {
      for third in "aeiou".chars { endings.push("{first}{second}{third}") }
    }
  }

  check_pairs(endings, "")
}

test "a pair that's taller than its panel doesn't hide the next" {
  check_pairs(["ala", "ima", "unu"], numbered("meaning", 40).join(" "))
}

// Tabs to a list on the Changes screen, and checks that scrolling shows just these items, in full.
fn Screen.check_list(edit self, name: Str, title: Str, items: [Text]) {
  @focus(name)
  @press(home)
  expect @scroll_through(title).join("").replace(" ", "") == items.join("").replace(" ", "")
}

// Returns a name with no repeats in it, which may be wider than the screen.
fn long_name(letter: Str, id: Int, parts: NameParts) -> Text {
  List.filled_by(parts, part => "{letter}{id}x{part}").join("")
}

// Each sound is a word. Only the last change alters any. It turns each consonant into the vowel
// with its number, apart from the first, which has two candidates.
fn check_changes_screen(count: Size, parts: NameParts, meaning: Str) {
  consonants = List.filled_by(count, at => long_name("c", at, parts))
  vowels = List.filled_by(count + 1, at => long_name("v", at, parts))
  sounds = List.filled_by(count, at => "{consonants[at]} consonant f{at}")
    + List.filled_by(count + 1, at => "{vowels[at]} f{at % count}")
  words = (consonants + vowels).map(word => "{word} {meaning}")
  var screen = Screen("s", sounds.join("\n"), words.join("\n"))

  changes = vowels.map(vowel => "{vowel} > 0 / {vowel} _") + ["[+consonant] > [-consonant]"]
  for line in changes {
    screen.send(:paste(line))
    screen.press("\r")
  }

  expect screen.panel("Changes").last() == "{changes.size}. [+consonant] > [-consonant]"
  listed = List.filled_by(changes.size, at => "{at + 1}. {changes[at]}")
  screen.check_list("changes", "Changes", listed)

  var fates: List<Text> = ["{consonants[0]} stays: its candidates are {vowels[0]}, {vowels[count]}"]
  var changed = List<Text>(), groups = List<Text>()
  for at in 1..count {
    fates.push("{consonants[at]} → {vowels[at]}")
    changed.push("{consonants[at]} → {vowels[at]} {meaning}")
    groups.push("{vowels[at]} ← {consonants[at]} {meaning} ← {vowels[at]} {meaning}")
  }

  screen.check_list("selected", "Sounds in", fates)
  screen.check_list("words", "Words changed", changed)
  screen.check_list("groups", "Groups", groups)
}

test "the keys reach each of 102 changes, 100 sounds, 99 changed words and 99 groups" {
  check_changes_screen(100, 1, "a meaning")
}

test "a change, sound, word or group can be read in full, even if it's taller than its panel" {
  check_changes_screen(3, 24, numbered("meaning", 60).join(" "))
}

type FewSounds = Int where 1 <= it <= 6
type MeaningWords = Int where 0 <= it <= 12

test "changes, sounds, words and groups can be read in full, however they wrap" (
  count: FewSounds,
  parts: NameParts,
  size: MeaningWords,
) {
  check_changes_screen(count, parts, numbered("meaning", size).join(" "))
}

test "each of 300 candidates can be read, and each word of a group of 300" {
  spellings = numbered("s", 300)
  var screen = Screen("sp > [-stop]\r", "p stop\n{spellings.join("\n")}", spellings.join("\n"))
  screen.check_list("selected", "Sounds in", ["p stays: its candidates are {spellings.join(", ")}"])
  screen.press("{take_back}{clear_line}[] > 0\r")
  screen.check_list("groups", "Groups", ["∅ ← {spellings.join(" ← ")}"])
}

test "a long meaning in wide letters can be read in full" {
  meaning = numbered("音", 200).join("")
  var screen = Screen("sp > b\r", words: "pa {meaning}")
  screen.check_list("words", "Words changed", ["pa → ba {meaning}"])

  screen = Screen("sp > b\r", words: "pa\nba {meaning}")
  screen.check_list("groups", "Groups", ["ba ← pa ← ba {meaning}"])
}
