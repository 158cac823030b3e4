// Types changes into the Changes screen, and reads what it says that they do.
import ./driver { Screen, end, escape, home, right, take_back }

fn Screen.sounds(self) -> List<Text> { @panel("Sounds in the last change")[1..] }

// Each of these begins with the count from the panel's title.
fn Screen.words(self) -> List<Text> { @counted("Words changed: ") }
fn Screen.groups(self) -> List<Text> { @counted("Groups that sound alike: ") }

fn Screen.counted(self, title: Str) -> List<Text> {
  @panel(title).map(line => copy line.trim_prefix(title))
}

test "s is named on the main screen, whose help still takes one row" {
  expect Screen("+\t").text().lines()[23].ends_with("c clear  s changes  q quit")
  marked = Screen("+\t ").text()
  expect marked.contains("s changes these sounds") and marked.lines()[23].starts_with("tab panel")
}

test "s does nothing while a sound is open" { expect Screen("\t\rs").text().contains("Neighbors") }

test "with no marks the line starts empty, whatever was left in it" {
  var screen = Screen("sp > ")
  screen.press(escape)
  screen.press("s")
  expect screen.has_line("") and screen.sounds() == ["There are no changes yet."]
}

test "with every sound marked the line starts from [], and Ctrl-R has nothing to put there" {
  var screen = Screen("as")
  expect screen.has_line("[] > ")
  screen.press(take_back)
  expect screen.has_line("[] > ")
  screen.press("[+voiced]\r")
  expect screen.words()[0] == "33 of 66" and screen.groups()[0] == "12"
}

test "Enter adds to a numbered list, which Esc keeps" {
  var screen = Screen("sp > b\rh > 0\r")
  screen.press(escape)
  screen.press("s0 > a\r")
  expect screen.panel("Changes") == ["Changes: 3", "1. p > b", "2. h > 0", "3. 0 > a"]
  expect screen.has_line("")
}

test "Esc gives the focus back to the panel that had it" {
  (keys, name) = each(("", "features"), ("\t", "sounds"), ("\t \t", "description"))
  var screen = Screen("{keys}s\t")
  screen.press(escape)
  expect screen.session.focused_name() == name
}

test "Ctrl-R is named in the help, and takes the last change back, from any panel" {
  var screen = Screen("sp > b\rh  > 0\rxyz\r" + "\t".repeat(each(0..5)))
  expect screen.text().contains("ctrl+r take back the last change")
  screen.press("{take_back} / _ #")
  expect screen.has_line("h  > 0 / _ #") and screen.panel("Changes") == ["Changes: 1", "1. p > b"]
  expect screen.sounds() == ["p → b"] and not screen.text().contains("Not added")
  screen.press(take_back.repeat(2))
  expect screen.has_line("p > b") and screen.panel("Changes") == ["Changes: 0"]
}

test "q doesn't quit from any panel of the Changes screen, but does after Esc" {
  var screen = Screen("sp > b\r" + "\t".repeat(each(0..5)) + "q")
  expect not screen.session.has_quit() and not screen.text().contains("quit")
  screen.press(escape)
  screen.press("q")
  expect screen.session.has_quit()
}

test "a bad change is refused, and stays in the line" {
  (line, reason) = each(
    ("q > k", "no sound q"),
    ("[+vioced] > p", "no feature vioced"),
    ("p > [+voiced -voiced]", "both +voiced and -voiced"),
    ("p b", "expected > after p"),
    ("p >", "RESULT is missing"),
    ("p > b / a", "_ is missing"),
    ("p > b / a_a", "_ needs spaces around it"),
    ("h > 0 / _#", "_ needs spaces around it"),
    ("p > b / a # _", "# in BEFORE"),
    ("0 > 0", "and not 0"),
    ("0 > [+vowel]", "and not [+vowel]"),
  )

  screen = Screen("s{line}\r")
  expect screen.has_line(line) and screen.panel("New change")[2..].join(" ").contains(reason)
  expect screen.panel("Changes") == ["Changes: 0"] and not screen.session.has_quit()
}

test "a very long refusal leaves the line and the list in view" {
  screen = Screen("sp > b\r{"x".repeat(900)}end\r")
  expect screen.panel("New change")[1].ends_with("xend")
  expect screen.panel("New change")[2].starts_with("Not added: there's no sound")
  expect screen.panel("Changes")[1] == "1. p > b"
}

test "what the last change does to sounds is shown even with no word list" {
  expect Screen("s[+labial +stop] > 0\r", words: "").sounds() == ["p is deleted", "b is deleted"]
  expect Screen("sp > b\r", words: "").words() == ["0 of 0", "No words are loaded."]
  expect Screen("s0 > e\r", words: "").sounds() == ["e is inserted."]
  expect Screen("s[+stop +vowel] > e\r", words: "").sounds() == ["TARGET selects no sound."]
}

test "voicing stops between vowels lists the sounds, the changed words and the groups" {
  screen = Screen("s[+stop -voiced] > [+voiced] / [+vowel] _ [+vowel]\r")
  expect screen.sounds() == ["p → b", "t → d", "k → g", "ch stays: no sound matches"]
  expect screen.words().join("|")
    == "4 of 66|ata → ada father|aka → aga red|mika → miga crumb|lupo → lubo wolf"
  expect screen.groups().join("|")
    == "3|ada|← ata father|← ada hand|aga|← aka red|← aga to climb|"
      + "lubo|← lupo wolf|← lubo round"
}

test "the line starts from the marks, and the other screens stay as they were" {
  var screen = Screen("\t {right} ")
  main_screen = screen.text()
  screen.press("s")
  expect screen.has_line("[+labial +stop] > ")
  screen.press("[-stop +fricative]\r")
  expect screen.sounds() == ["p → f", "b → v"]
  expect screen.words()[..2] == ["12 of 66", "pala → fala leaf"]
  expect screen.groups() == ["1", "vala", "← bala child", "← vala to speak"]
  screen.press("\t\t\t{end}")
  expect screen.words().last() == "lubo → luvo round"

  screen.press(escape)
  expect screen.text() == main_screen and main_screen.contains("● Marked: p b")
  screen.press("{home}\r")
  expect screen.panel("p ~ b").has("pala leaf ~ bala child")
}

test "changes apply in the list's order, and taking one back undoes it" {
  var screen = Screen("sk > ch / _ i\rch > sh\r")
  expect screen.words().join("|") == "3 of 66|kim → shim seed|chim → shim bird|acha → asha to cut"
  expect screen.groups().join("|")
    == "2|shim|← kim seed|← chim bird|← shim to shine|asha|← asha fire|← acha to cut"

  screen.press(take_back)
  expect screen.has_line("ch > sh") and screen.words() == ["1 of 66", "kim → chim seed"]
  expect screen.groups() == ["1", "chim", "← kim seed", "← chim bird"]

  screen = Screen("sch > sh\rk > ch / _ i\r")
  expect screen.words().has("kim → chim seed")
  expect screen.groups().join("|")
    == "2|shim|← chim bird|← shim to shine|asha|← asha fire|← acha to cut"
}

test "a deletion adds or drops a dot as needed, and may leave no sounds" {
  expect Screen("sh > 0\r").words() == ["2 of 66", "mis.ha → misa to forget", "hasu → asu smoke"]
  screen = Screen("sh > 0\r", words: "paha\npaa\nh\nasha")
  expect screen.words() == ["2 of 4", "paha → pa.a", "h → ∅"] and screen.groups() == ["0"]
}

test "dots keep sounds apart, and a change doesn't feed itself" {
  screen = Screen("sa > 0 / [+consonant] _ [+consonant]\r", words: "sahu\nshu\nanaga\nanga")
  expect screen.words() == ["2 of 4", "sahu → s.hu", "anaga → an.ga"] and screen.groups() == ["0"]
  expect Screen("sa > e / e l _\r", words: "pelala").words() == ["1 of 1", "pelala → pelela"]
}

test "an insertion is shown in each place that fits" {
  expect Screen("s0 > e / # _ s [+stop]\r", words: "stal\nshtal\nsala\nasta").words()
    == ["1 of 4", "stal → estal"]
  expect Screen("s0 > a\r", words: "pim").words() == ["1 of 1", "pim → apaiama"]
}

test "a sound with several candidates stays, and a sound spelled 0 is typed with a dot" {
  sounds = "p stop\nb stop voiced\nbh stop voiced\n0 vowel"
  screen = Screen("s[+stop] > [+voiced]\r", sounds, "p0\nbh0")
  expect screen.sounds() == [
    "p stays: its candidates are b, bh",
    "b stays: it fits already",
    "bh stays: it fits already",
  ]
  expect screen.words() == ["0 of 2"]
  expect Screen("s0. > 0 / p _\r", sounds, "p0\nbh0").words() == ["1 of 2", "p0 → p"]
}

test "words that were one word are shown once, as first written, with all of their meanings" {
  screen = Screen("sp > b\r", words: "p.a leaf\npa father\nba")
  expect screen.words() == ["1 of 2", "p.a → ba leaf; father"]
  expect screen.groups() == ["1", "ba", "← p.a leaf; father", "← ba"]
}
