// Types into the whole view at 80 by 24, and reads the screen.
import file_details
import io
import system { FakeDisk }
import ./driver { Screen, end, escape, home, right, save, take_back }

with Fs, Disk, FileInfo, FileControl = FakeDisk.new()

fn Screen.sounds(self) -> List<Text> { @panel("Sounds in the last change")[1..] }

// Each of these begins with the count from the panel's title.
fn Screen.words(self) -> List<Text> { @counted("Words changed: ") }
fn Screen.groups(self) -> List<Text> { @counted("Groups that sound alike: ") }

fn Screen.counted(self, title: Str) -> List<Text> {
  @panel(title).map(line => copy line.trim_prefix(title))
}

// Says that the line holds just this, and that it's drawn.
fn Screen.has_line(self, line: Str) -> Bool {
  @state.line == line and @text().lines()[1].starts_with("│ {line} ")
}

test "s is named on the main screen, whose help still takes one row" {
  expect Screen("+\t").text().lines()[23].ends_with("c clear  s changes  q quit")
  marked = Screen("+\t ").text()
  expect marked.contains("s changes these sounds") and marked.lines()[23].starts_with("tab panel")
}

test "s does nothing while a sound is open" { expect Screen("\t\rs").text().contains("Neighbors") }

test "with no marks the line starts empty, whatever was left in it" {
  var screen = Screen("sp > ")
  screen.press(escape)
  screen.press("s")
  expect screen.has_line("") and screen.sounds() == ["There are no changes yet."]
}

test "Enter adds to a numbered list, which Esc keeps" {
  var screen = Screen("sp > b\rh > 0\r")
  screen.press(escape)
  screen.press("s0 > a\r")
  expect screen.panel("Changes") == ["Changes: 3", "1. p > b", "2. h > 0", "3. 0 > a"]
  expect screen.has_line("")
}

test "Esc gives the focus back to the panel that had it" {
  (keys, name) = each(("", "features"), ("\t", "sounds"), ("\t \t", "description"))
  var screen = Screen("{keys}s\t")
  screen.press(escape)
  expect screen.session.focused_name() == name
}

test "the key that's named takes the last change back, from any panel" {
  var screen = Screen("sp > b\rh  > 0\rxyz\r" + "\t".repeat(each(0..5)))
  expect screen.text().contains("ctrl+r take back the last change")
  screen.press("{take_back} / _ #")
  expect screen.has_line("h  > 0 / _ #") and screen.panel("Changes") == ["Changes: 1", "1. p > b"]
  expect screen.sounds() == ["p → b"] and not screen.text().contains("Not added")
  screen.press(take_back.repeat(2))
  expect screen.has_line("p > b") and screen.panel("Changes") == ["Changes: 0"]
}

test "q doesn't quit from any panel of the Changes screen, but does after Esc" {
  var screen = Screen("sp > b\r" + "\t".repeat(each(0..5)) + "q")
  expect not screen.session.has_quit() and not screen.text().contains("quit")
  screen.press(escape)
  screen.press("q")
  expect screen.session.has_quit()
}

test "it says what the last change does to sounds, with no word list" {
  expect Screen("s[+labial +stop] > 0\r", words: "").sounds() == ["p is deleted", "b is deleted"]
  expect Screen("sp > b\r", words: "").words() == ["0 of 0", "No words are loaded."]
  expect Screen("s0 > e\r", words: "").sounds() == ["e is inserted."]
  expect Screen("s[+stop +vowel] > e\r", words: "").sounds() == ["TARGET selects no sound."]
}

test "case 1: stops are voiced between vowels" {
  screen = Screen("s[+stop -voiced] > [+voiced] / [+vowel] _ [+vowel]\r")
  expect screen.sounds() == ["p → b", "t → d", "k → g", "ch stays: no sound matches"]
  expect screen.words().join("|")
    == "4 of 66|ata → ada father|aka → aga red|mika → miga crumb|lupo → lubo wolf"
  expect screen.groups().join("|")
    == "3|ada|← ata father|← ada hand|aga|← aka red|← aga to climb|"
      + "lubo|← lupo wolf|← lubo round"
}

test "case 2: the line starts from the marks, and the other screens stay as they were" {
  var screen = Screen("\t {right} ")
  main_screen = screen.text()
  screen.press("s")
  expect screen.has_line("[+labial +stop] > ")
  screen.press("[-stop +fricative]\r")
  expect screen.sounds() == ["p → f", "b → v"]
  expect screen.words()[..2] == ["12 of 66", "pala → fala leaf"]
  expect screen.groups() == ["1", "vala", "← bala child", "← vala to speak"]
  screen.press("\t\t\t{end}")
  expect screen.words().last() == "lubo → luvo round"

  screen.press(escape)
  expect screen.text() == main_screen and main_screen.contains("● Marked: p b")
  screen.press("{home}\r")
  expect screen.panel("p ~ b").has("pala leaf ~ bala child")
}

test "case 3: two changes, one taken back, and the other order" {
  var screen = Screen("sk > ch / _ i\rch > sh\r")
  expect screen.words().join("|") == "3 of 66|kim → shim seed|chim → shim bird|acha → asha to cut"
  expect screen.groups().join("|")
    == "2|shim|← kim seed|← chim bird|← shim to shine|asha|← asha fire|← acha to cut"

  screen.press(take_back)
  expect screen.has_line("ch > sh") and screen.words() == ["1 of 66", "kim → chim seed"]
  expect screen.groups() == ["1", "chim", "← kim seed", "← chim bird"]

  screen = Screen("sch > sh\rk > ch / _ i\r")
  expect screen.words().has("kim → chim seed")
  expect screen.groups().join("|")
    == "2|shim|← chim bird|← shim to shine|asha|← asha fire|← acha to cut"
}

test "case 4: h is deleted" {
  expect Screen("sh > 0\r").words() == ["2 of 66", "mis.ha → misa to forget", "hasu → asu smoke"]
  screen = Screen("sh > 0\r", words: "paha\npaa\nh\nasha")
  expect screen.words() == ["2 of 4", "paha → pa.a", "h → ∅"] and screen.groups() == ["0"]
}

test "case 5: dots keep sounds apart, and a change doesn't feed itself" {
  screen = Screen("sa > 0 / [+consonant] _ [+consonant]\r", words: "sahu\nshu\nanaga\nanga")
  expect screen.words() == ["2 of 4", "sahu → s.hu", "anaga → an.ga"] and screen.groups() == ["0"]
  expect Screen("sa > e / e l _\r", words: "pelala").words() == ["1 of 1", "pelala → pelela"]
}

test "case 6: insertions" {
  expect Screen("s0 > e / # _ s [+stop]\r", words: "stal\nshtal\nsala\nasta").words()
    == ["1 of 4", "stal → estal"]
  expect Screen("s0 > a\r", words: "pim").words() == ["1 of 1", "pim → apaiama"]
}

test "case 7: several candidates, and a sound that's spelled 0" {
  sounds = "p stop\nb stop voiced\nbh stop voiced\n0 vowel"
  screen = Screen("s[+stop] > [+voiced]\r", sounds, "p0\nbh0")
  expect screen.sounds() == [
    "p stays: its candidates are b, bh",
    "b stays: it fits already",
    "bh stays: it fits already",
  ]
  expect screen.words() == ["0 of 2"]
  expect Screen("s0. > 0 / p _\r", sounds, "p0\nbh0").words() == ["1 of 2", "p0 → p"]
}

test "words that were one word are shown once, as first written, with all of their meanings" {
  screen = Screen("sp > b\r", words: "p.a leaf\npa father\nba")
  expect screen.words() == ["1 of 2", "p.a → ba leaf; father"]
  expect screen.groups() == ["1", "ba", "← p.a leaf; father", "← ba"]
}

test "case 8: a bad change is refused, and stays in the line" {
  (line, reason) = each(
    ("q > k", "no sound q"),
    ("[+vioced] > p", "no feature vioced"),
    ("p > [+voiced -voiced]", "both +voiced and -voiced"),
    ("p b", "expected > after p"),
    ("p >", "RESULT is missing"),
    ("p > b / a", "_ is missing"),
    ("p > b / a_a", "_ needs spaces around it"),
    ("h > 0 / _#", "_ needs spaces around it"),
    ("p > b / a # _", "# in BEFORE"),
    ("0 > 0", "and not 0"),
    ("0 > [+vowel]", "and not [+vowel]"),
  )

  screen = Screen("s{line}\r")
  expect screen.has_line(line) and screen.panel("New change")[2..].join(" ").contains(reason)
  expect screen.panel("Changes") == ["Changes: 0"] and not screen.session.has_quit()
}

test "a very long refusal leaves the line and the list in view" {
  screen = Screen("sp > b\r{"x".repeat(900)}end\r")
  expect screen.panel("New change")[1].ends_with("xend")
  expect screen.panel("New change")[2].starts_with("Not added: there's no sound")
  expect screen.panel("Changes")[1] == "1. p > b"
}

// Returns the row above the help.
fn Screen.notice(self) -> Text { @text().lines()[22].trim() }

test "the key that's named saves from any panel, and leaves the rest as it was" {
  var screen = Screen("sp > b\rxyz\r" + "\t".repeat(each(0..5)), words: "pa leaf")
  expect screen.text().lines()[23]
    == "tab panel  ctrl+s save words  ctrl+r take back the last change  escape back"
  titles = ["New change", "Changes", "Sounds in", "Words changed", "Groups"]
  (panels, focus) = (titles.map(title => screen.panel(title)), screen.session.focused_name())
  screen.press(save)
  expect screen.notice() == "Saved as changed-1.txt." and Fs.files.keys() == ["changed-1.txt"]
  expect io.read_text("changed-1.txt") == "# 1. p > b\nba leaf\n"
  expect titles.map(title => screen.panel(title)) == panels
  expect screen.session.focused_name() == focus
}

test "it doesn't save from the other screens" {
  var screen = Screen("sp > b\r")
  screen.press(escape)
  screen.press("{save}\t\r{save}")
  expect screen.text().contains("Neighbors") and Fs.files.is_empty()
}

test "the file isn't named any longer once the list is another, or the screen was left" {
  var screen = Screen("sp > b\r{save}h > 0")
  expect screen.notice() == "Saved as changed-1.txt."
  for keys in each(["\r", ""], [take_back, ""], [escape, "s"]) { screen.press(keys) }
  expect screen.text().contains("New change") and not screen.text().contains("Saved")
}

test "saving, cases 1 and 2: the later language loads, and a second save gets a second file" {
  voicing = "[+stop -voiced] > [+voiced] / [+vowel] _ [+vowel]"
  var screen = Screen("s{voicing}\r{save}")
  expect screen.notice() == "Saved as changed-1.txt."
  first = io.read_text("changed-1.txt")
  lines = first.lines()
  expect lines.size == 67 and lines[..2] == ["# 1. {voicing}", "pala leaf"]
  expect lines.last() == "velashi our language"
  expect ["ada father", "ada hand", "miga crumb", "mis.ha to forget"].all(line => lines.has(line))

  expect Screen("s", words: first).words() == ["0 of 63"]
  open_t = "\t{right}{right}\r"
  expect Screen(open_t).panel("t ~ d")[0] == "t ~ d: 4 word pairs"
  expect Screen(open_t, words: first).panel("Neighbors").any(row => row.starts_with("d 1 3 "))

  screen.press("k > ch / _ i\r{save}")
  expect screen.notice() == "Saved as changed-2.txt." and io.read_text("changed-1.txt") == first
  second = io.read_text("changed-2.txt")
  expect second.lines().filter(line => line.starts_with("#"))
    == ["# 1. {voicing}", "# 2. k > ch / _ i"]
  expect second.lines().has("chim seed") and second.lines().has("chim bird")
}

test "saving, case 3: dots, meanings and comments" {
  _ = Screen("sa > 0 / s _ h\r{save}", words: "sahu wind\npa.la leaf # check\nshu\npala page")
  expect io.read_text("changed-1.txt")
    == "# 1. a > 0 / s _ h\ns.hu wind\npa.la leaf\npa.la page\nshu\n"
}

test "saving, case 4: a change that's only typed doesn't count" {
  screen = Screen("sh > 0 / _ #\rp > b\t{save}", words: "pah the note C#; a tune")
  expect io.read_text("changed-1.txt") == "# 1. h > 0 / _ #\npa the note C#; a tune\n"
  expect screen.has_line("p > b")
}

test "saving, case 5: with nothing to save, it says why" {
  expect Screen("s{each("", "p > b")}{save}").notice()
    == "Not saved: there are no changes in the list."
  expect Screen("sp > b\r{save}", words: "").notice() == "Not saved: no words are loaded."
  expect Screen("s[] > 0\r{save}").notice() == "Not saved: no words have any sounds left."
  expect Fs.files.is_empty()
}

test "saving, case 6: the folder can't be written to" {
  file_details.chmod(".", 0o555)
  var screen = Screen("sp > b\r{save}")
  expect screen.notice() == "Not saved: can't write ./changed-1.txt: access is denied"
  expect Fs.files.is_empty() and screen.panel("Changes") == ["Changes: 1", "1. p > b"]

  file_details.chmod(".", 0o755)
  screen.press("h > 0\r{save}")
  expect screen.notice() == "Saved as changed-1.txt."
}

test "meanings keep their joiners when they're saved, and when they're saved again" {
  (want, farmer) = ("می\u{200c}خواهم", "\u{1f469}\u{200d}\u{1f33e} farmer")
  breath = "\u{2764}\u{fe0f} breath"
  _ = Screen("sh > 0\r{save}", words: "pala {want}\nsahu {farmer}\nh {breath}")
  first = io.read_text("changed-1.txt")
  expect first == "# 1. h > 0\npala {want}\nsau {farmer}\n# h → ∅ {breath}\n"

  _ = Screen("sp > b\r{save}", words: first)
  expect io.read_text("changed-2.txt") == "# 1. p > b\nbala {want}\nsau {farmer}\n"
}

test "other invisible characters aren't saved, and don't hide a comment" {
  words = "\u{feff}pa\u{ad}la leaf\npim\u{200b} \u{200b}drop\npin \u{200b}# check\nping \u{200c}"
  _ = Screen("sp > b\r{save}", words: words)
  expect io.read_text("changed-1.txt") == "# 1. p > b\nbala leaf\nbim drop\nbin\nbing\n"
}

test "it says how many words had no sounds left" {
  expect Screen("sh > 0\r{save}", words: "h breath\nh sigh\nhh\nha").notice()
    == "Saved as changed-1.txt. 2 words with no sounds left went into comments."
}

test "it says so if it can't tell whether the file was saved" {
  Fs.syncs_before_failure = 1
  expect Screen("sp > b\r{save}").text().contains("Perhaps not saved as changed-1.txt")
}

test "a very long refusal leaves room for the file's name" {
  expect Screen("sp > b\r{"x".repeat(900)}\r{save}").notice() == "Saved as changed-1.txt."
}
