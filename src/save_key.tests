// Presses Ctrl-S on the Changes screen, and reads the file and what the screen says about it.
import file_details
import io
import system { FakeDisk }
import ./driver { Screen, escape, right, save, take_back }

with Fs, Disk, FileInfo, FileControl = FakeDisk.new()

// Returns the row above the help.
fn Screen.notice(self) -> Text { @text().lines()[22].trim() }

test "Ctrl-S is named in the help, saves from any panel, and leaves the rest as it was" {
  var screen = Screen("sp > b\rxyz\r" + "\t".repeat(each(0..5)), words: "pa leaf")
  expect screen.text().lines()[23]
    == "tab panel  ctrl+s save words  ctrl+r take back the last change  escape back"
  titles = ["New change", "Changes", "Sounds in", "Words changed", "Groups"]
  (panels, focus) = (titles.map(title => screen.panel(title)), screen.session.focused_name())
  screen.press(save)
  expect screen.notice() == "Saved as changed-1.txt." and Fs.files.keys() == ["changed-1.txt"]
  expect io.read_text("changed-1.txt") == "# 1. p > b\nba leaf\n"
  expect titles.map(title => screen.panel(title)) == panels
  expect screen.session.focused_name() == focus
}

test "Ctrl-S doesn't save from the other screens" {
  var screen = Screen("sp > b\r")
  screen.press(escape)
  screen.press("{save}\t\r{save}")
  expect screen.text().contains("Neighbors") and Fs.files.is_empty()
}

test "the file isn't named any longer once the list is another, or the screen was left" {
  var screen = Screen("sp > b\r{save}h > 0")
  expect screen.notice() == "Saved as changed-1.txt."
  for keys in each(["\r", ""], [take_back, ""], [escape, "s"]) { screen.press(keys) }
  expect screen.text().contains("New change") and not screen.text().contains("Saved")
}

test "the later language loads, and a second save gets a second file" {
  voicing = "[+stop -voiced] > [+voiced] / [+vowel] _ [+vowel]"
  var screen = Screen("s{voicing}\r{save}")
  expect screen.notice() == "Saved as changed-1.txt."
  first = io.read_text("changed-1.txt")
  lines = first.lines()
  expect lines.size == 67 and lines[..2] == ["# 1. {voicing}", "pala leaf"]
  expect lines.last() == "velashi our language"
  expect ["ada father", "ada hand", "miga crumb", "mis.ha to forget"].all(line => lines.has(line))

  expect Screen("s", words: first).panel("Words changed") == ["Words changed: 0 of 63"]
  open_t = "\t{right}{right}\r"
  expect Screen(open_t).panel("t ~ d")[0] == "t ~ d: 4 word pairs"
  expect Screen(open_t, words: first).panel("Neighbors").any(row => row.starts_with("d 1 3 "))

  screen.press("k > ch / _ i\r{save}")
  expect screen.notice() == "Saved as changed-2.txt." and io.read_text("changed-1.txt") == first
  second = io.read_text("changed-2.txt")
  expect second.lines().filter(line => line.starts_with("#"))
    == ["# 1. {voicing}", "# 2. k > ch / _ i"]
  expect second.lines().has("chim seed") and second.lines().has("chim bird")
}

test "a saved list has the dots that it needs and every meaning, but none of her comments" {
  _ = Screen("sa > 0 / s _ h\r{save}", words: "sahu wind\npa.la leaf # check\nshu\npala page")
  expect io.read_text("changed-1.txt")
    == "# 1. a > 0 / s _ h\ns.hu wind\npa.la leaf\npa.la page\nshu\n"
}

test "a change that's only typed isn't saved" {
  screen = Screen("sh > 0 / _ #\rp > b\t{save}", words: "pah the note C#; a tune")
  expect io.read_text("changed-1.txt") == "# 1. h > 0 / _ #\npa the note C#; a tune\n"
  expect screen.has_line("p > b")
}

test "with nothing to save, the screen says why" {
  expect Screen("s{each("", "p > b")}{save}").notice()
    == "Not saved: there are no changes in the list."
  expect Screen("sp > b\r{save}", words: "").notice() == "Not saved: no words are loaded."
  expect Screen("s[] > 0\r{save}").notice() == "Not saved: no words have any sounds left."
  expect Fs.files.is_empty()
}

test "a folder that can't be written to is reported, and a later save still works" {
  file_details.chmod(".", 0o555)
  var screen = Screen("sp > b\r{save}")
  expect screen.notice() == "Not saved: can't write ./changed-1.txt: access is denied"
  expect Fs.files.is_empty() and screen.panel("Changes") == ["Changes: 1", "1. p > b"]

  file_details.chmod(".", 0o755)
  screen.press("h > 0\r{save}")
  expect screen.notice() == "Saved as changed-1.txt."
}

test "meanings keep their joiners when they're saved, and when they're saved again" {
  (want, farmer) = ("می\u{200c}خواهم", "\u{1f469}\u{200d}\u{1f33e} farmer")
  breath = "\u{2764}\u{fe0f} breath"
  _ = Screen("sh > 0\r{save}", words: "pala {want}\nsahu {farmer}\nh {breath}")
  first = io.read_text("changed-1.txt")
  expect first == "# 1. h > 0\npala {want}\nsau {farmer}\n# h → ∅ {breath}\n"

  _ = Screen("sp > b\r{save}", words: first)
  expect io.read_text("changed-2.txt") == "# 1. p > b\nbala {want}\nsau {farmer}\n"
}

test "meanings that differ only in a joiner look the same, and are both saved" {
  var screen = Screen("\t\r", words: "pa o\u{200c}x\npa ox\npa o\u{200c}x\nba")
  expect screen.panel("p ~ b")[2..] == ["pa ox; ox ~ ba"] and screen.text().contains("pa  ox; ox")
  screen.press(escape)
  screen.press("sp > b\r{save}")
  expect screen.panel("Words changed")[1..] == ["pa → ba ox; ox"]
  expect screen.text().contains("pa → ba  ox; ox")
  expect io.read_text("changed-1.txt") == "# 1. p > b\nba o\u{200c}x\nba ox\nba\n"
}

test "invisible characters outside a meaning aren't saved, and don't hide a comment" {
  words = "\u{feff}pa\u{ad}la leaf\npim\u{200b} \u{200b}drop\npin \u{200b}# check\nping \u{200c}"
  _ = Screen("sp > b\r{save}", words: words)
  expect io.read_text("changed-1.txt") == "# 1. p > b\nbala leaf\nbim drop\nbin\nbing\n"
}

test "the screen says how many saved words had no sounds left" {
  expect Screen("sh > 0\r{save}", words: "h breath\nh sigh\nhh\nha").notice()
    == "Saved as changed-1.txt. 2 words with no sounds left went into comments."
}

test "a word of a sound spelled ∅ is grouped and saved apart from those with no sounds left" {
  screen = Screen("sh > 0\r{save}", "h breath\n∅ null", "h one\nhh two\n∅ three\nh∅ four")
  expect screen.panel("Words changed")[0] == "Words changed: 3 of 4"
  expect screen.panel("Groups").join("|")
    == "Groups that sound alike: 2|∅|← h one|← hh two|∅|← ∅ three|← h∅ four"
  expect screen.notice()
    == "Saved as changed-1.txt. 2 words with no sounds left went into comments."
  expect io.read_text("changed-1.txt") == "# 1. h > 0\n# h → ∅ one\n# hh → ∅ two\n∅ three\n∅ four\n"
}

test "the screen says so if it can't tell whether the file was saved" {
  Fs.syncs_before_failure = 1
  expect Screen("sp > b\r{save}").text().contains("Perhaps not saved as changed-1.txt")
}

test "a very long refusal leaves room for the file's name" {
  expect Screen("sp > b\r{"x".repeat(900)}\r{save}").notice() == "Saved as changed-1.txt."
}
