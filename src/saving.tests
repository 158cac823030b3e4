import sim
import system { FakeDisk }
import tasks
import ./sound_file
import ./word_file

const saved_text = "# 1. p > b\nba leaf\n"

with Fs, Disk, FileInfo, FileControl = FakeDisk.new()

fn save_with(lines: [Str], words: Str = "pa leaf") -> Report {
  language = sound_file.parse("p\nb\na")
  changes = lines.map(line => TypedChange { line, change: change_line.parse(line, language) })
  save(language, word_file.parse(words, language), changes)
}

fn saved_as(name: Str) -> Report { :saved(name, 0) }

fn files() -> List<(Text, Text)> {
  Fs.files.map((name, bytes) => (name, bytes.utf8_lossy())).sorted()
}

// A file is written under a hidden name, and then renamed.
fn without_drafts() -> List<(Text, Text)> {
  files().filter(((name, _)) => not name.starts_with("."))
}

test "a save takes the first free name, and leaves the other files alone" {
  Fs.files["changed-1.txt"] = []
  Fs.files["changed-3.txt"] = copy "mine".bytes
  expect save_with(["p > b"]) == saved_as("changed-2.txt")
  expect save_with(["p > b"]) == saved_as("changed-4.txt")
  expect files() == [
    ("changed-1.txt", ""),
    ("changed-2.txt", saved_text),
    ("changed-3.txt", "mine"),
    ("changed-4.txt", saved_text),
  ]
}

test "with no changes, no words or no sounds left, there's no file" {
  expect save_with([]) == :no_changes and save_with([], "") == :no_changes
  expect save_with(["p > b"], "# Nothing yet") == :no_words
  expect save_with(["[] > 0"]) == :no_sounds_left
  expect files().is_empty()
}

test "changes that alter no word are saved too" {
  expect save_with(["b > p"]) == saved_as("changed-1.txt")
  expect files() == [("changed-1.txt", "# 1. b > p\npa leaf\n")]
}

test "a save counts the words that have no sounds left" {
  expect save_with(["p > 0"], "p one\np two\npp\npa") is :saved(_, 2)
}

test "a disk that fills up leaves no file, and the name stays free" {
  Fs.free_bytes = each(0..saved_text.size)
  expect save_with(["p > b"]) is :failed(_) and files().is_empty()
  Fs.free_bytes = 1_000_000
  expect save_with(["p > b"]) == saved_as("changed-1.txt")
}

test "a file that can't be synced isn't left" {
  Fs.syncs_before_failure = 0
  expect save_with(["p > b"]) is :failed(_) and files().is_empty()
}

test "a whole file whose folder can't be synced is named, with a warning" {
  Fs.syncs_before_failure = 1
  expect save_with(["p > b"]) is :unsure("changed-1.txt", _)
  expect files() == [("changed-1.txt", saved_text)]
}

test "a power cut leaves the whole list under its name, or nothing" {
  io.save("changed-1.txt", "mine")
  Disk.power_loss_after = each(0..10)
  report = save_with(["p > b"])
  Disk.restart(each(0..10))
  visible = without_drafts()
  expect visible == [("changed-1.txt", "mine"), ("changed-2.txt", saved_text)]
    or (visible == [("changed-1.txt", "mine")] and report != saved_as("changed-2.txt"))
}

test "saves at the same time get a file each, and one that says that it failed gets none" {
  var reports = List<Report>()
  changes = ["p > b", "p > a", "a > b"]
  simulate(() => { reports = tasks.map(changes, line => save_with([line])) })

  var expected = List<(Text, Text)>()
  for at, report in reports {
    text = "# 1. {changes[at]}\n{["ba", "aa", "pb"][at]} leaf\n"
    if report is :saved(name, _) { expected.push((name, text)) }
    if report is :unsure(name, _) and files().has((name, text)) { expected.push((name, text)) }
  }

  expect without_drafts() == expected.sorted()

  // A draft is left only if the disk refused to remove it.
  expect files().size - expected.size <= Disk.unlink.calls.count(call => call.result is :failed(_))
}
