// These tests run the real main on a fake terminal. Time is simulated, so waiting takes no time.
import sockets { FakeSignals }
import system { FakeDisk, FakeEnv, FakeLog, FakeStdin, FakeStdout }
import unix { FakeTerminal }
import ./example

fn disk_with_language() -> FakeDisk {
  var disk = FakeDisk.new()
  disk.files["sounds.txt"] = copy "p labial\nb labial voiced\na vowel voiced\n".bytes
  disk.files["words.txt"] = copy "pa leaf\nba child\n".bytes
  disk
}

with Env = FakeEnv { vars: Map(), arguments: ["sounds.txt", "words.txt"] },
  Fs, Disk = disk_with_language(),
  Log = FakeLog.new(),
  Signals = FakeSignals.new(),
  Stdin = FakeStdin { input: [], stays_open: true },
  Stdout, Console = FakeStdout.new(),
  Terminal = FakeTerminal.new()

test "q quits, and the terminal is put back" {
  // If the q were lost, the program would rightly keep running.
  run_as_written()
  Stdin.after(2s, "q")
  expect main() == 0 and Terminal.mode is :normal
  expect Stdout.out.contains("labial")
}

test "a change is tried in the real program, and leaves the files alone" {
  run_as_written()  // If a key were lost, the change would rightly be another.
  Stdin.after(1s, "sp > b\r")
  Stdin.after(2s, "q")
  Stdin.after(3s, "\x1b")
  Stdin.after(4s, "q")
  expect main() == 0 and Stdout.out.contains("1. p > b") and Stdout.out.contains("child")
  expect Fs.files == disk_with_language().files
}

test "Ctrl-C isn't a success" {
  run_as_written()
  Stdin.after(1s, "\x03")
  expect main() == 130
}

test "the terminal is put back after SIGTERM" {
  run_as_written()  // If the signal were lost, the program would rightly keep running.
  Signals.after(1s, :term)
  _ = main()
  expect Terminal.mode is :normal and Signals.exit_signal == :term
}

test "the program says so if there's no terminal" {
  Terminal.attached = false
  expect main() == 1 and Log.lines.any(line => line.contains("can't use the terminal"))
}

test "mistakes in the sounds are listed by line, and the screen never opens" {
  Fs.files["sounds.txt"] = copy "p\np\nb -\n".bytes
  expect main() == 1 and Stdout.out.is_empty()
  expect Log.lines == [
    "sounds.txt:2: the sound p is listed twice",
    "sounds.txt:3: expected a feature such as voiced or -voiced, but found -",
  ]
}

test "a semicolon or a # in a spelling, or a # in a feature, is a mistake" {
  sounds = "p;labial;stop\na: vowel long\nt; stop\nb labial#x stop voiced\nk# stop\n"
  Fs.files["sounds.txt"] = copy sounds.bytes
  expect main() == 1 and Stdout.out.is_empty()
  expect Log.lines == [
    "sounds.txt:1: p;labial;stop has a semicolon, but a spelling needs a space after it",
    "sounds.txt:3: t; has a semicolon, but a spelling needs a space after it",
    "sounds.txt:4: expected a feature such as voiced or -voiced, but found labial#x",
    "sounds.txt:5: k# has a #, but a comment needs a space before it",
  ]
}

test "a bad line gets just its first mistake, with no circle, and the words aren't read" {
  sounds = "p stop\na.b,c;d# x\na,b;c# x\na;b# x\na.b,c;d# x\n\u{301} tone\n\u{301} high\n"
  Fs.files["sounds.txt"] = copy sounds.bytes
  Fs.files["words.txt"] = copy "zzz\n".bytes
  expect main() == 1
  expect Log.lines == [
    "sounds.txt:2: a.b,c;d# has a dot, which is kept for separating sounds",
    "sounds.txt:3: a,b;c# has a comma, but a spelling needs a space after it",
    "sounds.txt:4: a;b# has a semicolon, but a spelling needs a space after it",
    "sounds.txt:5: the sound a.b,c;d# is listed twice",
    "sounds.txt:7: the sound \u{301} is listed twice",
  ]
}

test "a file with no sounds is refused" {
  Fs.files["sounds.txt"] = copy "# Nothing yet\n".bytes
  expect main() == 1 and Log.lines == ["sounds: sounds.txt lists no sounds"]
}

test "a missing file is named" {
  Env.arguments = ["typo.txt"]
  expect main() == 1 and Log.lines == ["sounds: typo.txt: no such file or folder"]
}

test "the shortest description appears with no further key" {
  run_as_written()  // If a key were lost, there would rightly be no description.
  Stdin.after(1s, "\t ")
  Stdin.after(2s, "q")
  expect main() == 0 and Stdout.out.contains("1 feature, the fewest possible.")
}

test "a word with an unknown sound is reported, and isn't just left out" {
  Fs.files["words.txt"] = copy "pa\npika\n".bytes
  expect main() == 1
  expect Log.lines == ["words.txt:2: in pika, no sound matches the start of ika"]
}

test "a # inside a word is a mistake, and doesn't cut the word short" {
  Fs.files["sounds.txt"] = copy example.sounds.bytes
  Fs.files["words.txt"] = copy "pala#ta leaf\nbala child\n".bytes
  Stdin.after(1s, "q")
  expect main() == 1 and Stdout.out.is_empty()
  expect Log.lines == ["words.txt:1: in pala#ta, no sound matches the start of #ta"]
}

test "the word list is optional" {
  run_as_written()  // If the q were lost, the program would rightly keep running.
  Env.arguments = ["sounds.txt"]
  Stdin.after(1s, "q")
  expect main() == 0
}
