// Checks that combining marks can be seen, when they're sounds of their own. It reads only the
// screen, and never the program's state.
import io
import system { FakeDisk }
import unicode
import ./driver { Screen, clear_line, end, escape, home, right, save }

const tone_sounds = "p stop\nɛ vowel\nɔ vowel back\n\u{301} tone high\n\u{300} tone"
const tone_words = "pɛ\u{301} fire\npɛ\u{300} water\npɔ\u{301} stone"

with Fs, Disk, FileInfo, FileControl = FakeDisk.new()

fn tonal(keys: Str) -> Screen { Screen(keys, tone_sounds, tone_words) }

fn Screen.pairs(self) -> List<Text> {
  rows = @text().lines().map(line => line.replace("│", "").words().list().join(" "))
  rows.filter(row => row.contains(" ~ ") and not row.starts_with("╭"))
}

test "a pair keeps its tones, and a tone is picked out with its letter" {
  low = tonal("\t{end}\r")
  expect low.pairs() == ["pɛ\u{300} water ~ pɛ\u{301} fire"]
  expect low.picked_out() == ["ɛ\u{300}", "ɛ\u{301}"]

  vowel = tonal("\t{right}\r")
  expect vowel.pairs() == ["pɛ\u{301} fire ~ pɔ\u{301} stone"]
  expect vowel.picked_out() == ["ɛ\u{301}", "ɔ\u{301}"]
}

test "a pair keeps its dental marks and Devanagari vowel signs" {
  sounds = "t stop\nk stop back\na vowel\n\u{32a} dental"
  dental = Screen("\t\r", sounds, "t\u{32a}a one\nk\u{32a}a two\nta three\nka four")
  expect dental.pairs() == ["t\u{32a}a one ~ k\u{32a}a two", "ta three ~ ka four"]

  signs = "क stop\nल liquid\n\u{941} vowel high\n\u{93e} vowel"
  screen = Screen("\t{end}\r", signs, "कुल family\nकाल time")
  expect screen.pairs() == ["काल time ~ कुल family"] and screen.picked_out() == ["का", "कु"]
}

// There are marks of each kind, and one with a letter after it. Unicode joins or reorders none.
const letters: List<Text> = ["ɛ", "क", "音", "ʃʒ"]

const marks: List<Text> = [
  "\u{301}",
  "\u{300}",
  "\u{941}",
  "\u{93e}",
  "\u{102c}",
  "\u{20dd}",
  "\u{304}ŋ",
]

const spellings: List<Text> = letters + marks

type Sound = Int where 0 <= it < 11
type Columns = Int where 40 <= it <= 120

// A sound in a word, perhaps with a dot before it.
data Piece { has_dot: Bool, sound: Sound }
type Pieces = List<Piece> where it.size <= 8

fn is_mark(char: Char) -> Bool { marks.any(mark => mark.starts_with("{char}")) }

fn written(pieces: [Piece]) -> Text {
  pieces.map(piece => (if piece.has_dot { "." } else { "" }) + spellings[piece.sound]).join("")
}

// Returns each letter with its marks, and whether the sound at `position` has a part in it.
fn letters_of(word: [Piece], position: Size) -> List<(Text, Bool)> {
  var found = List<(Text, Bool)>()
  for at, piece in word {
    if piece.has_dot { found.push((".", false)) }
    for char in spellings[piece.sound].chars {
      if not is_mark(char) { found.push(("", false)) }
      if found.is_empty() { found.push(("◌", false)) }
      edit last = found[found.size - 1]
      last.0.push_char(char)
      last.1 = last.1 or at == position
    }
  }

  found
}

// Returns the two sides of the only pair, each read down its own half of the panel, without spaces.
fn Screen.sides(self) -> List<Text> {
  rows = @text().lines().map(line => copy line)
  top = rows.find_last_where(row => row.contains(" ~ ")) else panic("no pair in\n{@text()}")
  middle = unicode.display_width(rows[top].cut('~').0)
  var first = "", second = ""
  for row in rows[top..].filter(row => row.starts_with("│")) {
    left = unicode.truncate(row, middle, "")
    first.add(left)
    second.add(row[left.size..])
  }

  [first, second].map(side => side.replace("│", "").replace("~", "").replace(" ", ""))
}

test "any pair is shown whole, with just the letters of its two sounds picked out" (
  before: Pieces,
  first: Piece,
  second: Piece,
  after: Pieces,
  columns: Columns,
) {
  if first.sound == second.sound { return }
  words = [before + [first] + after, before + [second] + after]
  list = "{written(words[0])} one\n{written(words[1])} two"
  screen = Screen("\t{right.repeat(first.sound)}\r", spellings.join("\n"), list, (columns, 50))

  shown = words.map(word => letters_of(word, before.size))
  whole = shown.map(word => word.map(letter => letter.0).join(""))
  expect screen.sides() == ["{whole[0]}one", "{whole[1]}two"]

  // If the words wrap, the second's sound may be on a higher row than the first's.
  picked = shown.flat_map(word => word.filter(letter => letter.1).map(letter => letter.0))
  expect screen.picked_out().join("").char_list().sorted() == picked.join("").char_list().sorted()
}

test "a tone is named among the extras, at each width" {
  others = "e i o u aa ee ii oo uu ai au ei ou"
  sounds = "a {others} \u{301}".words().map(vowel => "{vowel} vowel\n").join("") + "p stop"
  lines = Screen("\t ", sounds, "", (each(80..=120), 24)).panel("Description")
  expect lines[2] == "[+vowel]"
  expect lines[3..].join(" ").starts_with("○ Unavoidable extras: {others} ◌\u{301} They fit")
}

test "a tone has a name wherever it's a sound by itself" {
  var screen = tonal("\t{end}")
  expect screen.panel("Sounds:")[2..] == ["p ɛ ɔ ◌\u{301} ◌\u{300}", "◌\u{300}: tone"]

  screen.press("\r")
  expect screen.panel("Sound ")[0] == "Sound ◌\u{300}"
  expect screen.panel("Neighbors")[2].starts_with("◌\u{301} 1 1 ")
  expect screen.panel("◌\u{300} ~ ◌\u{301}")[1] == "◌\u{301} differs by [+high]"

  expect tonal("s[+tone +high] > [-high]\r").panel("Sounds in")[1..] == ["◌\u{301} → ◌\u{300}"]
}

test "a feature that begins with a mark has a circle, unless the mark is on its sign" {
  var screen = Screen("+", "p \u{301}x\nb stop", "")
  expect screen.panel("Features")[1] == "+ ◌\u{301}x 1"
  expect screen.panel("Sounds:")[..3] == ["Sounds: 1 of 2", "[+\u{301}x]", "p"]
  screen.press("\t\r")
  expect screen.panel("p ~ b")[1] == "b differs by [+stop -\u{301}x]"
}

// Returns the words as they should be shown, without the spaces between them.
fn circled(text: Str) -> Text {
  unicode.words(text)
    .map(word => if is_mark(word.char_list()[0]) { "◌{word}" } else { "{word}" })
    .join("")
}

// Returns what a panel has below its title, without spaces, so that it doesn't matter how it wraps.
fn Screen.read(self, title: Str) -> Text { unicode.words(@panel(title)[1..].join("")).join("") }

type Sounds = List<Sound> where 1 <= it.size <= 6

test "every sound and feature that's named can be seen, wherever a line wraps" (
  drawn: Sounds,
  columns: Columns,
) {
  names = Set<Text>.of(drawn.map(sound => spellings[sound])).keys()
  (first, all) = (names[0], names.join(" "))
  sounds = names.map(name => "{name} {all}\n").join("") + "p stop"
  var screen = Screen("\t ", sounds, "", (columns + 30, 50))
  expect screen.read("Features")
    == circled(names.map(name => "{name} {names.size} ").join("") + "stop 1")
  tiles = names.map(name => (if name == first { "●" } else { "○" }) + circled(name)).join("")
  expect screen.read("Sounds:").ends_with("{tiles}p{circled("{first}: {all}")}")
  expect screen.read("Description").ends_with(circled("Marked: {first}"))
  if names.size > 1 {
    expect screen.read("Description").contains(circled("extras: {names[1..].join(" ")} They"))
  }

  screen.press("a\r")
  expect screen.read("Sound ").ends_with(circled(all))

  screen.press(escape)
  screen.press("s{clear_line}p > {first}\r")
  expect screen.read("Sounds in") == circled("p → {first}")

  screen = Screen("sp > [-stop]\r", "p stop\nb\n{names.join("\n")}", "", (columns + 20, 50))
  expect screen.read("Sounds in") == circled("p stays: its candidates are b, {names.join(", ")}")
}

test "every mark of a changed word and of its meaning can be seen" (
  word: Pieces,
  meaning: Sounds,
  columns: Columns,
) {
  if word.is_empty() { return }
  (dotted, plain) = (written(word), written(word).replace(".", ""))
  said = meaning.map(sound => spellings[sound]).join(" ")
  list = "{dotted}.p {said}\n{dotted} {said}"
  screen = Screen("sp > 0\r", spellings.join("\n") + "\np", list, (columns + 20, 50))
  expect screen.read("Words changed") == circled("{dotted}.p → {plain} {said}")
  expect screen.read("Groups") == circled("{plain} ← {dotted}.p {said} ← {dotted} {said}")
}

test "a listed change keeps the tone at its end, and is saved with no circle" {
  typed = "[+stop] > [+voiced] / _ [+vowel] \u{301}"
  var screen = Screen("s{typed}\r{save}", "{tone_sounds}\nb stop voiced", tone_words)
  expect screen.panel("Changes")[1..].join(" ") == "1. [+stop] > [+voiced] / _ [+vowel] ◌\u{301}"
  expect screen.panel("Words changed")[1..]
    == ["pɛ\u{301} → bɛ\u{301} fire", "pɔ\u{301} → bɔ\u{301} stone"]
  expect io.read_text("changed-1.txt")
    == "# 1. {typed}\nbɛ\u{301} fire\npɛ\u{300} water\nbɔ\u{301} stone\n"

  screen.press("\u{301} > p\r")
  expect screen.panel("Changes").last() == "2. ◌\u{301} > p"
}

test "a tone that's typed first can be seen in the line" {
  expect tonal("s\u{301} > p").panel("New change")[1] == "◌\u{301} > p"
}

// What she might type or paste before an item of a change.
table Gap   | text: Str {
  space     | " "
  no_break  | "\u{a0}"
  tab       | "\t"
  separator | "\u{2028}"
  hidden    | " \u{200b}"
  joiner    | " \u{200d}"
}

type Items = List<(Gap, Sound)> where it.size <= 6

test "every item of a change can be seen, in the line, in the list or in a refusal" (
  indent: Gap?,
  target: Sound,
  items: Items,
  columns: Columns,
) {
  context = items.map(((gap, sound)) => gap.text + spellings[sound]).join("")
  typed = "{indent?.text else ""}{spellings[target]} > 0 / _{context}"
  var screen = Screen("s", spellings.join("\n"), "", (columns + 40, 50))
  screen.send(:paste(typed))
  marks_typed = typed.char_list().filter(char => is_mark(char))
  rows = screen.panel("New change").map(row => row.char_list().filter(char => is_mark(char)))
  expect rows[1] == marks_typed or rows[2..].join([]) == marks_typed

  screen.session.resize((columns, 50))
  screen.press("\r")
  change = "1. {spellings[target]} > 0 / _ {items.map(item => spellings[item.1]).join(" ")}"
  expect screen.read("Changes") == circled(change)

  screen.press("{spellings[target]}x > 0\r")
  expect screen.read("New change").contains(circled("there's no sound {spellings[target]}x"))
}

test "a mark that the line can't draw is repeated below it, however many line ends were pasted" {
  screen = tonal("s\x1b[200~p\u{2028}>\u{2028}0 /\u{2028}_\t\u{301}\x1b[201~")
  expect screen.panel("New change").last() == "With its marks: p > 0 / _ ◌\u{301}"
  expect tonal("s\u{301} > 0 / _ \u{301}").panel("New change").size == 3
}

test "the line is edited as it was typed, with no circle or space of the screen's" {
  var screen = tonal("s > p{home}\u{301}")
  expect screen.panel("New change")[1] == "◌\u{301} > p"
  screen.press("\x7f\u{300}\r{save}")
  expect io.read_text("changed-1.txt").starts_with("# 1. \u{300} > p\n")
}

test "an invisible character in a meaning doesn't hide the mark after it" {
  words = "pɛ ɛ\u{200b}\u{301}\npɔ"
  expect Screen("\t{right}\r", tone_sounds, words).pairs() == ["pɛ ɛ\u{301} ~ pɔ"]
  expect Screen("sp > 0\r", tone_sounds, words).panel("Words changed")[1] == "pɛ → ɛ ɛ\u{301}"
}

// These are letters, but take no room, since they're drawn inside their syllable.
test "a Hangul vowel or final consonant can be seen, in its syllable or by itself" {
  screen = Screen(
    "\t{end}\r",
    "\u{1100}\n\u{1176} vowel\n\u{1177} vowel",
    "\u{1100}\u{1176}\n\u{1100}\u{1177}",
  )
  expect screen.picked_out() == ["\u{1100}\u{1177}", "\u{1100}\u{1176}"]
  expect screen.panel("Neighbors")[2].starts_with("\u{115f}\u{1176} 0 1 ")
  expect Screen("s\u{11a8} > 0\r", "\u{11a8}", "").panel("Sounds in")[1]
    == "\u{115f}\u{1160}\u{11a8} is deleted"
}

test "each letter or mark in Unicode that takes no room can be seen" {
  ranges = unicode.category_ranges(each("L", "M")) else panic("Unicode has letters and marks")
  for range in ranges.chunks(2) {
    for code in range[0]..=range[1] {
      char = Char.of(u32(code)) else panic("it's a character")
      if unicode.char_width(char) > 0 or unicode.is_default_ignorable(char) { continue }
      sound = unicode.nfc("{char}")
      screen = Screen("\t\r", "ɛ\n{sound} tone", "ɛɛ\nɛ{sound}", (40, 20))

      // It's once each in the title, before "differs by" and in the pair.
      expect screen.panel("ɛ ~ ").map(row => row.count(sound)) == [1, 1, 1]
    }
  }
}
