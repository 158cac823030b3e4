import unicode
import ./drawn_file { DrawnFile, FileLayout, LineLayout }

// Returns each sound as its spelling and the features that it has.
fn parsed(text: Str) -> List<Text> {
  found = parse(text)
  List.filled_by(found.sounds.size, sound => {
    "{found.sounds[sound].spelling}={found.feature_names(sound).join(",")}"
  })
}

fn mistakes(text: Str) -> List<Text> {
  _ = parse(text) catch e {
    return e.all.map(mistake => "{mistake.line_number}: {mistake.message}")
  }

  []
}

test "a line is a spelling and its features" {
  expect parsed("p labial stop\nsh\tfricative\na: long\n'")
    == ["p=labial,stop", "sh=fricative", "a:=long", "'="]
}

test "features may have signs, and commas between them" {
  expect parsed("b +voiced, labial\np -voiced,labial labial\nf −voiced")
    == ["b=voiced,labial", "p=labial", "f="]
  expect parse("p -voiced").features == ["voiced"]
}

test "a hyphen from a word processor is still a minus" {
  hyphen = each("\u{2010}", "\u{2011}", "—")
  expect parsed("p {hyphen}voiced\nb voiced") == ["p=", "b=voiced"]
}

test "a bracket isn't taken for part of a name" {
  expect mistakes("t [+stop -voiced]\nd [-labial +voiced]") == [
    "1: expected a feature such as voiced or -voiced, but found [+stop",
    "2: expected a feature such as voiced or -voiced, but found [-labial",
  ]
}

test "a comma doesn't join features to a spelling" {
  expect mistakes("p, labial\nb,labial,voiced") == [
    "1: p, has a comma, but a spelling needs a space after it",
    "2: b,labial,voiced has a comma, but a spelling needs a space after it",
  ]
}

test "a semicolon doesn't join features to a spelling, though a spelling may have a colon" {
  expect mistakes("p;labial;stop\na: vowel long\nt; stop") == [
    "1: p;labial;stop has a semicolon, but a spelling needs a space after it",
    "3: t; has a semicolon, but a spelling needs a space after it",
  ]
}

test "comments, blank lines, CR LF and a byte-order mark are skipped" {
  expect parsed("\u{feff}# Stops\r\n\r\n  p\u{a0}stop  # as in spin\r\n") == ["p=stop"]
}

test "joining two files that have byte-order marks adds no sound" {
  expect parsed("\u{feff}# Stops\np stop\n\u{feff}# Vowels\na vowel") == ["p=stop", "a=vowel"]
}

test "a zero-width space doesn't make a second feature of the same name" {
  expect parse("b voiced\na voiced\u{200b}").features == ["voiced"]
}

test "no kind of line end hides the next sound" {
  end = each("\n", "\r\n", "\r", "\u{b}", "\u{c}", "\u{85}", "\u{2028}", "\u{2029}")
  expect parsed("p stop{end}b voiced # as in bin{end}m") == ["p=stop", "b=voiced", "m="]
  expect mistakes("p{end}{end}p") == ["3: the sound p is listed twice"]
}

test "capitals are different letters" { expect parsed("q stop\nQ stop") == ["q=stop", "Q=stop"] }

test "every bad line is reported with its number" {
  expect mistakes("p stop\np\n\nt.s stop\nb voiced -voiced\nd + voiced\ng +-voiced") == [
    "2: the sound p is listed twice",
    "4: t.s has a dot, which is kept for separating sounds",
    "5: a sound can't be both +voiced and -voiced",
    "6: expected a feature such as voiced or -voiced, but found +",
    "7: expected a feature such as voiced or -voiced, but found +-voiced",
  ]
}

test "a repeat is reported even if the first line is bad too" {
  expect mistakes("p +\np") == [
    "1: expected a feature such as voiced or -voiced, but found +",
    "2: the sound p is listed twice",
  ]
}

test "an accent is the same whether or not it was typed separately" {
  expect mistakes("\u{e3}\na\u{303}") == ["2: the sound \u{e3} is listed twice"]
}

test "any text is either read or refused" (text: Text) {
  found = parse(text) catch Mistakes(_) { return }
  expect found.sounds.all(sound => not sound.spelling.is_empty())
}

test "whatever mark is before a name, the line states that feature or is refused" {
  (category, sign) = (each("P", "S"), each("", "+", "-"))
  ranges = unicode.category_ranges(category) else panic("Unicode has punctuation and symbols")
  for range in ranges.chunks(2) {
    for code in range[0]..=range[1] {
      mark = Char.of(u32(code)) else panic("it's a character")
      for word in ["{mark}{sign}voiced", "{sign}{mark}voiced"] {
        if word.starts_with("#") { continue }  // That begins a comment.
        found = parse("p {word}") catch Mistakes(_) { continue }
        expect found.features == ["voiced"]
      }
    }
  }
}

table Spelling | typed: Str | normal: Str {
  s            | "s"        | "s"
  capital      | "S"        | "S"
  sh           | "sh"       | "sh"
  sign         | "-"        | "-"
  feature_name | "low"      | "low"
  whole_accent | "\u{e3}"   | "\u{e3}"
  added_accent | "a\u{303}" | "\u{e3}"
  dotted       | "t.s"      | "t.s"
  with_hash    | "k#"       | "k#"
}

table Name   | text: Str {
  low        | "low"
  lower      | "lower"
  hyphenated | "mid-low"
  accented   | "ferm\u{e9}"
  with_hash  | "low#x"
  missing    | ""
}

table Sign | text: Str | is_present: Bool {
  bare     | ""        | true
  plus     | "+"       | true
  hyphen   | "-"       | false
  minus    | "−"       | false
  dash     | "–"       | false
  doubled  | "+-"      | false
}

table Separator | text: Str {
  space         | " "
  comma         | ","
  both          | " , "
  semicolon     | ";"
  all_three     | "; ,"
  no_break      | "\u{a0}"
}

data DrawnFeature { sign: Sign, name: Name, separator: Separator }
  where not (sign is :bare and name is :missing)

type DrawnFeatures = List<DrawnFeature> where it.size <= 5
data DrawnSound { spelling: Spelling, features: DrawnFeatures, layout: LineLayout }

fn DrawnFeature.is_bad(self, earlier: [DrawnFeature]) -> Bool {
  @name is :missing | :with_hash
    or @sign is :doubled
    or earlier.any(other => other.name == @name and other.sign.is_present != @sign.is_present)
}

fn DrawnSound.is_bad(self, earlier: [DrawnSound]) -> Bool {
  @spelling is :dotted | :with_hash
    or earlier.any(other => other.spelling.normal == @spelling.normal)
    or any at, feature in @features { feature.is_bad(@features[..at]) }
}

fn DrawnSound.typed_features(self) -> Text {
  @features.map(feature => feature.sign.text + feature.name.text + feature.separator.text).join("")
}

// Leaves out each feature and sound that would be a mistake.
fn corrected(drawn: [DrawnSound]) -> List<DrawnSound> {
  var good = List<DrawnSound>()
  for sound in drawn {
    var features = List<DrawnFeature>()
    for feature in sound.features {
      if not feature.is_bad(features) { features.push(feature) }
    }

    candidate = DrawnSound { ..sound, features }
    if not candidate.is_bad(good) { good.push(candidate) }
  }

  good
}

// Returns the file, and the numbers of its bad lines.
fn file_of(drawn: [DrawnSound], layout: FileLayout) -> (Text, List<Int>) {
  var file = DrawnFile.new(), bad = List<Int>()
  for at, sound in drawn {
    line_number = file.add(sound.spelling.typed, sound.typed_features(), sound.layout)
    if sound.is_bad(drawn[..at]) { bad.push(line_number) }
  }

  (file.text(layout), bad)
}

test "each sound of a drawn file gets just the features of its line" (
  drawn: List<DrawnSound>,
  layout: FileLayout,
) {
  good = corrected(drawn)
  found = parse(file_of(good, layout).0)
  names = Set<Text>.of(good.flat_map(sound => sound.features.map(feature => feature.name.text)))
  expect found.features == names.keys()
  expect found.sounds.map(sound => sound.spelling) == good.map(sound => copy sound.spelling.normal)
  for id, sound in good {
    for feature, name in found.features {
      expect found.sounds[id].has(feature)
        == sound.features.any(given => given.name.text == name and given.sign.is_present)
    }
  }
}

test "a drawn file is refused for just its bad lines" (
  drawn: List<DrawnSound>,
  layout: FileLayout,
) {
  (text, bad) = file_of(drawn, layout)
  _ = parse(text) catch e {
    expect e.all.map(mistake => mistake.line_number) == bad and not bad.is_empty()
    return
  }

  expect bad.is_empty()
}

test "whichever separators a line has, it gives the same sound or is refused" (
  drawn: DrawnSound,
  before: Separator?,
  after_spelling: Separator,
) {
  [sound] = corrected([drawn]) else return
  start = "{before?.text else ""}{sound.spelling.typed}{after_spelling.text}"
  line = start + sound.typed_features()
  found = parse(line) catch Mistakes(_) { return }
  expect found == parse(line.replace(",", " ").replace(";", " "))
}

table Piece | text: Str {
  name      | "low"
  minus     | "-"
  colon     | ":"
  comma     | ","
  semicolon | ";"
  space     | " "
  line_end  | "\n"
}

test "anywhere in a file, a semicolon does just what a comma does" (pieces: List<Piece>) {
  text = pieces.map(piece => piece.text).join("")
  with_commas = text.replace(";", ",")
  bad_lines = mistakes(text).map(mistake => mistake.cut(':').0.to_int())
  expect bad_lines == mistakes(with_commas).map(mistake => mistake.cut(':').0.to_int())
  if bad_lines.is_empty() { expect parse(text) == parse(with_commas) }
}

test "invisible characters count for nothing, wherever they are among the sounds" (
  drawn: List<DrawnSound>,
  layout: FileLayout,
) {
  text = file_of(corrected(drawn), layout).0
  expect parse(text.char_list().map(char => "{char}\u{200d}").join("")) == parse(text)
}
