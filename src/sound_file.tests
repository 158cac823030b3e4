// Returns each sound as its spelling and the features that it has.
fn parsed(text: Str) -> List<Text> {
  found = parse(text)
  List.filled_by(found.sounds.size, sound => {
    "{found.sounds[sound].spelling}={found.feature_names(sound).join(",")}"
  })
}

fn mistakes(text: Str) -> List<Text> {
  _ = parse(text) catch e {
    return e.all.map(mistake => "{mistake.line_number}: {mistake.message}")
  }

  []
}

test "a line is a spelling and its features" {
  expect parsed("p labial stop\nsh\tfricative\na: long\n'")
    == ["p=labial,stop", "sh=fricative", "a:=long", "'="]
}

test "features may have signs, and commas between them" {
  expect parsed("b +voiced, labial\np -voiced,labial labial\nf −voiced")
    == ["b=voiced,labial", "p=labial", "f="]
  expect parse("p -voiced").features == ["voiced"]
}

test "comments, blank lines, CR LF and a byte-order mark are skipped" {
  expect parsed("\u{feff}# Stops\r\n\r\n  p\u{a0}stop  # as in spin\r\n") == ["p=stop"]
}

test "no kind of line end hides the next sound" {
  end = each("\n", "\r\n", "\r", "\u{b}", "\u{c}", "\u{85}", "\u{2028}", "\u{2029}")
  expect parsed("p stop{end}b voiced # as in bin{end}m") == ["p=stop", "b=voiced", "m="]
  expect mistakes("p{end}{end}p") == ["3: the sound p is listed twice"]
}

test "capitals are different letters" { expect parsed("q stop\nQ stop") == ["q=stop", "Q=stop"] }

test "every bad line is reported with its number" {
  expect mistakes("p stop\np\n\nt.s stop\nb voiced -voiced\nd + voiced\ng +-voiced") == [
    "2: the sound p is listed twice",
    "4: t.s has a dot, which is kept for separating sounds",
    "5: a sound can't be both +voiced and -voiced",
    "6: expected a feature such as voiced or -voiced, but found +",
    "7: expected a feature such as voiced or -voiced, but found +-voiced",
  ]
}

test "an accent is the same whether or not it was typed separately" {
  expect mistakes("\u{e3}\na\u{303}") == ["2: the sound \u{e3} is listed twice"]
}

test "any text is either read or refused" (text: Text) {
  found = parse(text) catch Mistakes(_) { return }
  expect found.sounds.all(sound => not sound.spelling.is_empty())
}
