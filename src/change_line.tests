import ./example
import ./sound_file

fn shown(item: Item, language: Inventory) -> Text {
  match item {
    :sound(sound) => language.spelling(sound)
    :features(choices) => language.notation(choices)
  }
}

// Says in words how the line was read, or else why it was refused.
fn read_with(sounds: Str, line: Str) -> Text {
  language = sound_file.parse(sounds)
  Change { action, context } = parse(line, language) catch bad { return bad.message }
  var words: List<Text> = match action {
    :insert(sound) => ["insert", language.spelling(sound)]
    :delete(target) => ["delete", shown(target, language)]
    :replace(target, result) => ["turn", shown(target, language), "to", shown(result, language)]
  }

  if context.starts_word { words.push("START") }
  for item in context.before { words.push("after:{shown(item, language)}") }
  for item in context.after { words.push("before:{shown(item, language)}") }
  if context.ends_word { words.push("END") }
  words.join(" ")
}

fn read_line(line: Str) -> Text { read_with(example.sounds, line) }

test read_line {
  "ch > sh"                    => "turn ch to sh"
  "  h.   >\t0 "               => "delete h"
  "0 > e / # _ s [+stop]"      => "insert e START before:s before:[+stop]"
  "a > e / e l _ #"            => "turn a to e after:e after:l END"
  "p > b / _"                  => "turn p to b"
  "[] > [ +voiced ] / # _ #"   => "turn [] to [+voiced] START END"
  "[stop −voiced] > [–stop]"   => "turn [+stop -voiced] to [-stop]"
  "[+stop, -voiced;+stop] > 0" => "delete [+stop -voiced]"
}

test "a line that isn't a change is refused, and the part that's wrong is named" {
  (line, message) = each(
    ("q > k", "there's no sound q "),
    ("[+vioced] > p", "there's no feature vioced"),
    ("p > [+voiced -voiced]", "a sound can't be both +voiced and -voiced"),
    ("p b", "expected > after p, but found b"),
    ("p >", "RESULT is missing after >"),
    ("p > b / a", "_ is missing after /"),
    ("p > b / a # _", "# in BEFORE is out of place"),
    ("0 > 0", "RESULT has to be a spelling, and not 0"),
    ("0 > [+vowel]", "RESULT has to be a spelling, and not [+vowel]"),
    (" ", "type a change"),
    ("p", "> is missing after p"),
    ("> b", "in TARGET, but found >"),
    ("# > b", "# in TARGET is out of place"),
    ("p>b", "there's no sound p>b "),
    ("pa > b", "there's no sound pa "),
    ("p > b a", "expected / after b, but found a"),
    ("p > b > p", "expected / after b, but found >"),
    ("p > b # a note", "expected / after b, but found #"),
    ("p > b /", "_ is missing after /"),
    ("p > b / _ # a", "# in AFTER is out of place"),
    ("p > b / # # _", "# in BEFORE is out of place"),
    ("p > b / _ a _", "in AFTER, but found _"),
    ("p > b / 0 _", "in BEFORE, but found 0"),
    ("p > b / _ q", "there's no sound q "),
    ("[+stop > p", "a ] and then a space are missing from [+stop > p"),
    ("[ > p", "a ] and then a space are missing"),
    ("[+stop > [+voiced]", "but found >"),
    ("[+-stop] > p", "but found +-stop"),
    ("[+stop]. > p", "there's no sound [+stop] "),
    ("p.. > b", "there's no sound p. "),
    (". > b", "there's no sound . "),
  )

  expect read_line(line).contains(message)
}

test "a _ that's joined to something needs spaces" {
  context = each("a_a", "_#", "#_", "a _a", "__", "a_[+stop -voiced]", "[+vowel]_[+vowel]")
  expect read_line("p > b / {context}").starts_with("_ needs spaces around it, in ")
  expect read_line("p > b / s a_ #") == "_ needs spaces around it, in a_"
}

test "a _ in a spelling or in a feature's name isn't taken for the place" {
  context = each("a_b", "a_b.", "_.", "[+a_b]", "[+a_c]", "[+tone[1] +a_b]", "[+a_b +tone[1]]")
  expect read_with("p a_b tone[1]\na_b\n_", "p > 0 / {context}").starts_with("_ is missing")
}

test "an item that ends in a dot is a spelling, whatever it looks like" {
  symbol = each("0", ">", "/", "_", "[", "[]", "[+x]", "[+x")
  expect read_with("{symbol} x x.", "{symbol}. > {symbol}. / {symbol}. _ {symbol}.")
    == "turn {symbol} to {symbol} after:{symbol} before:{symbol}"
}

test "accents and invisible characters are read as in the sounds" {
  expect read_with("é tendu\ne aigué", "e\u{301}\u{a0}> [+aigue\u{200b}\u{301}]")
    == "turn é to [+aigué]"
}

test "a description can be read back, even if its features end in a dot or a bracket" {
  names = ["approx.", "tone[1]", "a>b", "0"]
  notation = "[+{names[each(0..4)]} -other]"
  expect read_with("p other {names.join(" ")}", "{notation} > 0") == "delete {notation}"
  expect read_with("p tone[1]", "[+tone[1]] > 0") == "delete [+tone[1]]"
  expect read_with("p x x]", "[+x] > [+x]]") == "turn [+x] to [+x]]"
}

const pieces = ["p", "0", "0.", ">", "/", "_", "#", "[", "]", "+stop", "-", ".", "é", " ", " > "]

test "no line makes it panic" (drawn: List<u8>) {
  expect not read_line(drawn.map(pick => pieces[pick % pieces.size]).join("")).is_empty()
}
