import ./inventory { Sound }
import ./sound_file

const sample = """
  p  consonant labial stop
  b  consonant labial stop voiced
  m  consonant labial nasal voiced
  t  consonant stop
  d  consonant stop voiced
  n  consonant nasal voiced
  sh consonant fricative
  a  vowel voiced
  u  vowel labial voiced
  """

fn shortest(language: Inventory, marked: [SoundId]) -> Description {
  var description = Description.new(Frozen.of(language), marked)
  while not description.is_shortest { description.improve() }
  description
}

// Returns the description of the sounds with these spellings, followed by its extras.
fn described(spellings: Str, sounds: Str = sample) -> Text {
  language = sound_file.parse(sounds)
  marked: List<SoundId> = spellings.words().map(spelling => {
    language.sounds.find_where(sound => sound.spelling == spelling) else panic("no {spelling}")
  })

  found = shortest(language, marked)
  language.notation(found.choices)
    + found.extras.map(extra => " {language.spelling(extra)}").join("")
}

test "a natural group is described exactly" {
  expect described("p b m") == "[+consonant +labial]"
  expect described("n m") == "[+nasal]"
  expect described("p t") == "[+stop -voiced]"
  expect described("sh") == "[+fricative]"
}

test "a feature's presence is preferred to another's absence" {
  expect described("a u") == "[+vowel]"
}

test "a group that no features pick out names its extras" {
  expect described("p d") == "[+stop] b t"
  expect described("sh a") == "[-labial -stop -nasal]"
  expect described("p a n") == "[-fricative] b m t d u"
}

test "all the sounds need no features" { expect described("p b m t d n sh a u") == "[]" }

test "sounds with the same features can't be told apart" {
  expect described("r", "r liquid\nl liquid\nt") == "[+liquid] l"
  expect described("r", "r\nl") == "[] l"
}

test "a first description that's too long is improved" {
  language = sound_file.parse("h\na wide top\nb wide top\nc top x\nd wide low\ne wide low\nf low y")
  expect Description.new(Frozen.of(language), [0]).choices.size == 3
  expect language.notation(shortest(language, [0]).choices) == "[-top -low]"
}

// Each sound is five bits. The model tries all 243 descriptions, as bits to have and bits to lack.
test "the search agrees with trying every description" (rows: List<u8>, picks: List<u8>) {
  if rows.is_empty() or picks.is_empty() { return }
  bits = rows.first_items(16).map(row => Int(row) % 32)
  marked: List<SoundId> = picks.first_items(3).map(pick => Int(pick) % bits.size)
  var best = (bits.size + 1, 0)
  for have in 0..32 {
    for lack in 0..32 {
      if (have & lack) != 0 { continue }
      is_selected = bits.map(row => (row & have) == have and (row & lack) == 0)
      if not marked.all(sound => is_selected[sound]) { continue }
      score = (is_selected.count(it => it), Int(u8(have | lack).count_ones()))
      if score < best { best = score }
    }
  }

  sounds = bits.map(row => Sound {
    spelling: "",
    features: List.filled_by(5, at => ((row >> at) & 1) == 1),
  })

  found = shortest(Inventory { features: ["a", "b", "c", "d", "e"], sounds }, marked)
  expect (Set.of(marked).size + found.extras.size, found.choices.size) == best
}
