import ./sound_file
import ./word_file

// Both lists have spaces between their spellings.
fn written_with(spellings: Str, word: Str) -> Text {
  all = spellings.words().list()
  sounds: List<SoundId> = word.words().map(name => all.find(name) else panic("no {name}"))
  spell(sounds, sound_file.parse(all.join("\n")))
}

test written_with {
  "p a aa", "p a a"                    => "pa.a"
  "p a aa", "aa a p a aa"              => "aaapa.aa"
  "s h sh u", "s h u sh"               => "s.hush"
  "t ts sh a", "t sh a"                => "tsha"
  "t s h tsh", "t s h"                 => "ts.h"
  "a b c ab", "a b c"                  => "a.bc"
  "a ab bc", "a bc"                    => "abc"
  "a ɛ \u{301}", "ɛ \u{301} a \u{301}" => "ɛ\u{301}a.\u{301}"
  "a á \u{301}", "á a \u{301}"         => "áa.\u{301}"
  "a", ""                              => ""
}

test "a long word is written promptly, with many dots or none" {
  expect written_with("p a aa", "p a ".repeat(5000)) == "pa".repeat(5000)
  expect written_with("p a aa", "a ".repeat(5000)) == "a.".repeat(4999) + "a"
}

// These overlap in many ways. The accents join an a, and swap places when the acute comes first.
const tangled = ["a", "b", "aa", "ab", "ba", "aba", "bba", "á", "\u{301}", "\u{323}"]

type ShortWord = List<u8> where 1 <= it.size <= 7

test "a written word reads back, and no way to write it has fewer dots" (
  left_out: [Bool; 10],
  picks: ShortWord,
) {
  var spellings: List<Text> = ["c"]
  for at, letters in tangled {
    if not left_out[at] { spellings.push(letters) }
  }

  language = sound_file.parse(spellings.join("\n"))
  sounds: List<SoundId> = picks.map(pick => Int(pick) % spellings.size)
  var ways: List<Text> = [spellings[sounds[0]]]
  for sound in sounds[1..] {
    ways = ways.flat_map(start => ["{start}{spellings[sound]}", "{start}.{spellings[sound]}"])
  }

  ways.retain(way => (word_file.parse(way, language).words.has(sounds) catch _ { false }))
  written = spell(sounds, language)
  expect ways.has(written) and ways.all(way => way.count(".") >= written.count("."))
}
