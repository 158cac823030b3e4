// The rules of NOTES.md, worked out the slow and obvious way for a small drawn language. This uses
// none of the program's code, and has to stay that way.
pub const feature_names: List<Text> = ["labial", "stop", "voiced", "nasal"]
const spellings: List<Text> = ["s", "h", "sh", "a", "aa", "t"]

// For each feature, whether a sound has to have it, has to lack it, or neither.
pub type Wishes = [Bool?; 4]

type DrawnSounds = List<[Bool; 4]> where 1 <= it.size <= 6
type DrawnSound = Int where 0 <= it < 6
type DrawnWord = List<DrawnSound> where 1 <= it.size <= 3
type DrawnWords = List<DrawnWord> where it.size <= 10

pub data Language { sounds: DrawnSounds, drawn_words: DrawnWords }

pub fn spelling(sound: Int) -> Text { spellings[sound] }

pub fn Language.all_sounds(self) -> List<Int> { List.filled_by(@sounds.size, sound => sound) }

pub fn Language.words(self) -> List<List<Int>> {
  Set.of(@drawn_words.map(word => word.map(sound => Int(sound) % @sounds.size))).keys()
}

// Returns the word and its meaning. It has a dot only where two sounds would run together.
pub fn entry(word: [Int]) -> Text {
  var written = "", previous = ""
  for sound in word {
    if previous + spelling(sound) is "sh" | "aa" | "aaa" and previous != "aa" { written.add(".") }
    previous = spelling(sound)
    written.add(previous)
  }

  "{written} meaning{word.map(sound => "{sound}").join("")}"
}

pub fn Language.word_file(self) -> Text { @words().map(word => entry(word)).join("\n") }

pub fn Language.sound_file(self) -> Text {
  @all_sounds()
    .map(sound => {
      var wishes: Wishes = [none; 4]
      for feature, has in @sounds[sound] { wishes[feature] = has }
      "{spelling(sound)} {terms(wishes).join(" ")}"
    })
    .join("\n")
}

// Returns words such as +labial and -stop, in the order of the features.
pub fn terms(wishes: Wishes) -> List<Text> {
  var found = List<Text>()
  for feature, wish in wishes {
    if wish is some(has) {
      found.push("{if has { "+" } else { "-" }}{feature_names[feature]}")
    }
  }

  found
}

pub fn notation(wishes: Wishes) -> Text {
  all = terms(wishes)
  in_order = all.filter(term => term.starts_with("+")) + all.filter(term => term.starts_with("-"))
  "[{in_order.join(" ")}]"
}

pub fn all_wishes() -> List<Wishes> {
  var all = List<Wishes>()
  options: [Bool?; 3] = [none, true, false]
  for n in 0..81 {
    all.push([options[n % 3], options[n / 3 % 3], options[n / 9 % 3], options[n / 27]])
  }

  all
}

pub fn Language.features_of(self, sound: Int) -> List<Text> {
  feature_names.filter(
    name => feature_names.find(name) is some(feature) and @sounds[sound][feature]
  )
}

pub fn Language.selected(self, wishes: Wishes) -> List<Int> {
  @all_sounds().filter(sound => every feature, wish in wishes {
    wish is none or wish == @sounds[sound][feature]
  })
}

// Returns a description that selects the marked sounds with the fewest extras, and then with the
// fewest features.
pub fn Language.best_description(self, marked: [Int]) -> Wishes {
  fitting = all_wishes().filter(wishes => marked.all(sound => @selected(wishes).has(sound)))
  fitting.min_by(wishes => (@selected(wishes).size, terms(wishes).size)) else panic("[] fits")
}

pub fn Language.differences(self, opened: Int, other: Int) -> Wishes {
  var wishes: Wishes = [none; 4]
  for feature, has in @sounds[other] {
    if has != @sounds[opened][feature] { wishes[feature] = has }
  }

  wishes
}

pub fn Language.pairs(self, opened: Int, other: Int) -> List<Text> {
  var found = List<Text>()
  words = @words()
  for first in words {
    for second in words {
      if first.size != second.size { continue }
      unlike = List.filled_by(first.size, at => (first[at], second[at])).filter(((a, b)) => a != b)
      if unlike == [(opened, other)] { found.push("{entry(first)} ~ {entry(second)}") }
    }
  }

  found
}

// Says that putting another sound in this one's place turns some word into another.
pub fn Language.can_replace(self, sound: Int) -> Bool {
  words = @words()
  any word in words {
    any at, found in word {
      found == sound and any other in @all_sounds() {
        other != sound and words.has(word[..at] + [other] + word[at + 1..])
      }
    }
  }
}

pub fn Language.neighbors(self, opened: Int) -> List<Int> {
  @all_sounds().filter(sound => sound != opened).sorted_by(sound => {
    (terms(@differences(opened, sound)).size, -@pairs(opened, sound).size, sound)
  })
}
