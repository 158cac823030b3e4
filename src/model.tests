// The rules of NOTES.md, worked out the slow and obvious way for a small drawn language. This uses
// none of the program's code, and has to stay that way.
pub const feature_names: List<Text> = ["labial", "stop", "voiced", "nasal"]
const spellings: List<Text> = ["s", "h", "sh", "a", "aa", "t", "\u{32a}"]
const bare_mark = 6

// For each feature, whether a sound has to have it, has to lack it, or neither.
pub type Wishes = [Bool?; 4]

type DrawnSounds = List<[Bool; 4]> where 1 <= it.size <= 7
type DrawnSound = Int where 0 <= it < 7
type DrawnWord = List<DrawnSound> where 1 <= it.size <= 3
type DrawnWords = List<DrawnWord> where it.size <= 10

pub data Language { sounds: DrawnSounds, drawn_words: DrawnWords }

pub fn spelling(sound: Int) -> Text { spellings[sound] }

// The screen puts a circle under a mark that begins a sound, a word or an item of a change.
pub fn shown(text: Str) -> Text { " {text}".replace(" \u{32a}", " ◌\u{32a}")[1..] }

pub fn shown_name(sound: Int) -> Text { shown(spelling(sound)) }

pub fn Language.all_sounds(self) -> List<Int> { List.filled_by(@sounds.size, sound => sound) }

pub fn Language.words(self) -> List<List<Int>> {
  Set.of(@drawn_words.map(word => word.map(sound => Int(sound) % @sounds.size))).keys()
}

// Returns the word and its meaning. It has a dot only where two sounds would run together.
pub fn entry(word: [Int]) -> Text {
  var written = "", previous = ""
  for sound in word {
    if previous + spelling(sound) is "sh" | "aa" | "aaa" and previous != "aa" { written.add(".") }
    previous = spelling(sound)
    written.add(previous)
  }

  "{written} meaning{word.map(sound => "{sound}").join("")}"
}

pub fn Language.word_file(self) -> Text { @words().map(word => entry(word)).join("\n") }

pub fn Language.sound_file(self) -> Text {
  @all_sounds()
    .map(sound => {
      var wishes: Wishes = [none; 4]
      for feature, has in @sounds[sound] { wishes[feature] = has }
      "{spelling(sound)} {terms(wishes).join(" ")}"
    })
    .join("\n")
}

// Returns words such as +labial and -stop, in the order of the features.
pub fn terms(wishes: Wishes) -> List<Text> {
  var found = List<Text>()
  for feature, wish in wishes {
    if wish is some(has) {
      found.push("{if has { "+" } else { "-" }}{feature_names[feature]}")
    }
  }

  found
}

pub fn notation(wishes: Wishes) -> Text {
  all = terms(wishes)
  in_order = all.filter(term => term.starts_with("+")) + all.filter(term => term.starts_with("-"))
  "[{in_order.join(" ")}]"
}

pub fn all_wishes() -> List<Wishes> {
  var all = List<Wishes>()
  options: [Bool?; 3] = [none, true, false]
  for n in 0..81 {
    all.push([options[n % 3], options[n / 3 % 3], options[n / 9 % 3], options[n / 27]])
  }

  all
}

pub fn Language.features_of(self, sound: Int) -> List<Text> {
  feature_names.filter(
    name => feature_names.find(name) is some(feature) and @sounds[sound][feature]
  )
}

pub fn Language.selected(self, wishes: Wishes) -> List<Int> {
  @all_sounds().filter(sound => every feature, wish in wishes {
    wish is none or wish == @sounds[sound][feature]
  })
}

// Returns a description that selects the marked sounds with the fewest extras, and then with the
// fewest features.
pub fn Language.best_description(self, marked: [Int]) -> Wishes {
  fitting = all_wishes().filter(wishes => marked.all(sound => @selected(wishes).has(sound)))
  fitting.min_by(wishes => (@selected(wishes).size, terms(wishes).size)) else panic("[] fits")
}

pub fn Language.differences(self, opened: Int, other: Int) -> Wishes {
  var wishes: Wishes = [none; 4]
  for feature, has in @sounds[other] {
    if has != @sounds[opened][feature] { wishes[feature] = has }
  }

  wishes
}

// Returns the sound at this position, with the letter that it's on and the marks that are on it.
fn picked_out(word: [Int], position: Int) -> Text {
  var start = position, end = position + 1
  while start > 0 and word[start] == bare_mark { start -= 1 }
  while word.get(end) == bare_mark { end += 1 }
  text = word[start..end].map(sound => spelling(sound)).join("")
  is_on_second_letter = start < position and spelling(word[start]) is "sh" | "aa"
  shown(if is_on_second_letter { text[1..] } else { text[..] })
}

// Returns each pair's row, and what's picked out in it.
pub fn Language.pairs(self, opened: Int, other: Int) -> List<(Text, Text)> {
  var found = List<(Text, Text)>()
  words = @words()
  for first in words {
    for second in words {
      if first.size != second.size { continue }
      unlike = List.filled_by(first.size, at => (first[at], second[at])).filter(((a, b)) => a != b)
      if unlike != [(opened, other)] { continue }
      position = List.filled_by(first.size, at => first[at] != second[at]).find(true)
        else panic("they differ")
      row = shown("{entry(first)} ~ {entry(second)}")
      found.push((row, picked_out(first, position) + picked_out(second, position)))
    }
  }

  found
}

// Says that putting another sound in this one's place turns some word into another.
pub fn Language.can_replace(self, sound: Int) -> Bool {
  words = @words()
  any word in words {
    any at, found in word {
      found == sound and any other in @all_sounds() {
        other != sound and words.has(word[..at] + [other] + word[at + 1..])
      }
    }
  }
}

pub fn Language.neighbors(self, opened: Int) -> List<Int> {
  @all_sounds().filter(sound => sound != opened).sorted_by(sound => {
    (terms(@differences(opened, sound)).size, -@pairs(opened, sound).size, sound)
  })
}

pub type Item = sound(DrawnSound) | features(Wishes)
pub type Action = replace(Item, Item) | delete(Item) | insert(DrawnSound)
type Items = List<Item> where it.size <= 2
pub data Context { starts_word: Bool, before: Items, after: Items, ends_word: Bool }
pub data Change { action: Action, context: Context? }

fn Language.item_text(self, item: Item) -> Text {
  match item {
    :sound(drawn) => spelling(drawn % @sounds.size)
    :features(wishes) => notation(wishes)
  }
}

pub fn Language.typed(self, change: Change) -> Text {
  action = match change.action {
    :replace(target, result) => "{@item_text(target)} > {@item_text(result)}"
    :delete(target) => "{@item_text(target)} > 0"
    :insert(drawn) => "0 > {@item_text(:sound(drawn))}"
  }

  context = change.context else return action
  before = context.before.map(item => "{@item_text(item)} ").join("")
  after = context.after.map(item => " {@item_text(item)}").join("")
  start = if context.starts_word { "# " } else { "" }
  "{action} / {start}{before}_{after}{if context.ends_word { " #" } else { "" }}"
}

fn Language.sounds_of(self, item: Item) -> List<Int> {
  match item {
    :sound(drawn) => [drawn % @sounds.size]
    :features(wishes) => @selected(wishes)
  }
}

// Returns every sound that this one might become.
fn Language.candidates(self, sound: Int, result: Item) -> List<Int> {
  if @sounds_of(result).has(sound) { return [sound] }
  :features(wishes) = result else return @sounds_of(result)
  var wanted = copy @sounds[sound]
  for feature, wish in wishes { wanted[feature] = wish else wanted[feature] }
  @all_sounds().filter(other => @sounds[other] == wanted)
}

pub fn Language.sound_lines(self, change: Change) -> List<Text> {
  lines: List<Text> = match change.action {
    :insert(drawn) => ["{@item_text(:sound(drawn))} is inserted."]
    :delete(target) => @sounds_of(target).map(sound => "{spelling(sound)} is deleted")
    :replace(target, result) => @sounds_of(target).map(sound => {
      found = @candidates(sound, result).map(other => spelling(other))
      spelling(sound) + match found {
        [] => " stays: no sound matches"
        [only] if only == spelling(sound) => " stays: it fits already"
        [only] => " → {only}"
        else => " stays: its candidates are {found.join(", ")}"
      }
    })
  }

  if lines.is_empty() { ["TARGET selects no sound."] } else { lines }
}

// Both lists run outward from the place. The word's edge is -1.
fn Language.side_fits(self, items: [Item], has_edge: Bool, sounds: [Int]) -> Bool {
  var wanted = items.map(item => @sounds_of(item))
  if has_edge { wanted.push([-1]) }
  found = sounds + [-1]
  every at, allowed in wanted { found.get(at) is some(sound) and allowed.has(sound) }
}

fn Language.place_fits(self, change: Change, left: [Int], right: [Int]) -> Bool {
  context = change.context else return true
  @side_fits(context.before.reversed(), context.starts_word, left.reversed())
    and @side_fits(context.after, context.ends_word, right)
}

// Edits a copy from right to left, so that the positions still to come don't move.
fn Language.after_change(self, change: Change, word: [Int]) -> List<Int> {
  var edited = copy word
  for at in reverse 0..word.size + 1 {
    if change.action is :insert(drawn) {
      if @place_fits(change, word[..at], word[at..]) { edited.insert(at, drawn % @sounds.size) }
    } else if at < word.size and @place_fits(change, word[..at], word[at + 1..]) {
      if change.action is :delete(target) and @sounds_of(target).has(word[at]) {
        _ = edited.remove(at)
      }

      if change.action is :replace(target, result) and @sounds_of(target).has(word[at]) {
        if @candidates(word[at], result) is [only] { edited[at] = only }
      }
    }
  }

  edited
}

fn Language.after_changes(self, changes: [Change], word: [Int]) -> List<Int> {
  first = changes.first() else return copy word
  @after_changes(changes[1..], @after_change(first, word))
}

// Only s before h, and a before a or aa, can be misread, and only if sh or aa is a sound.
fn Language.new_spelling(self, word: [Int]) -> Text {
  if word.is_empty() { return "∅" }
  var written = ""
  for at, sound in word {
    meeting = (if at > 0 { spelling(word[at - 1]) } else { "" }) + "|" + spelling(sound)
    if meeting == "s|h" and @sounds.size > 2 { written.add(".") }
    if meeting is "a|a" | "a|aa" and @sounds.size > 4 { written.add(".") }
    written.add(spelling(sound))
  }

  written
}

pub fn Language.word_lines(self, changes: [Change]) -> List<Text> {
  @words()
    .filter(word => @after_changes(changes, word) != word)
    .map(word => entry(word).replace(" ", " → {@new_spelling(@after_changes(changes, word))} "))
}

// Returns each group as its new spelling, and then its words.
pub fn Language.groups(self, changes: [Change]) -> List<Text> {
  var groups = List<Text>()
  for word in @words() {
    ending = @after_changes(changes, word)
    alike = @words().filter(other => @after_changes(changes, other) == ending)
    if alike.size > 1 and alike[0] == word {
      groups.push(@new_spelling(ending) + alike.map(other => " ← {entry(other)}").join(""))
    }
  }

  groups
}

// Returns the lines of the file that saving gives, or none if it gives no file.
pub fn Language.saved_lines(self, changes: [Change]) -> List<Text>? {
  if changes.is_empty() or @words().all(word => @after_changes(changes, word).is_empty()) {
    return none
  }

  comments = List.filled_by(changes.size, at => "# {at + 1}. {@typed(changes[at])}")
  comments + @words().map(word => {
    (ending, loaded) = (@after_changes(changes, word), entry(word))
    if ending == word { return loaded }
    if ending.is_empty() { return "# {loaded.replace(" ", " → ∅ ")}" }
    "{@new_spelling(ending)} {loaded.cut(' ').1 else panic("every word has a meaning")}"
  })
}
