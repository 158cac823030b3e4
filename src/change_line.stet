// Reads a change as it's typed: TARGET > RESULT, and then perhaps / BEFORE _ AFTER.
import unicode
import ./change { Action, Change, Context, Item }
import ./cleaning
import ./feature_notation { Statement, feature_words, statement }
import ./inventory { Choice, Inventory, SoundId }
import ./lines { BadLine }

// A change, with the line that it was read from.
pub data TypedChange { line: Text, change: Change }

// Fails with a message about the part that's wrong.
pub fn parse(line: Str, inventory: Inventory) -> Change {
  claim if succeeds { change.is_of(inventory, result) }

  parts = split_parts(cleaning.for_matching(line), inventory)
  first = parts.first() else fail BadLine { message: "type a change, as in TARGET > RESULT" }
  target = item_or_nothing(first, "TARGET", inventory)
  check_symbol(parts, 1, ">")
  third = parts.get(2) else fail BadLine { message: "RESULT is missing after >" }
  action = action_of(target, item_or_nothing(third, "RESULT", inventory), third)
  if parts.size == 3 { return Change { action } }

  check_symbol(parts, 3, "/")
  Change { action, context: context_of(parts[4..], inventory) }
}

// Splits the line at its spaces, apart from those between brackets.
fn split_parts(line: Str, inventory: Inventory) -> List<Text> {
  var parts = List<Text>(), is_in_brackets = false
  for word in unicode.words(line) {
    if is_in_brackets {
      parts[parts.size - 1].add(" {word}")
      is_in_brackets = not closes_brackets(word, inventory)
    } else {
      parts.push(word)
      is_in_brackets = opens_brackets(word, inventory) and not closes_brackets(word[1..], inventory)
    }
  }

  if is_in_brackets {
    fail BadLine { message: "a ] and then a space are missing from {parts[parts.size - 1]}" }
  }

  parts
}

// A word that ends in a dot is a spelling, unless the dot can only be part of a feature's name.
fn opens_brackets(word: Str, inventory: Inventory) -> Bool {
  inside = word.strip_prefix("[") else return false
  spelling = word.strip_suffix(".") else return true
  find_sound(spelling, inventory) is none and names_features(inside, inventory)
}

// A word that ends in ] is the last, unless the ] can only be part of a feature's name.
fn closes_brackets(word: Str, inventory: Inventory) -> Bool {
  inside = word.strip_suffix("]") else return false
  names_features(inside, inventory) or not names_features(word, inventory)
}

fn names_features(text: Str, inventory: Inventory) -> Bool {
  feature_words(text).all(word => {
    statement(word) is some(said) and inventory.features.has(said.name)
  })
}

fn check_symbol(parts: [Text], at: Size, symbol: Str) {
  found = parts.get(at) else fail BadLine { message: "{symbol} is missing after {parts[at - 1]}" }
  if found != symbol {
    fail BadLine { message: "expected {symbol} after {parts[at - 1]}, but found {found}" }
  }
}

fn action_of(take target: Item?, take result: Item?, result_text: Str) -> Action {
  if target is some(selected) {
    return if result is some(item) { :replace(selected, item) } else { :delete(selected) }
  }

  some(:sound(sound)) = result else fail BadLine {
    message: "TARGET 0 inserts a sound, so RESULT has to be a spelling, and not {result_text}",
  }

  :insert(sound)
}

fn context_of(parts: [Text], inventory: Inventory) -> Context {
  place = parts.find("_") else fail BadLine { message: why_no_place(parts, inventory) }
  starts_word = parts[0] == "#"
  ends_word = parts[parts.size - 1] == "#"
  before = parts[if starts_word { 1 } else { 0 }..place]
  after = parts[place + 1..if ends_word { parts.size - 1 } else { parts.size }]
  Context {
    starts_word,
    before: before.map(part => item_of(part, "BEFORE", inventory)),
    after: after.map(part => item_of(part, "AFTER", inventory)),
    ends_word,
  }
}

fn why_no_place(parts: [Text], inventory: Inventory) -> Text {
  if parts.first_where(part => has_joined_place(part, inventory)) is some(part) {
    "_ needs spaces around it, in {part}"
  } else {
    "_ is missing after /, to mark the place"
  }
}

// A _ in a sound's spelling, or between brackets, wasn't meant to mark the place.
fn has_joined_place(part: Str, inventory: Inventory) -> Bool {
  find_sound(part.trim_suffix("."), inventory) is none and outside_brackets(part).has('_')
}

// A feature's name may have a ] of its own, so a [ reaches to the last ] before the next [. If
// there's none, all of that stretch is between brackets.
fn outside_brackets(part: Str) -> Text {
  pieces = part.split('[').list()
  var outside = copy pieces[0]
  for piece in pieces[1..] {
    if piece.cut_last(']') is (_, some(after)) { outside.add(after) }
  }

  outside
}

fn item_or_nothing(part: Str, role: Str, inventory: Inventory) -> Item? {
  if part == "0" { none } else { item_of(part, role, inventory) }
}

fn item_of(part: Str, role: Str, inventory: Inventory) -> Item {
  if part == "#" {
    fail BadLine {
      message: "# in {role} is out of place: it goes first in BEFORE or last in AFTER",
    }
  }

  if part is "0" | ">" | "/" | "_" {
    fail BadLine { message: "expected a sound or features in {role}, but found {part}" }
  }

  if part.starts_with("[") and part.ends_with("]") {
    return :features(choices_of(part[1..part.size - 1], inventory))
  }

  spelling = if part == "." { part } else { part.trim_suffix(".") }
  :sound(find_sound(spelling, inventory) else fail BadLine {
    message: "there's no sound {spelling} (an item is one sound, set off by spaces)",
  })
}

fn find_sound(spelling: Str, inventory: Inventory) -> SoundId? {
  inventory.sounds.find_where(sound => sound.spelling == spelling)
}

fn choices_of(text: Str, inventory: Inventory) -> List<Choice> {
  var choices = List<Choice>()
  for word in feature_words(text) {
    Statement { name, is_present } = statement(word) else fail BadLine {
      message: "expected a feature such as +voiced or -voiced, but found {word}",
    }

    feature = inventory.features.find(name)
      else fail BadLine { message: "there's no feature {name}" }
    if choices.has(Choice { feature, is_present: not is_present }) {
      fail BadLine { message: "a sound can't be both +{name} and -{name}" }
    }

    choices.push_unique(Choice { feature, is_present })
  }

  choices
}
