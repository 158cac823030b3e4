// Loads a drawn language from its files, types drawn keys, and after each step compares the whole
// screen with the model. It reads only the screen and the saved files, never the program's state.
import system { FakeDisk }
import ./description { Description }
import ./driver { Screen, clear_line, down, escape, home, right, save, take_back }
import ./model { Change, Language, Wishes, feature_names, notation, shown_name, terms }

with Fs, Disk, FileInfo, FileControl = FakeDisk.new()

type Feature = Int where 0 <= it < 4
type Position = Int where 0 <= it < 7

type Edit = add(Change) | take_back | save
type Edits = List<Edit> where it.size <= 5

type Step =
  | cycle(Feature)
  | choose(Feature, is_present: Bool)
  | clear_choices
  | use_description
  | mark(Position, Position)
  | mark_shown
  | clear_marks
  // A search that was begun for earlier marks may deliver its result after they've changed.
  | begin_search
  | deliver_search
  | finish_search
  | open(Position, neighbor: Position)
  | try_changes(Edits)

type Steps = List<Step> where it.size <= 12

// The program, beside what the person at the keys has asked of it.
type Trial {
  language: Language,
  chosen: Wishes = [none; 4],
  marked: List<Int> = [],
  changes: List<Change> = [],
  saved: Map<Text, List<u8>> = Map(),
  screen: Screen,
  search: Description? = none,
}

fn Trial.new(language: Language) -> Trial {
  Trial { language, screen: Screen("", language.sound_file(), language.word_file(), (80, 50)) }
}

fn Trial.shown(self) -> List<Int> { @language.selected(@chosen) }

fn Trial.extras(self) -> List<Int> {
  if @marked.is_empty() { return [] }
  @language.selected(@language.best_description(@marked)).filter(sound => not @marked.has(sound))
}

// Reads the description back from the screen.
fn Trial.described(self) -> Wishes {
  line = @screen.panel("Description")[2]
  model.all_wishes().first_where(wishes => notation(wishes) == line) else panic("can't read {line}")
}

fn spellings(sounds: [Int]) -> Text { sounds.map(sound => shown_name(sound)).join(" ") }

fn Trial.check_features(self) {
  rows = List.filled_by(4, feature => {
    sign = match @chosen[feature] {
      some(is_present) => if is_present { "+ " } else { "- " }
      none => ""
    }

    count = @shown().count(sound => @language.sounds[sound][feature])
    "{sign}{feature_names[feature]} {count}"
  })

  expect @screen.panel("Features")[1..] == rows
}

fn Trial.check_sounds(self) {
  (lines, shown, extras) = (@screen.panel("Sounds:"), @shown(), @extras())
  expect lines[0] == "Sounds: {shown.size} of {@language.sounds.size}"
  is_narrowed = not terms(@chosen).is_empty()
  expect lines[1]
    == if is_narrowed { notation(@chosen) } else { "Choose features to narrow these." }
  tiles = shown.map(sound => {
    mark = if @marked.has(sound) { "●" } else if extras.has(sound) { "○" } else { "" }
    mark + shown_name(sound)
  })

  expect lines[2]
    == if shown.is_empty() { "No sound fits all of those features." } else { tiles.join(" ") }
}

fn Trial.check_description(self) {
  lines = @screen.panel("Description")
  if @marked.is_empty() {
    expect lines[1].starts_with("Mark sounds to find")
    return
  }

  (described, extras) = (@described(), @extras())
  expect @language.selected(described) == (@marked + extras).sorted()
  size = terms(described).size
  verdict = "{if extras.is_empty() { "Exact" } else { "Not exact" }}. {size.with_noun("feature")}"
  if lines[1] == "{verdict}, the fewest possible." {
    expect size == terms(@language.best_description(@marked)).size
  } else {
    expect lines[1].cut(' ').1 == "{verdict} so far. Looking for fewer…"
  }

  var rest = List<Text>()
  if not extras.is_empty() {
    rest.push("○ Unavoidable extras: {spellings(extras)}")
    rest.push("They fit everything that the marked sounds share.")
  }

  expect lines[3..] == rest + ["● Marked: {spellings(@marked.sorted())}"]
}

// Moves the cursor to one of the sounds that are shown, if there are any, and returns that.
fn Trial.go_to_sound(edit self, position: Position) -> Int? {
  shown = @shown()
  if shown.is_empty() { return none }
  at = position % shown.size
  @screen.focus("sounds")
  @screen.press(home + right.repeat(at))
  line = "{shown_name(shown[at])}: {@language.features_of(shown[at]).join(" ")}"
  expect @screen.panel("Sounds:").last() == line.trim()
  shown[at]
}

fn Trial.press_on_feature(edit self, feature: Feature, key: Str) {
  @screen.focus("features")
  @screen.press(home + down.repeat(feature) + key)
}

fn Trial.toggle_mark(edit self, position: Position) {
  sound = @go_to_sound(position) else return
  @screen.press(" ")
  if @marked.has(sound) { @marked.retain(other => other != sound) } else { @marked.push(sound) }
}

fn Trial.deliver_search(edit self) {
  if @search.take() is some(begun) { @screen.deliver_search(begun) }
}

fn Trial.finish_search(edit self) {
  @screen.finish_search()
  expect @marked.is_empty() or @screen.panel("Description")[1].ends_with("the fewest possible.")
}

fn Trial.check_summary(self, opened: Int) {
  counts = @language.neighbors(opened).map(other => (other, @language.pairs(opened, other).size))
  total = counts.sum(((_, count)) => count)
  top = counts.filter(((_, count)) => count > 0).sorted_by(((_, count)) => -count)
  named = top.first_items(4).map(((other, count)) => "{shown_name(other)} ({count})").join(", ")
  summary = if @language.words().is_empty() {
    "No words are loaded, so there are no pairs to find."
  } else if not @language.can_replace(opened) {
    "No two words differ only by having another sound in its place."
  } else {
    "It tells apart {total.with_noun("pair")} of words. Top contrasts: {named}."
  }

  names = @language.features_of(opened)
  features = if names.is_empty() { "It has none of the features." } else { names.join(" ") }
  expect @screen.panel("Sound ").join(" ") == "Sound {shown_name(opened)} {summary} {features}"
}

fn written(differences: Wishes) -> Text {
  if terms(differences).is_empty() { return "nothing: they have the same features" }
  notation(differences)
}

fn Trial.check_neighbors(self, opened: Int) {
  rows = @language.neighbors(opened).map(other => {
    differences = @language.differences(opened, other)
    pairs = @language.pairs(opened, other)
    "{shown_name(other)} {terms(differences).size} {pairs.size} {written(differences)}"
  })

  without_bars =
    @screen.panel("Neighbors")[2..].map(row => row.replace("■", "").words().list().join(" "))
  expect without_bars == rows
}

fn Trial.check_pairs(self, opened: Int, other: Int) {
  (first, second, pairs) = (shown_name(opened), shown_name(other), @language.pairs(opened, other))
  lines = @screen.panel("{first} ~ ")
  expect lines[0] == "{first} ~ {second}: {pairs.size.with_noun("word pair")}"
  expect lines[1] == "{second} differs by {written(@language.differences(opened, other))}"
  if pairs.is_empty() {
    expect lines[2..] == ["No two words differ only by one {first} in place of {second}."]
  } else {
    expect lines[2..].sorted() == pairs.map(pair => pair.0).sorted()
  }

  expect @screen.picked_out().chunks(2).map(both => both.join("")).sorted()
    == pairs.map(pair => pair.1).sorted()
}

// Looks at the pairs for each neighbor, and then moves to one of them and returns it.
fn Trial.explore(edit self, opened: Int, position: Position) -> Int? {
  @check_summary(opened)
  @check_neighbors(opened)
  neighbors = @language.neighbors(opened)
  for other in neighbors {
    @check_pairs(opened, other)
    @screen.press(down)
  }

  if neighbors.is_empty() { return none }
  at = position % neighbors.size
  @screen.press(home + down.repeat(at))
  neighbors[at]
}

fn Trial.open(edit self, position: Position, neighbor: Position) {
  sound = @go_to_sound(position) else return
  @screen.press("\r")
  if @explore(sound, neighbor) is some(next) {
    @screen.press("\r")
    _ = @explore(next, 0)
  }

  @screen.press(escape)
}

// Lines are joined, since a long one wraps.
fn Trial.check_panel(self, title: Str, rest_of_title: Str, lines: [Text]) {
  expect @screen.panel(title).join(" ") == model.shown(([title + rest_of_title] + lines).join(" "))
}

fn Trial.check_changes(self, line: Str) {
  expect @screen.panel("New change")[1..].join(" ").cut_text("Type TARGET").0.trim()
    == model.shown(line).replace(" ◌", " ")
  listed = List.filled_by(@changes.size, at => "{at + 1}. {@language.typed(@changes[at])}")
  @check_panel("Changes: ", "{listed.size}", listed)

  sounds = @changes.last().map(last => @language.sound_lines(last))
  @check_panel("Sounds in the last change", "", sounds else ["There are no changes yet."])

  (words, total) = (@language.word_lines(@changes), @language.words().size)
  lines: List<Text> = if total == 0 { ["No words are loaded."] } else { words }
  @check_panel("Words changed: ", "{words.size} of {total}", lines)

  groups = @language.groups(@changes)
  @check_panel("Groups that sound alike: ", "{groups.size}", groups)
}

fn Trial.take_back(edit self) {
  last = @changes.pop() else return
  @screen.press(take_back)
  @check_changes(@language.typed(last))
}

fn Trial.save(edit self) {
  line = @screen.panel("New change")[1..].join(" ").cut_text("Type TARGET").0.trim()
  @screen.press(save)
  if @language.saved_lines(@changes) is some(lines) {
    name = "changed-{@saved.size + 1}.txt"
    @saved[name] = copy lines.map(written => "{written}\n").join("").bytes
    expect @screen.text().contains("Saved as {name}.")
  } else {
    expect @screen.text().contains("Not saved: ")
  }

  expect Fs.files == @saved
  @check_changes(line)
}

// Three insertions make long words, so the screen is widened, and a fourth change replaces the
// last.
fn Trial.try_changes(edit self, edits: [Edit]) {
  start = if @marked.is_empty() { "" } else { "{notation(@described())} >" }
  @screen.session.resize((240, 50))
  @screen.press("s")
  @check_changes(start)
  for next in edits {
    if next is :save {
      @save()
      continue
    }

    if next is :take_back or @changes.size == 3 { @take_back() }
    :add(change) = next else continue
    @screen.press(clear_line)
    @screen.send(:paste(@language.typed(change)))
    @screen.press("\r")
    @changes.push(change)
    @check_changes("")
  }

  @screen.session.resize((80, 50))
  @screen.press(escape)
}

fn Trial.take_step(edit self, step: Step) {
  match step {
    :cycle(feature) => {
      @press_on_feature(feature, " ")
      @chosen[feature] = match @chosen[feature] {
        none => true
        some(true) => false
        some(false) => none
      }
    }
    :choose(feature, is_present) => {
      @press_on_feature(feature, if is_present { "+" } else { "-" })
      @chosen[feature] = if @chosen[feature] == is_present { none } else { is_present }
    }
    :clear_choices => {
      @screen.press("c")
      @chosen = [none; 4]
    }
    :use_description => {
      if not @marked.is_empty() { @chosen = @described() }
      @screen.press("u")
    }
    :mark(first, second) => {
      @toggle_mark(first)
      if second != first { @toggle_mark(second) }
    }
    :mark_shown => {
      @screen.press("a")
      for sound in @shown() { @marked.push_unique(sound) }
    }
    :clear_marks => {
      @screen.press("x")
      @marked.clear()
    }
    :begin_search => @search = @screen.begin_search()
    :deliver_search => @deliver_search()
    :finish_search => @finish_search()
    :open(position, neighbor) => @open(position, neighbor)
    :try_changes(edits) => @try_changes(edits)
  }
}

fn check_steps(language: Language, steps: [Step]) {
  var trial = Trial.new(language)
  for step in steps + [:finish_search] {
    trial.take_step(step)
    trial.check_features()
    trial.check_sounds()
    trial.check_description()
  }
}

test "whatever she does, the screen agrees with the rules" (language: Language, steps: Steps) {
  check_steps(language, steps)
}

test "whatever changes she tries, the screen agrees with the rules" (
  language: Language,
  edits: Edits,
) {
  check_steps(language, [:try_changes(edits), :try_changes([:save]), :open(0, 0)])
}

// Drawn word lists are seldom this dense in pairs.
fn dense_language() -> Language {
  Language {
    sounds: [
      [false, false, false, false],
      [false, false, true, false],
      [true, false, false, false],
      [false, false, true, true],
      [false, false, true, true],
      [true, true, false, false],
    ],
    drawn_words: [[0, 1], [2, 1], [5, 1], [3, 3], [3, 4], [4, 3], [4, 4], [0, 3], [2, 3], [2]],
  }
}

test "the screen agrees with the rules for a language with many pairs" {
  check_steps(dense_language(), [:mark(0, 3), :open(each(0..6), 1), :use_description, :open(0, 0)])
}

test "the screen agrees with the rules for changes that make many groups" (edits: Edits) {
  check_steps(dense_language(), [:try_changes(edits), :try_changes([:save])])
}

test "the screen agrees with the rules for a bare mark, first in a word or on a letter" (
  edits: Edits,
) {
  language = Language {
    sounds: dense_language().sounds + [[false, true, false, true]],
    drawn_words: [[6, 3], [5, 3], [6, 6], [2, 6], [2, 3], [4, 6], [2, 6, 6], [2, 5, 6], [6]],
  }

  check_steps(language, [:mark(6, 0), :open(2, 1), :open(6, 1), :try_changes(edits)])
}

// Drawn languages seldom need more than two.
test "the screen agrees with the rules for a description with every feature" {
  sounds = List.filled_by(5, sound => [sound == 1, sound == 2, sound == 3, sound == 4])
  check_steps(Language { sounds, drawn_words: [] }, [:mark(0, 0), :use_description])
}
