// The state of the interface, and what the user can do to it. This knows nothing about drawing.
import ./change
import ./change_line { TypedChange }
import ./contrasts { Neighbor }
import ./description { Description }
import ./effects { Effects }
import ./inventory { Choice, FeatureId, Inventory, SoundId, are_feature_names }
import ./lexicon { Lexicon }
import ./saving
import ./shortener { SharedDraft }

pub data OpenSound { sound: SoundId, neighbors: Frozen<List<Neighbor>> }

// The screen that's open, with what was worked out for it.
pub type OpenScreen = overview | sound(OpenSound) | changes(Frozen<Effects>)

// The state is copied for each key, so the large parts are Frozen.
pub type App {
  pub readonly inventory: Frozen<Inventory>,
  pub readonly lexicon: Frozen<Lexicon>,
  pub readonly chosen: List<Choice> = [],
  // The marks are kept in their description, so the two can't disagree.
  pub readonly description: Description? = none,
  pub readonly screen: OpenScreen = :overview,
  pub readonly changes: List<TypedChange> = [],
  // The change that's being typed, and why it was last refused.
  pub line: Text = "",
  pub readonly refusal: Text? = none,
  // What came of the last save, until the list is altered or the Changes screen is opened again.
  pub readonly last_save: saving.Report? = none,
  // The panel that gets the focus back when the Changes screen closes.
  pub main_focus: Text = "features",
  pub feature_cursor: FeatureId = 0,
  // A position in `shown()`.
  pub sound_cursor: Size = 0,
  pub neighbor_cursor: Size = 0,
}
  // So a notation can be read in only one way.
  claim are_feature_names(@inventory.features)

  // Only real features are chosen, and none is both required and forbidden.
  claim are_choices(@inventory, @chosen)

  // The description is about this language, and has each marked sound once, in the file's order.
  claim if @description is some(current) {
    current.inventory == @inventory
      and not current.marked.is_empty()
      and every at in 1..current.marked.size { current.marked[at - 1] < current.marked[at] }
  }

  // The neighbors are those of the sound that's open.
  claim if @screen is :sound(open) {
    contrasts.are_neighbors(@inventory, @lexicon, open.sound, open.neighbors)
  }

  // Her changes give only sounds that she has, and the effects are those of the list as it is now.
  claim every typed in @changes { change.is_of(@inventory, typed.change) }
  claim if @screen is :changes(found) {
    effects.are_effects(@inventory, @lexicon, @changes.map(typed => typed.change), found)
  }

  claim every method except [add_change, take_back_change, set_changes] { @changes == old @changes }

  // Nothing else changes her marks or her choices, and nothing at all changes her language.
  claim every method except [toggle_mark, mark_shown, clear_marks, mark_only] {
    @description?.marked == (old @description)?.marked
  }

  claim every method except [
    toggle_choice,
    cycle_choice,
    clear_choices,
    choose_description,
    narrow_to,
  ] { @chosen == old @chosen }

  claim every method {
    identical(@inventory, old @inventory) and identical(@lexicon, old @lexicon)
  }

spec fn are_choices(inventory: Inventory, choices: [Choice]) -> Bool {
  choices.all_distinct(choice => choice.feature)
    and every choice in choices { choice.feature < inventory.features.size }
}

pub fn App.new(take inventory: Inventory, take lexicon: Lexicon) -> App {
  proved require are_feature_names(inventory.features)
  claim result.chosen.is_empty() and result.description is none
  claim result.inventory.value == old inventory and identical(result.lexicon.value, old lexicon)

  App { inventory: Frozen.of(inventory), lexicon: Frozen.of(lexicon) }
}

// Returns the sounds that the chosen features leave.
pub fn App.shown(self) -> List<SoundId> {
  claim every sound: SoundId {
    result.has(sound)
      == (sound < @inventory.sounds.size and every choice in @chosen {
        @inventory.sounds[sound].has(choice.feature) == choice.is_present
      })
  }

  claim result.all_distinct(sound => sound)

  @inventory.select(@chosen)
}

pub fn App.sound_at_cursor(self) -> SoundId? { @shown().get(@sound_cursor) }

pub fn App.choice_for(self, feature: FeatureId) -> Choice? {
  @chosen.first_where(choice => choice.feature == feature)
}

// Makes this choice in place of any other about its feature, or drops it if it's made already.
pub fn App.toggle_choice(edit self, choice: Choice) {
  require choice.feature < @inventory.features.size
  claim every other: Choice {
    @chosen.has(other)
      == if other.feature == choice.feature {
        other == choice and not (old @chosen).has(choice)
      } else {
        (old @chosen).has(other)
      }
  }

  var choices = @chosen.filter(other => other.feature != choice.feature)
  if not @chosen.has(choice) { choices.push(choice) }
  @narrow_to(choices)
}

// Goes from no choice to +feature, to -feature, and back to none.
pub fn App.cycle_choice(edit self, feature: FeatureId) {
  require feature < @inventory.features.size

  spec has = Choice { feature, is_present: true }
  spec lacks = Choice { feature, is_present: false }
  claim @chosen.has(has) == not ((old @chosen).has(has) or (old @chosen).has(lacks))
  claim @chosen.has(lacks) == (old @chosen).has(has)
  claim every other: Choice {
    other.feature == feature or @chosen.has(other) == (old @chosen).has(other)
  }

  @toggle_choice(Choice { feature, is_present: @choice_for(feature) is none })
}

pub fn App.clear_choices(edit self) {
  claim @chosen.is_empty()

  @narrow_to([])
}

// Chooses the description's features, to show what they select.
pub fn App.choose_description(edit self) {
  claim @chosen == if @description is some(current) { current.choices } else { old @chosen }

  if @description is some(current) { @narrow_to(current.choices) }
}

// The cursor stays on its sound, if that's still shown.
fn App.narrow_to(edit self, take choices: List<Choice>) {
  proved require are_choices(@inventory, choices)

  current = @sound_at_cursor()
  @chosen = choices
  @sound_cursor = @shown().find_where(sound => sound == current) else 0
}

pub fn App.is_marked(self, sound: SoundId) -> Bool {
  @description is some(current) and current.marked.has(sound)
}

pub fn App.is_extra(self, sound: SoundId) -> Bool {
  @description is some(current) and current.extras.has(sound)
}

pub fn App.toggle_mark(edit self, sound: SoundId) {
  claim every other: SoundId {
    @is_marked(other) == ((old self).is_marked(other) != (other == sound))
  }

  var marked = @marked()
  if not marked.add(sound) { _ = marked.swap_remove(sound) }
  @mark_only(marked)
}

pub fn App.mark_shown(edit self) {
  claim every sound: SoundId {
    @is_marked(sound) == ((old self).is_marked(sound) or (old self).shown().has(sound))
  }

  @mark_only(@marked().union(Set.of(@shown())))
}

pub fn App.clear_marks(edit self) {
  claim @description is none

  @description = none
}

fn App.marked(self) -> Set<SoundId> {
  if @description is some(current) { Set.of(current.marked) } else { Set() }
}

fn App.mark_only(edit self, marked: Set<SoundId>) {
  claim every sound: SoundId { @is_marked(sound) == marked.has(sound) }

  if marked.is_empty() { return @clear_marks() }
  @description = Description.new(@inventory, marked.keys().sorted())
}

// Hands the shortener any new marks, and takes whatever it has found for them.
pub fn App.consult_shortener(edit self) { @description = SharedDraft.exchange(@description) }

pub fn App.open(edit self, sound: SoundId) {
  claim @screen is :sound(opened) and opened.sound == sound

  neighbors = contrasts.neighbors(@inventory, @lexicon, sound)
  @screen = :sound(OpenSound { sound, neighbors: Frozen.of(neighbors) })
  @neighbor_cursor = 0
}

pub fn App.back_to_overview(edit self) { @screen = :overview }

pub fn App.open_changes(edit self) {
  start = if @description is some(current) {
    "{@inventory.notation(current.choices)} > "
  } else {
    ""
  }

  @screen = :changes(@effects_of(@changes))
  @start_line(start)
}

// Adds the change that's in the line, or else says what's wrong with it.
pub fn App.add_change(edit self) {
  claim if @refusal is none {
    @changes.map(typed => typed.line) == (old @changes).map(typed => typed.line) + [old @line]
      and (old @changes).is_prefix_of(@changes)
  } else {
    @changes == old @changes and @line == old @line
  }

  typed = change_line.parse(@line, @inventory) catch bad {
    @refusal = bad.message
    return
  }

  @set_changes(@changes + [TypedChange { line: @line, change: typed }], "")
}

// Moves the last change from the list into the line.
pub fn App.take_back_change(edit self) {
  claim if (old @changes).last() is some(last) {
    @changes + [last] == old @changes and @line == last.line
  } else {
    @changes.is_empty() and @line == old @line
  }

  if @changes.last() is some(last) { @set_changes(@changes[..@changes.size - 1], last.line) }
}

// Shows what these changes do, with this text in the line.
fn App.set_changes(edit self, take changes: List<TypedChange>, take line: Text) {
  proved require every typed in changes { change.is_of(@inventory, typed.change) }

  (@screen, @changes) = (:changes(@effects_of(changes)), changes)
  @start_line(line)
}

fn App.effects_of(self, changes: [TypedChange]) -> Frozen<Effects> {
  Frozen.of(effects.find(@inventory, @lexicon, changes.map(typed => typed.change)))
}

// Puts this text in the line, and drops what was said of the last change and the last save.
fn App.start_line(edit self, take line: Text) { (@line, @refusal, @last_save) = (line, none, none) }

// Saves what the list of changes gives, whatever is in the line.
pub fn App.save(edit self) {
  claim identical(self, App { ..old self, last_save: @last_save })
  claim before saving.save(inventory, lexicon, changes) {
    inventory == (old @inventory).value
      and identical(lexicon, (old @lexicon).value)
      and changes == old @changes
  }

  claim last saving.save returned report and @last_save == report

  @last_save = saving.save(@inventory, @lexicon, @changes)
}
