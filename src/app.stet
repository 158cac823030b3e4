// The state of the interface, and what the user can do to it. This knows nothing about the screen.
import ./contrasts { Neighbor }
import ./description { Description }
import ./inventory { Choice, FeatureId, Inventory, SoundId }
import ./lexicon { Lexicon }
import ./shortener { SharedDraft }

pub data OpenSound { sound: SoundId, neighbors: Frozen<List<Neighbor>> }

// The state is copied for each key, so the large parts are Frozen.
pub type App {
  pub readonly inventory: Frozen<Inventory>,
  pub readonly lexicon: Frozen<Lexicon>,
  pub readonly chosen: List<Choice> = [],
  // The marks are kept in their description, so the two can't disagree.
  pub readonly description: Description? = none,
  pub readonly opened: OpenSound? = none,
  pub feature_cursor: FeatureId = 0,
  // A position in `shown()`.
  pub sound_cursor: Size = 0,
  pub neighbor_cursor: Size = 0,
}

pub fn App.new(take inventory: Inventory, take lexicon: Lexicon) -> App {
  App { inventory: Frozen.of(inventory), lexicon: Frozen.of(lexicon) }
}

// Returns the sounds that the chosen features leave.
pub fn App.shown(self) -> List<SoundId> { @inventory.select(@chosen) }

pub fn App.sound_at_cursor(self) -> SoundId? { @shown().get(@sound_cursor) }

pub fn App.choice_for(self, feature: FeatureId) -> Choice? {
  @chosen.first_where(choice => choice.feature == feature)
}

// Makes this choice in place of any other about its feature, or drops it if it's made already.
pub fn App.toggle_choice(edit self, choice: Choice) {
  var choices = @chosen.filter(other => other.feature != choice.feature)
  if not @chosen.has(choice) { choices.push(choice) }
  @narrow_to(choices)
}

// Goes from no choice to +feature, to -feature, and back to none.
pub fn App.cycle_choice(edit self, feature: FeatureId) {
  @toggle_choice(Choice { feature, is_present: @choice_for(feature) is none })
}

pub fn App.clear_choices(edit self) { @narrow_to([]) }

// Chooses the description's features, to show what they select.
pub fn App.choose_description(edit self) {
  if @description is some(current) { @narrow_to(current.choices) }
}

// The cursor stays on its sound, if that's still shown.
fn App.narrow_to(edit self, take choices: List<Choice>) {
  current = @sound_at_cursor()
  @chosen = choices
  @sound_cursor = @shown().find_where(sound => sound == current) else 0
}

pub fn App.is_marked(self, sound: SoundId) -> Bool {
  @description is some(current) and current.marked.has(sound)
}

pub fn App.is_extra(self, sound: SoundId) -> Bool {
  @description is some(current) and current.extras.has(sound)
}

pub fn App.toggle_mark(edit self, sound: SoundId) {
  var marked = @marked()
  if not marked.add(sound) { _ = marked.swap_remove(sound) }
  @mark_only(marked)
}

pub fn App.mark_shown(edit self) { @mark_only(@marked().union(Set.of(@shown()))) }

pub fn App.clear_marks(edit self) { @description = none }

fn App.marked(self) -> Set<SoundId> {
  if @description is some(current) { Set.of(current.marked) } else { Set() }
}

fn App.mark_only(edit self, marked: Set<SoundId>) {
  if marked.is_empty() { return @clear_marks() }
  @description = Description.new(@inventory, marked.keys().sorted())
}

// Hands the shortener any new marks, and takes whatever it has found for them.
pub fn App.consult_shortener(edit self) { @description = SharedDraft.exchange(@description) }

pub fn App.open(edit self, sound: SoundId) {
  neighbors = contrasts.neighbors(@inventory, @lexicon, sound)
  @opened = OpenSound { sound, neighbors: Frozen.of(neighbors) }
  @neighbor_cursor = 0
}

pub fn App.close(edit self) { @opened = none }
