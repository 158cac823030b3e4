// Works backward from marked sounds to the fewest features that describe them.
import ./cover
import ./inventory { Choice, Inventory, SoundId }

// The best description that's been found so far for some marked sounds. Its extras are final from
// the start, and `improve` only makes it shorter.
pub type Description {
  pub readonly inventory: Frozen<Inventory>,
  pub readonly marked: List<SoundId>,
  pub readonly choices: List<Choice>,
  pub readonly extras: List<SoundId>,
  pub readonly is_shortest: Bool,
}
  claim every sound in @marked { sound < @inventory.sounds.size }

  // It selects all the marked sounds, and no others but the extras that it names.
  claim selects_exactly(@inventory, @choices, @marked, @extras)
  claim every extra in @extras { extra < @inventory.sounds.size and not @marked.has(extra) }

  claim @choices.all_distinct(choice => choice) and @extras.all_distinct(extra => extra)

  // The extras are unavoidable: any features that select the marked sounds select them too.
  claim every other: List<Choice> {
    if selects_all(@inventory, other, @marked) { selects_all(@inventory, other, @extras) }
  }

  // Once it's called the shortest, no fewer features do the same job.
  claim if @is_shortest {
    every other: List<Choice> {
      if selects_exactly(@inventory, other, @marked, @extras) { other.size >= @choices.size }
    }
  }

spec fn selects(inventory: Inventory, choices: [Choice], sound: SoundId) -> Bool {
  sound < inventory.sounds.size and every choice in choices {
    inventory.sounds[sound].has(choice.feature) == choice.is_present
  }
}

spec fn selects_all(inventory: Inventory, choices: [Choice], sounds: [SoundId]) -> Bool {
  (every choice in choices { choice.feature < inventory.features.size })
    and every sound in sounds { selects(inventory, choices, sound) }
}

spec fn selects_exactly(
  inventory: Inventory,
  choices: [Choice],
  marked: [SoundId],
  extras: [SoundId],
) -> Bool {
  selects_all(inventory, choices, marked) and every sound: SoundId {
    selects(inventory, choices, sound) == (marked.has(sound) or extras.has(sound))
  }
}

// Returns a first description, which is quick to find but may not be the shortest.
pub fn Description.new(
  take inventory: Frozen<Inventory>,
  take marked: List<SoundId>,
) -> Description {
  require marked.all(sound => sound < inventory.sounds.size)
  claim result.marked == old marked and identical(result.inventory, old inventory)

  shared = shared_choices(inventory, marked)
  extras = inventory.select(shared).filter(sound => not marked.has(sound))

  // With room for every shared choice, the search never has to go back.
  choices = cover.find(inventory.sounds, shared, outsiders(inventory, shared), shared.size)
    else panic("the shared choices rule out every outsider")
  Description { inventory, marked, choices, extras, is_shortest: false }
}

// Finds a shorter description, or else that this is the shortest. This can take long.
pub fn Description.improve(edit self) {
  claim @marked == old @marked and identical(@inventory, old @inventory)
  claim @is_shortest or @choices.size < (old @choices).size

  if @choices.is_empty() {
    @is_shortest = true
    return
  }

  shared = shared_choices(@inventory, @marked)
  match cover.find(@inventory.sounds, shared, outsiders(@inventory, shared), @choices.size - 1) {
    some(shorter) => {
      // The old choices were shared too, so the new ones select the same sounds.
      prove every choice in @choices { shared.has(choice) }
      @choices = shorter
    }
    none => @is_shortest = true
  }
}

// Returns every choice that all the marked sounds fit. Those for a feature's presence come first,
// so that the search prefers +vowel to -consonant.
fn shared_choices(inventory: Inventory, marked: [SoundId]) -> List<Choice> {
  claim every choice: Choice {
    result.has(choice)
      == (choice.feature < inventory.features.size
        and every sound in marked { cover.fits(inventory.sounds, sound, choice) })
  }

  var present = List<Choice>(), absent = List<Choice>()
  for feature in 0..inventory.features.size {
    has = Choice { feature, is_present: true }
    lacks = Choice { feature, is_present: false }
    if marked.all(sound => cover.fits(inventory.sounds, sound, has)) { present.push(has) }
    if marked.all(sound => cover.fits(inventory.sounds, sound, lacks)) { absent.push(lacks) }
  }

  present + absent
}

// Returns the sounds that these choices rule out.
fn outsiders(inventory: Inventory, choices: [Choice]) -> List<SoundId> {
  claim every sound: SoundId {
    result.has(sound) == (sound < inventory.sounds.size and not selects(inventory, choices, sound))
  }

  var ruled_out = List<SoundId>()
  for id, sound in inventory.sounds {
    if not sound.fits_all(choices) { ruled_out.push(id) }
  }

  ruled_out
}
