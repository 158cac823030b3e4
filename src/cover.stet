// Finds a few choices that, between them, rule out a list of sounds. This is the set cover problem,
// so no method is quick on every input. The search is exact, and is quick when sounds have close
// neighbors, as they do in a language.
import ./inventory { Choice, Sound, SoundId }

// Says that `choices` all come from `allowed`, and that no outsider fits them all.
pub spec fn is_cover(
  sounds: [Sound],
  allowed: [Choice],
  outsiders: [SoundId],
  choices: [Choice],
) -> Bool {
  (every choice in choices { allowed.has(choice) }) and every outsider in outsiders {
    any choice in choices { not fits(sounds, outsider, choice) }
  }
}

pub spec fn has_no_cover(
  sounds: [Sound],
  allowed: [Choice],
  outsiders: [SoundId],
  limit: Int,
) -> Bool {
  every choices: List<Choice> {
    if choices.size <= limit { not is_cover(sounds, allowed, outsiders, choices) }
  }
}

pub fn fits(sounds: [Sound], sound: SoundId, choice: Choice) -> Bool {
  sound < sounds.size and sounds[sound].fits(choice)
}

// Returns at most `limit` of the allowed choices that rule out every outsider, if there are such.
pub fn find(
  sounds: [Sound],
  allowed: [Choice],
  outsiders: [SoundId],
  limit: Size,
) -> List<Choice>? {
  claim if result is some(found) {
    found.size <= limit and is_cover(sounds, allowed, outsiders, found)
  } else {
    has_no_cover(sounds, allowed, outsiders, limit)
  }

  // No choice is there twice, since each rules out a sound that the later ones let through.
  claim if result is some(found) {
    found.all_distinct(choice => choice) and every choice in found {
      any outsider in outsiders { not fits(sounds, outsider, choice) }
    }
  }

  if outsiders.is_empty() { return List<Choice>() }
  if limit == 0 { return none }

  // Most calls end here, so the last choice is found without the work of ranking.
  if limit == 1 {
    last = try allowed.first_where(
      choice => outsiders.all(outsider => not fits(sounds, outsider, choice))
    )
    return [last]
  }

  var untried = copy allowed
  loop {
    invariant every choice in untried { allowed.has(choice) }
    invariant if has_no_cover(sounds, untried, outsiders, limit) {
      has_no_cover(sounds, allowed, outsiders, limit)
    }

    choice = try most_promising(sounds, untried, outsiders)
    rest = outsiders.filter(outsider => fits(sounds, outsider, choice))
    if find(sounds, untried, rest, limit - 1) is some(found) { return found + [choice] }

    // That choice led nowhere, and so will any other that rules out nothing more than it did.
    stronger = untried.filter(other => rest.any(outsider => not fits(sounds, outsider, other)))
    proof weaker_choices_fail(sounds, untried, stronger, outsiders, rest, limit)
    untried = stronger
  }
}

// Takes the outsider that the fewest choices rule out, since that leaves the least to try. Of those
// choices, returns the first that rules out the most. Returns none if there's no such choice.
fn most_promising(sounds: [Sound], allowed: [Choice], outsiders: [SoundId]) -> Choice? {
  require not outsiders.is_empty()
  claim if result is some(choice) {
    allowed.has(choice) and any outsider in outsiders { not fits(sounds, outsider, choice) }
  } else {
    any outsider in outsiders {
      every choice in allowed { fits(sounds, outsider, choice) }
    }
  }

  hardest = outsiders.max_by(outsider => allowed.count(choice => fits(sounds, outsider, choice)))
    else panic("there's an outsider")
  options = allowed.filter(choice => not fits(sounds, hardest, choice))
  options.min_by(choice => outsiders.count(outsider => fits(sounds, outsider, choice)))
}

// A cover that used a dropped choice would, without it, be a smaller cover of `rest`.
proof fn weaker_choices_fail(
  sounds: [Sound],
  untried: [Choice],
  stronger: [Choice],
  outsiders: [SoundId],
  rest: [SoundId],
  limit: Int,
) {
  require has_no_cover(sounds, untried, rest, limit - 1)
  require every outsider in rest { outsiders.has(outsider) }
  require every choice in untried {
    stronger.has(choice) or every outsider in rest { fits(sounds, outsider, choice) }
  }

  claim if has_no_cover(sounds, stronger, outsiders, limit) {
    has_no_cover(sounds, untried, outsiders, limit)
  }

  prove every choices: List<Choice> {
    if choices.size <= limit and is_cover(sounds, untried, outsiders, choices) {
      is_cover(sounds, stronger, outsiders, choices)
    }
  } by {
    prove every at in 0..choices.size { stronger.has(choices[at]) } by {
      prove stronger.has(choices[at]) or is_cover(sounds, untried, rest, choices.without(at))
    }
  }
}
