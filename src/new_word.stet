// Spells a word that a change has made, as the word list would have it.
import ./cleaning
import ./inventory { Inventory, SoundId }
import ./spelling

// Spells the sounds with the fewest dots that make the word list read them back.
//
// If a run of sounds reads back with no dot, so does any stretch of it. So it's best to put off
// each dot for as long as possible, and the longest run can be found by halving.
pub fn spell(sounds: [SoundId], inventory: Inventory) -> Text {
  require sounds.all(sound => sound < inventory.sounds.size)

  var parts = List<Text>(), start = 0
  while start < sounds.size {
    end = start + longest_run(sounds[start..], inventory)
    parts.push(letters_of(sounds[start..end], inventory))
    start = end
  }

  parts.join(".")
}

// Returns how many of the first sounds need no dot. One sound never does.
fn longest_run(sounds: [SoundId], inventory: Inventory) -> Size {
  var count = 1, step = 1
  while step > 0 {
    if count + step <= sounds.size and needs_no_dot(sounds[..count + step], inventory) {
      count += step
      step *= 2
    } else {
      step /= 2
    }
  }

  count
}

// The text is cleaned as a listed word is, since that may join a letter and an accent that follows
// it.
fn needs_no_dot(sounds: [SoundId], inventory: Inventory) -> Bool {
  letters = cleaning.for_matching(letters_of(sounds, inventory))
  read_back = spelling.split(inventory, letters) catch _ { return false }

  read_back == sounds
}

fn letters_of(sounds: [SoundId], inventory: Inventory) -> Text {
  sounds.map(sound => inventory.spelling(sound)).join("")
}
