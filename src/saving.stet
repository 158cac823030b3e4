// Saves the changed words in a new file. This is the only module that writes to the disk.
import io
import ./change_line { TypedChange }
import ./changed_list
import ./effects
import ./inventory { Inventory, SoundId }
import ./lexicon { Lexicon }
import ./word_file

pub type Report =
  | saved(name: Text, soundless_count: Size)
  | no_changes
  | no_words
  | no_sounds_left
  | failed(reason: Text)
  // The disk reported an error, but the whole file may be in place all the same.
  | unsure(name: Text, reason: Text)

pub fn save(inventory: Inventory, lexicon: Lexicon, changes: [TypedChange]) -> Report {
  spec tried = changes.map(typed => typed.change)

  // What's written loads with her sounds, and has just the words that the changes left.
  claim before io.save_new(_, contents, _) {
    contents.utf8() is some(list) and every sounds: List<SoundId> {
      word_file.parse(list, inventory).words.has(sounds)
        == (not sounds.is_empty()
          and any loaded, _ in lexicon.words { effects.ending(inventory, tried, loaded) == sounds })
    }
  }

  // It tries just when there's something to save.
  claim (io.save_new called)
    == (not changes.is_empty() and any loaded, _ in lexicon.words {
      not effects.ending(inventory, tried, loaded).is_empty()
    })

  // It stops at the first file that it writes, and says "saved" just if there's one.
  claim before io.save_new(_, _, _) { not io.save_new returned _ }
  claim (result is :saved(_, _)) == (io.save_new returned _)

  if changes.is_empty() { return :no_changes }
  if lexicon.words.is_empty() { return :no_words }

  words = effects.outcomes(inventory, lexicon.words.keys(), changes.map(typed => typed.change))
  soundless_count = words.count(word => word.after.is_empty())
  if soundless_count == words.size { return :no_sounds_left }

  text = changed_list.write(inventory, lexicon, changes.map(typed => typed.line), words)
  var number = 0
  loop {
    number += 1
    path: Path = "changed-{number}.txt"
    name = path.display().trim_prefix("./")
    io.save_new(path, text) catch e {
      if e.reason is :exists { continue }
      return if may_be_left(path, e) { :unsure(name, e.unquoted()) } else { :failed(e.unquoted()) }
    }

    return :saved(name, soundless_count)
  }
}

// A save can fail after the file has its name, as it syncs the folder. The file isn't removed then,
// since it might be another's.
fn may_be_left(path: Path, failure: io.Error) -> Bool {
  failure.reason is not :denied and (io.exists(path) catch _ { true })
}
