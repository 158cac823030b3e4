// Writes the words that a list of changes leaves, as a word list that the program can start on.
import ./cleaning
import ./effects { Outcome }
import ./inventory { Inventory, SoundId }
import ./lexicon { Lexicon, Word }
import ./lines
import ./new_word
import ./word_file

// `typed` has the changes as they were typed, and `words` has what they do to each word.
pub fn write(inventory: Inventory, lexicon: Lexicon, typed: [Text], words: [Outcome]) -> Text {
  // The list loads, and has just the words that are left. That's checked on every call.
  claim every sounds: List<SoundId> {
    word_file.parse(result, inventory).words.has(sounds)
      == (not sounds.is_empty() and any word in words { word.after == sounds })
  }

  text = text_of(inventory, lexicon, typed, words)
  loaded = word_file.parse(text, inventory) catch _ { panic("the new list doesn't load") }
  left = Set.of(words.map(word => word.after).filter(sounds => not sounds.is_empty()))
  if Set.of(loaded.words.keys()) != left { panic("the new list has other words") }
  text
}

fn text_of(inventory: Inventory, lexicon: Lexicon, typed: [Text], words: [Outcome]) -> Text {
  var text = ""
  for at, line in typed {
    // A pasted line end is just a space in a change, but here it would end the comment.
    one_line = lines.with_lf_ends(cleaning.for_matching(line)).replace("\n", " ")
    text.add("# {at + 1}. {one_line}\n")
  }

  for outcome in words {
    word = lexicon.words[outcome.before]
    start = line_start(inventory, word, outcome)
    if word.meanings.is_empty() { text.add("{start}\n") }
    for meaning in word.meanings { text.add("{start} {meaning}\n") }
  }

  text
}

fn line_start(inventory: Inventory, word: Word, outcome: Outcome) -> Text {
  // A word list can't hold a word with no sounds, so a comment keeps its meanings.
  if outcome.after.is_empty() { return "# {word.spelling} → ∅" }
  if outcome.after == outcome.before { return word.spelling }
  new_word.spell(outcome.after, inventory)
}
