// Writes the words that a list of changes leaves, as a word list that the program can start on.
import ./effects { Outcome }
import ./inventory { Inventory }
import ./lexicon { Lexicon, Word }
import ./lines
import ./word_file

// `typed` has the changes as they were typed, and `words` has what they do to each word.
pub fn write(inventory: Inventory, lexicon: Lexicon, typed: [Text], words: [Outcome]) -> Text {
  var text = ""
  for at, line in typed {
    // A pasted line end is just a space in a change, but here it would end the comment.
    text.add("# {at + 1}. {lines.normalized(line).replace("\n", " ")}\n")
  }

  for outcome in words {
    word = lexicon.words[outcome.before]
    start = line_start(inventory, word, outcome)
    if word.meanings.is_empty() { text.add("{start}\n") }
    for meaning in word.meanings { text.add("{start} {meaning}\n") }
  }

  text
}

fn line_start(inventory: Inventory, word: Word, outcome: Outcome) -> Text {
  // A word list can't hold a word with no sounds, so a comment keeps its meanings.
  if outcome.after.is_empty() { return "# {word.spelling} → ∅" }
  if outcome.after == outcome.before { return word.spelling }
  word_file.write(outcome.after, inventory)
}
