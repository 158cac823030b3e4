// Reads features as they're written among the sounds, and between the brackets of a change.
part feature_notation_rules

import unicode

// A feature as a line states it, such as voiced, +voiced or -voiced.
pub data Statement { name: Text, is_present: Bool }

// Splits the text at its spaces, commas and semicolons.
pub fn feature_words(text: Str) -> List<Text> {
  unicode.words(text.replace(",", " ").replace(";", " ")).map(word => copy word)
}

// Returns none unless this is a name of one word and no #, with at most one sign before it.
pub fn statement(word: Str) -> Statement? {
  claim every said: Statement { (result == said) == is_written_as(said, word) }

  sign = sign_of(word)
  name = word[sign.size..]
  if name.is_empty() or name.has(' ') or name.has('#') or not sign_of(name).is_empty() {
    return none
  }

  // Otherwise "[-voiced]" would be a feature that the sound has.
  if begins_with_symbol(name) { return none }
  Statement { name, is_present: sign is "" | "+" }
}

fn begins_with_symbol(name: Str) -> Bool {
  name.bytes.decode_char(0) is some((first, _)) and unicode.is_punctuation_or_symbol(first)
}

// A word processor may have turned a hyphen into a minus sign, a dash or a hyphen of its own.
fn sign_of(word: Str) -> Str {
  for sign in ["+", "-", "−", "–", "—", "\u{2010}", "\u{2011}"] {
    if word.starts_with(sign) { return sign }
  }

  ""
}
