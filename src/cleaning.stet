// Cleans the user's text, in one of two ways. Both put each accented letter in one form, however it
// was typed. They differ in what becomes of invisible characters, such as joiners.
import unicode

// For spellings, features and changes, which have to match whenever they look the same. This drops
// every invisible character.
pub fn for_matching(text: Str) -> Text {
  unicode.nfc(unicode.split_where(text, char => unicode.is_default_ignorable(char)).join(""))
}

// For meanings, which may be spelled with invisible characters. This keeps each run of them that
// directly follows a visible character, where it can't affect how a file is cut into entries.
pub fn for_meanings(text: Str) -> Text {
  var kept = "", follows_space = true
  for char in text.chars {
    if follows_space and unicode.is_default_ignorable(char) { continue }
    kept.push_char(char)
    follows_space = char.is_space()
  }

  unicode.nfc(kept)
}
