// The rule for writing a feature, as the claims state it. None of this runs.
part of feature_notation

spec fn is_written_as(said: Statement, word: [u8]) -> Bool {
  name = said.name
  minus_signs = ["-", "−", "–", "—", "\u{2010}", "\u{2011}"]
  is_signed = name.starts_with("+") or any minus in minus_signs { name.starts_with(minus) }
  name.size > 0
    and not is_signed
    and not (name.decode_char(0) is some((first, _)) and unicode.is_punctuation_or_symbol(first))
    and not name.has(' ')
    and not name.has('#')
    and if said.is_present {
      word == name or word == "+" + name
    } else {
      any minus in minus_signs { word == minus + name }
    }
}
