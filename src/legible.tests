test text {
  "pɛ\u{301}\u{300} a.\u{301}"      => "pɛ\u{301}\u{300} a.\u{301}"
  "\u{301}\u{300}a \u{301}"         => "◌\u{301}\u{300}a ◌\u{301}"
  "\u{200c}\u{301}ɛ\u{200b}\u{301}" => "◌\u{301}ɛ\u{301}"
  "a\u{1}\u{301}"                   => "a\u{1}◌\u{301}"
  "◌\u{301} \u{e000}\u{301}"        => "◌\u{301} \u{e000}\u{301}"
}

// Some marks, such as Myanmar's U+102C, begin a grapheme of their own even after a letter.
test "each of Unicode's marks gets a circle by itself, and none after a letter" {
  ranges = unicode.category_ranges("M") else panic("Unicode has marks")
  for range in ranges.chunks(2) {
    for code in range[0]..=range[1] {
      mark = Char.of(u32(code)) else panic("it's a character")
      if unicode.is_default_ignorable(mark) { continue }
      expect text("{mark} {mark} ɛ{mark}") == "◌{mark} ◌{mark} ɛ{mark}"
    }
  }
}
