import ./samples { invisible_chars, with_anywhere }

test "no invisible character changes a word, but for the two that are meant to end one" {
  for c in invisible_chars() {
    if c is '\u{200b}' | '\u{200c}' {
      expect of("a{c}b") == ["a", "b"]
    } else {
      for text in with_anywhere("Sjo\u{308}gren's 19", c) {
        expect of(text) == ["sjögren", "s", "19"]
      }
    }
  }
}
