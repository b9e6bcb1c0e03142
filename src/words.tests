import unicode
import ./samples { invisible_chars, typeset_letters, with_anywhere }

test "no invisible character changes a word, but for the two that are meant to end one" {
  for c in invisible_chars() {
    if c is '\u{200b}' | '\u{200c}' {
      expect of("a{c}b") == ["a", "b"]
    } else {
      for text in with_anywhere("Sjo\u{308}gren's 19", c) {
        expect of(text) == ["sjögren", "s", "19"]
      }
    }
  }
}

test "a word is the same however its letters and digits are typeset" {
  for c in typeset_letters() { expect of("a{c}b") == of(unicode.nfkc("a{c}b")) }
}

test "a raised sign isn't taken for a part of the word" {
  expect of("Aspirin™ 10²") == ["aspirin", "10²"]
}

test "superscripts, subscript letters and ß are spellings of their own" {
  for c in "⁰¹²³⁴⁵⁶⁷⁸⁹ₐₓß".chars { expect of("a{c}") == ["a{c}"] }
}
