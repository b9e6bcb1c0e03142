// How the characters of joined texts add up.
part of printing

proof fn characters_of_join(texts: [[u8]], sign: [u8]) {
  claim if texts.size > 0 {
    texts.join(sign).char_count()
      == texts.sum(each => each.char_count() + sign.char_count()) - sign.char_count()
  }

  if texts.size > 1 { characters_of_join(texts[..texts.size - 1], sign) }
}
