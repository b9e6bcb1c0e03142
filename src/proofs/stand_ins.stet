// What the place of a phrase in an abstract says about the places of its words.
part of stand_ins

proof fn word_occurs(words: [Text], phrase: [Term], i: Int) {
  require occurs(words, phrase), 0 <= i < phrase.size
  claim occurs(words, [phrase[i]])

  prove every at in 0..words.size {
    if starts_at(words, phrase, at) { starts_at(words, [phrase[i]], at + i) }
  }
}

proof fn pair_occurs(words: [Text], phrase: [Term], i: Int) {
  require occurs(words, phrase), 0 <= i < phrase.size - 1
  claim follows(words, [phrase[i]], [phrase[i + 1]], 0)

  prove every at in 0..words.size {
    if starts_at(words, phrase, at) {
      starts_at(words, [phrase[i]], at + i) and starts_at(words, [phrase[i + 1]], at + i + 1)
    }
  }
}

proof fn joined_occurs(words: [Text], first: [Term], second: [Term]) {
  require first.size > 0, second.size > 0
  claim occurs(words, first + second) == follows(words, first, second, 0)

  prove every at in 0..words.size {
    starts_at(words, first + second, at)
      == (starts_at(words, first, at) and starts_at(words, second, at + first.size))
  }
}
