// What the place of a phrase in an abstract says about the places of its words.
part of stand_ins

proof fn word_occurs(words: [Text], phrase: [Term], i: Int) {
  require occurs(words, phrase), 0 <= i < phrase.size
  claim occurs(words, [phrase[i]])

  prove every at in 0..words.size {
    if starts_at(words, phrase, at) { starts_at(words, [phrase[i]], at + i) }
  }
}

proof fn pair_occurs(words: [Text], phrase: [Term], i: Int) {
  require occurs(words, phrase), 0 <= i < phrase.size - 1
  claim follows(words, [phrase[i]], [phrase[i + 1]], 0)

  prove every at in 0..words.size {
    if starts_at(words, phrase, at) {
      starts_at(words, [phrase[i]], at + i) and starts_at(words, [phrase[i + 1]], at + i + 1)
    }
  }
}

proof fn joined_occurs(words: [Text], first: [Term], second: [Term]) {
  require first.size > 0, second.size > 0
  claim occurs(words, first + second) == follows(words, first, second, 0)

  prove every at in 0..words.size {
    starts_at(words, first + second, at)
      == (starts_at(words, first, at) and starts_at(words, second, at + first.size))
  }
}

// True if the piece finds all that the phrase does, and asks for nothing else.
spec fn follows_from(piece: Query, phrase: Phrase, catalog: Catalog) -> Bool {
  implies(:test(:phrase(phrase)), true, piece)
    and asks_no_more(piece, :test(:phrase(phrase)), catalog)
}

proof fn run_occurs(phrase: [Term], start: Int, end: Int) {
  require 0 <= start <= end <= phrase.size
  claim every article: Article {
    if start < end and occurs(article.words, phrase) { occurs(article.words, phrase[start..end]) }
  }

  prove every article: Article {
    every at in 0..article.words.size {
      if starts_at(article.words, phrase, at) {
        starts_at(article.words, phrase[start..end], at + start)
      }
    }
  }
}

proof fn first_cut(catalog: Catalog, phrase: [Term], start: Int, at: Int) {
  require 0 <= start <= at < phrase.size, refuses(catalog, phrase[at], false)
  require every term in phrase[start..at] { not refuses(catalog, term, false) }
  claim every article: Article {
    may_occur(catalog, phrase[start..], article.words)
      == (piece_may_occur(catalog, phrase[start..at], article.words)
        and (refuses(catalog, phrase[at], true) or occurs(article.words, [phrase[at]]))
        and may_occur(catalog, phrase[at + 1..], article.words))
  }
}

proof fn asks_for_each_choice(groups: Groups, catalog: Catalog) {
  claim every demand: Query {
    every left in groups.lefts {
      if implies(:test(:phrase(left)), true, demand) {
        asks_for(:near_groups(groups), true, demand, catalog)
      }
    }
  } by {
    prove implies(:test(:near(left, groups.rights[0], groups.gap)), true, demand)
  }

  claim every demand: Query {
    every right in groups.rights {
      if implies(:test(:phrase(right)), true, demand) {
        asks_for(:near_groups(groups), true, demand, catalog)
      }
    }
  } by {
    prove implies(:test(:near(groups.lefts[0], right, groups.gap)), true, demand)
  }
}
