// What a search is, and which articles it finds. The claims of the other modules rest on `holds`.

// A word of a search, as `words.of` spells it. A stem is one that's written with a star, and it
// finds any word that begins with it.
pub data Term { word: Text, is_stem: Bool = false } where not word.is_empty()

// One or more words in a row.
pub type Phrase = List<Term> where it.size > 0

// The most words that may stand between two phrases.
pub type Gap = Int where it >= 0

pub type Test =
  | phrase(Phrase)
  | near(left: Phrase, right: Phrase, gap: Gap)  // The two may come in either order.
  | subject(heading: Text)
  | subject_tree(heading: Text, family: List<Text>)  // The family is the heading and all below it.

// The choices on one side of a NEAR.
pub type Group = List<Phrase> where it.size > 0

// A NEAR between two groups, which is short for the OR of a NEAR for each pair of their choices.
pub data Groups { lefts: Group, rights: Group, gap: Gap }

pub type Query =
  | test(Test)
  | near_groups(Groups)
  | without(Query)
  | all_of(List<Query>)
  | one_of(List<Query>)

// All that a search can see of an article.
pub data Article { words: List<Text>, subjects: List<Text> }

pub spec fn is_form_of(word: Text, term: Term) -> Bool {
  word == term.word or (term.is_stem and word.starts_with(term.word))
}

pub spec fn starts_at(words: [Text], phrase: [Term], at: Int) -> Bool {
  0 <= at <= words.size - phrase.size
    and every i in 0..phrase.size { is_form_of(words[at + i], phrase[i]) }
}

pub spec fn occurs(words: [Text], phrase: [Term]) -> Bool {
  any at in 0..words.size { starts_at(words, phrase, at) }
}

// True if `second` comes after `first`, with at most `gap` words between them.
pub spec fn follows(words: [Text], first: [Term], second: [Term], gap: Int) -> Bool {
  any i in 0..words.size {
    starts_at(words, first, i) and any j in 0..words.size {
      0 <= j - i - first.size <= gap and starts_at(words, second, j)
    }
  }
}

pub spec fn passes(test: Test, article: Article) -> Bool {
  match test {
    :phrase(phrase) => occurs(article.words, phrase)
    :near(left, right, gap) =>
      follows(article.words, left, right, gap) or follows(article.words, right, left, gap)
    :subject(heading) => article.subjects.has(heading)
    :subject_tree(_, family) => any heading in family { article.subjects.has(heading) }
  }
}

pub spec fn Groups.pairs(self) -> [Test] {
  claim every left in @lefts {
    every right in @rights { result.has(:near(left, right, @gap)) }
  }

  claim every pair in result {
    pair is :near(left, right, gap) and @lefts.has(left) and @rights.has(right) and gap == @gap
  }

  claim result.size > 0

  @lefts.flat_map(left => @rights.map(right => Test.near(left, right, @gap)))
}

// True if the query finds the article.
pub spec fn holds(query: Query, article: Article) -> Bool {
  match query {
    :test(test) => passes(test, article)
    :near_groups(groups) => any pair in groups.pairs() { passes(pair, article) }
    :without(excluded) => not holds(excluded, article)
    :all_of(parts) => every part in parts { holds(part, article) }
    :one_of(choices) => any choice in choices { holds(choice, article) }
  }
}

// True if the term is written anywhere in the query, even under a NOT.
pub spec fn mentions(query: Query, term: Term) -> Bool {
  match query {
    :test(:phrase(phrase)) => phrase.has(term)
    :test(:near(left, right, _)) => left.has(term) or right.has(term)
    :test(:subject(_) | :subject_tree(_, _)) => false
    :near_groups(groups) => (any left in groups.lefts { left.has(term) })
      or any right in groups.rights { right.has(term) }
    :without(excluded) => mentions(excluded, term)
    :all_of(operands) | :one_of(operands) => any operand in operands { mentions(operand, term) }
  }
}

pub fn Query.matches(self, article: Article) -> Bool {
  claim result == holds(self, article)

  match self {
    :test(test) => test.matches(article)
    :near_groups(groups) => groups.matches(article)
    :without(excluded) => not excluded.matches(article)
    :all_of(parts) => parts.all(part => part.matches(article))
    :one_of(choices) => choices.any(choice => choice.matches(article))
  }
}

// True if an article needs no word or subject to be found, so that most of a catalog will be.
pub fn Query.only_excludes(self) -> Bool { @matches(Article { words: [], subjects: [] }) }

pub fn Query.names_subject(self) -> Bool {
  match self {
    :test(test) => test is :subject(_) | :subject_tree(_, _)
    :near_groups(_) => false
    :without(excluded) => excluded.names_subject()
    :all_of(operands) | :one_of(operands) => operands.any(operand => operand.names_subject())
  }
}

// With one choice on each side, this is a plain NEAR, for which a catalog needs no groups.
pub fn Groups.query(self) -> Query {
  if @lefts is [left] and @rights is [right] {
    :test(:near(left, right, @gap))
  } else {
    :near_groups(self)
  }
}

fn Groups.matches(self, article: Article) -> Bool {
  claim result == any pair in @pairs() { passes(pair, article) }

  // Most choices aren't in the article at all, so their pairs needn't be tried.
  @lefts.any(
    left => has_phrase(article.words, left)
      and @rights.any(right => has_near(article.words, left, right, @gap))
  )
}

fn Test.matches(self, article: Article) -> Bool {
  claim result == passes(self, article)

  match self {
    :phrase(phrase) => has_phrase(article.words, phrase)
    :near(left, right, gap) => has_near(article.words, left, right, gap)
    :subject(heading) => article.subjects.has(heading)
    :subject_tree(_, family) => family.any(heading => article.subjects.has(heading))
  }
}

fn Term.matches(self, word: Text) -> Bool {
  claim result == is_form_of(word, self)

  if @is_stem { word.starts_with(@word) } else { word == @word }
}

// Finds the first word that the term matches. A trial spends most of its time here, so this asks
// just once whether it's a stem.
fn Term.find_in(self, words: [Text]) -> Size? {
  if @is_stem { words.find_where(word => word.starts_with(@word)) } else { words.find(@word) }
}

fn has_phrase_at(words: [Text], phrase: Phrase, at: Size) -> Bool {
  claim result == starts_at(words, phrase, at)

  if at > words.size - phrase.size { return false }
  for i, term in phrase {
    if not term.matches(words[at + i]) { return false }
  }

  true
}

fn has_phrase(words: [Text], phrase: Phrase) -> Bool {
  claim result == occurs(words, phrase)

  start = phrase[0].find_in(words) else return false
  for at in start..words.size {
    if has_phrase_at(words, phrase, at) { return true }
  }

  false
}

fn has_near(words: [Text], left: Phrase, right: Phrase, gap: Gap) -> Bool {
  has_pair(words, left, right, gap) or has_pair(words, right, left, gap)
}

fn has_pair(words: [Text], first: Phrase, second: Phrase, gap: Gap) -> Bool {
  claim result == follows(words, first, second, gap)

  start = first[0].find_in(words) else return false
  for i in start..words.size {
    if not has_phrase_at(words, first, i) { continue }
    end = i + first.size
    for j in end..words.size {
      if j - end > gap { break }
      if has_phrase_at(words, second, j) { return true }
    }
  }

  false
}
