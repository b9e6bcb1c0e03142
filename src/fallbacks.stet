// What README.md's table says is done without each ability. These limit how much a catalog is asked
// for, since `*` would lose no article either. They call none of the code.
import ./catalogs {
  Catalog, can_run, lacks, needs_phrases, refuses, refuses_a_star, refuses_a_term, refuses_a_word,
  refuses_star,
}
import ./query { Article, Groups, Phrase, Query, Term, Test, follows, holds, occurs, passes }

// True if the catalog is to fetch the article, when length is no object. A query that isn't wanted
// is one that's under a NOT.
pub spec fn is_fetched(catalog: Catalog, query: Query, is_wanted: Bool, article: Article) -> Bool {
  match query {
    :test(test) if is_wanted => may_pass(catalog, test, article)
    :test(test) => may_fail(catalog, test, article)
    :near_groups(groups) if is_wanted => any pair in groups.pairs() {
      may_pass(catalog, pair, article)
    }
    :near_groups(groups) => every pair in groups.pairs() { may_fail(catalog, pair, article) }
    :without(excluded) => is_fetched(catalog, excluded, not is_wanted, article)
    :all_of(parts) if is_wanted => every part in parts { is_fetched(catalog, part, true, article) }
    :all_of(parts) => any part in parts { is_fetched(catalog, part, false, article) }
    :one_of(choices) if is_wanted => any choice in choices {
      is_fetched(catalog, choice, true, article)
    }
    :one_of(choices) => every choice in choices { is_fetched(catalog, choice, false, article) }
  }
}

// True if the catalog has the test, or can spell it out.
pub spec fn can_decide(catalog: Catalog, test: Test) -> Bool {
  not lacks(catalog, test)
    or (test is :subject_tree(_, _) and catalog.subjects is :headings)
    or (test is :near(_, _, 0) and catalog.phrases and not refuses_a_term(catalog, test))
}

// True if the catalog can't tell that the article fails the test.
pub spec fn may_pass(catalog: Catalog, test: Test, article: Article) -> Bool {
  if can_decide(catalog, test) { return passes(test, article) }
  match test {
    :phrase(phrase) => may_occur(catalog, phrase, article.words)
    :near(left, right, _) =>
      may_occur(catalog, left, article.words) and may_occur(catalog, right, article.words)
    :subject(_) | :subject_tree(_, _) => true
  }
}

// True if the catalog can't shut the article out for passing the test.
pub spec fn may_fail(catalog: Catalog, test: Test, article: Article) -> Bool {
  not (catalog.exclusions and surely_passes(catalog, unstarred(catalog, test), article))
}

// The test without the stars that the catalog refuses.
pub spec fn unstarred(catalog: Catalog, test: Test) -> Test {
  if not refuses_a_star(catalog, test) { return test }
  match test {
    :phrase(phrase) => :phrase(unstarred_terms(catalog, phrase, phrase.size == 1))
    :near(left, right, gap) =>
      :near(unstarred_terms(catalog, left, false), unstarred_terms(catalog, right, false), gap)
    :subject(_) | :subject_tree(_, _) => test
  }
}

pub spec fn unstarred_terms(catalog: Catalog, phrase: Phrase, is_alone: Bool) -> Phrase {
  phrase.map(term => if refuses_star(catalog, term, is_alone) {
    Term { word: term.word }
  } else {
    term
  })
}

// True if the catalog can tell that the article passes a test whose stars it takes.
pub spec fn surely_passes(catalog: Catalog, test: Test, article: Article) -> Bool {
  if can_decide(catalog, test) { return passes(test, article) }
  :near(left, right, _) = test else return false
  if refuses_a_word(catalog, test) or (needs_phrases(test) and not catalog.phrases) { return false }
  if catalog.max_near is some(most) { return are_near(article.words, left, right, most) }
  catalog.phrases and are_near(article.words, left, right, 0)
}

// A phrase is cut on both sides of each stop word, and of each star that the catalog refuses there.
pub spec fn may_occur(catalog: Catalog, phrase: [Term], words: [Text]) -> Bool {
  at = phrase.find_where(term => refuses(catalog, term, false))
    else return piece_may_occur(catalog, phrase, words)
  piece_may_occur(catalog, phrase[..at], words)
    and (refuses(catalog, phrase[at], true) or occurs(words, [phrase[at]]))
    and may_occur(catalog, phrase[at + 1..], words)
}

pub spec fn piece_may_occur(catalog: Catalog, phrase: [Term], words: [Text]) -> Bool {
  if phrase.size == 0 { return true }
  if catalog.phrases or phrase.size == 1 { return occurs(words, phrase) }
  if catalog.max_near is none {
    return every term in phrase { occurs(words, [term]) }
  }

  every at in 0..phrase.size - 1 { are_near(words, [phrase[at]], [phrase[at + 1]], 0) }
}

pub spec fn are_near(words: [Text], left: [Term], right: [Term], gap: Int) -> Bool {
  follows(words, left, right, gap) or follows(words, right, left, gap)
}

// A catalog that can run a query is to fetch just what that finds.
pub proof fn needs_no_fallback(catalog: Catalog, query: Query, is_wanted: Bool) {
  require can_run(catalog, query) and (is_wanted or catalog.exclusions)
  claim every article: Article {
    is_fetched(catalog, query, is_wanted, article) == (holds(query, article) == is_wanted)
  }

  match query {
    :test(_) | :near_groups(_) => {}
    :without(excluded) => needs_no_fallback(catalog, excluded, not is_wanted)
    :all_of(pieces) | :one_of(pieces) => prove every piece in pieces {
      every article: Article {
        is_fetched(catalog, piece, is_wanted, article) == (holds(piece, article) == is_wanted)
      }
    } by {
      needs_no_fallback(catalog, piece, is_wanted)
    }
  }
}

// A catalog is to fetch the same articles for groups as for their pairs written out, even under a
// NOT.
pub proof fn groups_fetch_as_pairs(
  catalog: Catalog,
  groups: Groups,
  pairs: List<Query>,
  is_wanted: Bool,
) {
  require every left in groups.lefts {
    every right in groups.rights { pairs.has(:test(:near(left, right, groups.gap))) }
  }

  require every pair in pairs {
    any left in groups.lefts {
      any right in groups.rights { pair == :test(:near(left, right, groups.gap)) }
    }
  }

  claim every article: Article {
    is_fetched(catalog, :near_groups(groups), is_wanted, article)
      == is_fetched(catalog, :one_of(pairs), is_wanted, article)
  }
}
