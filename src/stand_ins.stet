// What a catalog can run in place of a single test that it lacks. A test needs a wider stand-in,
// but under a NOT it needs a narrower one, or the NOT would shut out too much.
part proofs/stand_ins

import ./catalogs { Catalog, can_run, lacks, refuses, refuses_a_star, refuses_a_term }
import ./fallbacks {
  are_near, can_decide, is_fetched, may_occur, may_pass, piece_may_occur, surely_passes, unstarred,
  unstarred_terms,
}
import ./logic { all_of, everything, one_of }
import ./query {
  Article, Group, Groups, Phrase, Query, Term, Test, follows, holds, occurs, passes, starts_at,
}
import ./widening { asks_for, asks_no_more, implies }

// Returns another way to find just the same articles, if there is one.
pub fn equivalent(test: Test, catalog: Catalog) -> Query? {
  claim if result is some(stand_in) {
    can_run(catalog, stand_in)
      and every article: Article { holds(stand_in, article) == passes(test, article) }
  }

  claim if result is some(stand_in) and lacks(catalog, test) {
    asks_no_more(stand_in, :test(test), catalog)
      and asks_no_more(:without(stand_in), :without(:test(test)), catalog)
  }

  claim if lacks(catalog, test) { (result is not none) == can_decide(catalog, test) }

  match test {
    :subject_tree(_, family) if catalog.subjects != :unindexed =>
      one_of(family.map(heading => :test(:subject(heading))))
    :near(left, right, 0) if catalog.phrases and catalog.accepts_every_term(test) =>
      side_by_side(left, right)
    else => none
  }
}

// Returns a query that finds all that the test does.
pub fn wider(test: Test, catalog: Catalog) -> Query {
  claim can_run(catalog, result)
  claim every article: Article {
    if passes(test, article) { holds(result, article) }
  }

  claim asks_no_more(result, :test(test), catalog)
  claim if not can_decide(catalog, test) {
    every article: Article { holds(result, article) == may_pass(catalog, test, article) }
  }

  match test {
    :phrase(phrase) => wider_phrase(phrase, catalog)
    :near(left, right, _) => all_of([wider_phrase(left, catalog), wider_phrase(right, catalog)])

    // An abstract needn't use the words of its heading, so they're no safe stand-in.
    :subject(_) | :subject_tree(_, _) => everything()
  }
}

// True if the catalog can run none of the pairs, nor spell one out as two phrases. Only then does
// the AND of the groups fetch no more than their pairs would.
pub fn keeps_no_pair(groups: Groups, catalog: Catalog) -> Bool {
  claim if result {
    every pair in groups.pairs() { not can_decide(catalog, pair) }
  }

  has_reach = catalog.reaches(groups.gap) or (groups.gap == 0 and catalog.phrases)
  not (has_reach
    and groups.lefts.any(left => catalog.supports_near_side(left))
    and groups.rights.any(right => catalog.supports_near_side(right)))
}

// Turns (a OR b) NEAR/2 (c OR d) into (a OR b) AND (c OR d).
pub fn wider_groups(groups: Groups, catalog: Catalog) -> Query {
  claim can_run(catalog, result)
  claim every article: Article {
    if holds(:near_groups(groups), article) { holds(result, article) }
  }

  claim asks_no_more(result, :near_groups(groups), catalog)
  claim if every pair in groups.pairs() { not can_decide(catalog, pair) } {
    every article: Article {
      holds(result, article) == is_fetched(catalog, :near_groups(groups), true, article)
    }
  }

  proof asks_for_each_choice(groups, catalog)
  all_of([wider_group(groups.lefts, catalog), wider_group(groups.rights, catalog)])
}

fn wider_group(group: Group, catalog: Catalog) -> Query {
  claim can_run(catalog, result)
  claim every article: Article {
    if any phrase in group { occurs(article.words, phrase) } { holds(result, article) }
  }

  claim every article: Article {
    holds(result, article) == any phrase in group { may_occur(catalog, phrase, article.words) }
  }

  claim every demand: Query {
    if asks_for(result, true, demand, catalog) {
      any phrase in group { implies(:test(:phrase(phrase)), true, demand) }
    }
  }

  one_of(group.map(phrase => wider_phrase(phrase, catalog)))
}

// Returns a query that finds only what the test does, or none if the catalog has no such query.
pub fn narrower(test: Test, catalog: Catalog) -> Query? {
  proved require not refuses_a_star(catalog, test)
  claim if result is some(stand_in) {
    can_run(catalog, stand_in) and every article: Article {
      if holds(stand_in, article) { passes(test, article) }
    }
  }

  claim if result is some(stand_in) {
    asks_no_more(:without(stand_in), :without(:test(test)), catalog)
  }

  claim if not can_decide(catalog, test) {
    every article: Article {
      (result is some(stand_in) and holds(stand_in, article))
        == surely_passes(catalog, test, article)
    }
  }

  :near(left, right, gap) = test else return none

  // Without its stop words, the test would find more.
  if catalog.finds_stop_word_in_test(test) { return none }
  if not (catalog.has_phrase(left) and catalog.has_phrase(right)) { return none }
  if catalog.max_near is some(most) { return :test(:near(left, right, min(gap, most))) }
  if catalog.phrases { side_by_side(left, right) } else { none }
}

// Drops each star that the catalog can't take. What's left finds only what the test does.
pub fn drop_stars(test: Test, catalog: Catalog) -> Test {
  proved require refuses_a_star(catalog, test)
  claim result == unstarred(catalog, test) and not refuses_a_star(catalog, result)
  claim every article: Article {
    if passes(result, article) { passes(test, article) }
  }

  match test {
    :phrase(phrase) => :phrase(drop_stars_in(phrase, catalog, is_alone: phrase.size == 1))
    :near(left, right, gap) => :near(
      drop_stars_in(left, catalog, is_alone: false),
      drop_stars_in(right, catalog, is_alone: false),
      gap,
    )
    :subject(_) | :subject_tree(_, _) => test
  }
}

fn drop_stars_in(phrase: Phrase, catalog: Catalog, is_alone: Bool) -> Phrase {
  claim result == unstarred_terms(catalog, phrase, is_alone)

  phrase.map(term => if catalog.allows_star(term, is_alone) {
    term
  } else {
    Term { word: term.word }
  })
}

// Cuts the phrase on both sides of each stop word, and of each star that the catalog can't take in
// one, and treats each piece by itself.
fn wider_phrase(phrase: Phrase, catalog: Catalog) -> Query {
  claim can_run(catalog, result)
  claim every article: Article {
    if occurs(article.words, phrase) { holds(result, article) }
  }

  claim asks_no_more(result, :test(:phrase(phrase)), catalog)
  claim every article: Article {
    holds(result, article) == may_occur(catalog, phrase, article.words)
  }

  var pieces = List<Query>(), start = 0
  while phrase[start..].find_where(term => not catalog.accepts_term(term, is_alone: false))
      is some(offset) {
    invariant every piece in pieces {
      can_run(catalog, piece) and follows_from(piece, phrase, catalog)
    }

    invariant every article: Article {
      may_occur(catalog, phrase, article.words)
        == ((every piece in pieces { holds(piece, article) })
          and may_occur(catalog, phrase[start..], article.words))
    }

    at = start + offset
    proof run_occurs(phrase, start, at)
    proof run_occurs(phrase, at, at + 1)
    proof first_cut(catalog, phrase, start, at)
    pieces.push(wider_piece(copy phrase[start..at], catalog))
    if catalog.accepts_term(phrase[at], is_alone: true) {
      pieces.push(:test(:phrase([phrase[at]])))
    }

    start = at + 1
  }

  proof run_occurs(phrase, start, phrase.size)
  pieces.push(wider_piece(copy phrase[start..], catalog))
  all_of(pieces)
}

fn wider_piece(piece: List<Term>, catalog: Catalog) -> Query {
  proved require every term in piece { not refuses(catalog, term, false) }
  claim can_run(catalog, result)
  claim if piece.size == 0 { result == everything() } else { follows_from(result, piece, catalog) }
  claim every article: Article {
    holds(result, article) == piece_may_occur(catalog, piece, article.words)
  }

  if piece.is_empty() { return everything() }
  if catalog.has_phrase(piece) { return :test(:phrase(piece)) }
  if catalog.max_near is none { each_word(piece) } else { each_pair(piece) }
}

// Turns "a b c" into a AND b AND c.
pub fn each_word(phrase: Phrase) -> Query {
  claim every catalog: Catalog {
    if not refuses_a_term(catalog, :phrase(phrase)) { can_run(catalog, result) }
  }

  claim every article: Article {
    if occurs(article.words, phrase) { holds(result, article) }
  }

  claim every catalog: Catalog { asks_no_more(result, :test(:phrase(phrase)), catalog) }
  claim every article: Article {
    holds(result, article) == every term in phrase { occurs(article.words, [term]) }
  }

  parts: List<Query> = phrase.map(term => :test(:phrase([term])))
  prove every article: Article {
    if occurs(article.words, phrase) {
      every part in parts { holds(part, article) }
    }
  } by {
    prove every i in 0..parts.size { holds(parts[i], article) } by {
      word_occurs(article.words, phrase, i)
    }
  }

  all_of(parts)
}

// Turns "a b c" into (a NEAR/0 b) AND (b NEAR/0 c).
fn each_pair(phrase: Phrase) -> Query {
  claim every catalog: Catalog {
    if catalog.max_near is not none and not refuses_a_term(catalog, :phrase(phrase)) {
      can_run(catalog, result)
    }
  }

  claim every article: Article {
    if occurs(article.words, phrase) { holds(result, article) }
  }

  claim every catalog: Catalog {
    if catalog.max_near is not none and not refuses_a_term(catalog, :phrase(phrase)) {
      asks_no_more(result, :test(:phrase(phrase)), catalog)
    }
  }

  claim every article: Article {
    holds(result, article) == every at in 0..phrase.size - 1 {
      are_near(article.words, [phrase[at]], [phrase[at + 1]], 0)
    }
  }

  parts =
    List.filled_by(phrase.size - 1, at => Query.test(:near([phrase[at]], [phrase[at + 1]], 0)))
  prove every article: Article {
    if occurs(article.words, phrase) {
      every part in parts { holds(part, article) }
    }
  } by {
    prove every i in 0..parts.size { holds(parts[i], article) } by {
      pair_occurs(article.words, phrase, i)
    }
  }

  all_of(parts)
}

// Spells out `left NEAR/0 right` as two phrases.
fn side_by_side(left: Phrase, right: Phrase) -> Query {
  claim every catalog: Catalog {
    if catalog.phrases and not refuses_a_term(catalog, :near(left, right, 0)) {
      can_run(catalog, result)
    }
  }

  claim every article: Article {
    holds(result, article) == passes(:near(left, right, 0), article)
  }

  claim every article: Article {
    result is :one_of([:test(:phrase(forward)), :test(:phrase(backward))])
      and occurs(article.words, forward) == follows(article.words, left, right, 0)
      and occurs(article.words, backward) == follows(article.words, right, left, 0)
  }

  prove every article: Article {
    occurs(article.words, left + right) == follows(article.words, left, right, 0)
      and occurs(article.words, right + left) == follows(article.words, right, left, 0)
  } by {
    // NEAR takes the two in either order, so the lemma is needed both ways.
    joined_occurs(article.words, left, right)
    joined_occurs(article.words, right, left)
  }

  :one_of([:test(:phrase(left + right)), :test(:phrase(right + left))])
}
