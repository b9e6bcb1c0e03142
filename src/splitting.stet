// Splits a query that's too long into shorter searches, whose results are to be put together.
import ./catalogs { Catalog, can_run }
import ./logic { all_of, everything, is_everything, one_of, opposite }
import ./printing
import ./query { Article, Query, holds }
import ./sharing { Limits }
import ./stand_ins
import ./widening { Reason, Widening, accounts_for }

pub data Cover { searches: List<Query>, widenings: List<Widening> = [] }

pub spec fn finds(searches: [Query], article: Article) -> Bool {
  any search in searches { holds(search, article) }
}

pub spec fn can_run_all(catalog: Catalog, searches: [Query]) -> Bool {
  every search in searches { can_run(catalog, search) }
}

// True if no article is lost, and a widening accounts for each one that's gained.
pub spec fn is_faithful(cover: Cover, original: Query) -> Bool {
  every article: Article {
    if holds(original, article) {
      finds(cover.searches, article)
    } else {
      not finds(cover.searches, article) or accounts_for(cover.widenings, article)
    }
  }
}

// True if any catalog that can run the original can run the searches too.
pub spec fn needs_no_more(cover: Cover, original: Query) -> Bool {
  every catalog: Catalog {
    if can_run(catalog, original) { can_run_all(catalog, cover.searches) }
  }
}

fn split(query: Query, limits: Limits) -> Cover {
  claim is_faithful(result, query) and needs_no_more(result, query)

  if is_everything(query) or limits.fits(query) { return Cover { searches: [query] } }

  cover = match query {
    :test(:phrase(phrase)) if phrase.size > 1 =>
      split_wider(query, stand_ins.each_word(phrase), limits)
    :test(:near(left, right, _)) =>
      split_wider(query, all_of([:test(:phrase(left)), :test(:phrase(right))]), limits)
    :test(_) | :without(:test(_)) => left_out(query, :too_long)
    :without(group) => split(opposite(group), limits)
    :all_of(parts) => split_all(parts, limits)
    :one_of(choices) => split_choices(choices, limits)
  }

  // If nothing is left of the query, one line of the report can say so.
  if cover.searches.any(is_everything) { left_out(query, :too_long) } else { cover }
}

fn left_out(query: Query, reason: Reason) -> Cover {
  claim is_faithful(result, query) and needs_no_more(result, query)

  Cover {
    searches: [everything()],
    widenings: [Widening { original: query, replacement: everything(), reason }],
  }
}

fn split_wider(original: Query, replacement: Query, limits: Limits) -> Cover {
  claim if every article: Article {
    if holds(original, article) { holds(replacement, article) }
  } {
    is_faithful(result, original)
  }

  claim needs_no_more(result, replacement)

  cover = split(replacement, limits)
  Cover {
    ..cover,
    widenings: [Widening { original, replacement, reason: :too_long }] + cover.widenings,
  }
}

fn split_choices(choices: List<Query>, limits: Limits) -> Cover {
  claim is_faithful(result, :one_of(choices)) and needs_no_more(result, :one_of(choices))

  covers = choices.map(choice => split(choice, limits))
  prove every i in 0..choices.size {
    is_faithful(covers[i], choices[i]) and needs_no_more(covers[i], choices[i])
  }

  length = limits.length - if limits.is_in_and { printing.brackets_length } else { 0 }
  Cover { searches: pack(searches_of(covers), length), widenings: widenings_of(covers) }
}

// Joins neighboring pieces with OR, for as long as they fit.
fn pack(pieces: [Query], length: Int) -> List<Query> {
  claim every article: Article { finds(result, article) == finds(pieces, article) }
  claim every catalog: Catalog {
    if can_run_all(catalog, pieces) { can_run_all(catalog, result) }
  }

  var searches = List<Query>(), start = 0
  while start < pieces.size {
    // Each piece before `start` is in one of the searches, and nothing else is.
    invariant every article: Article { finds(searches, article) == finds(pieces[..start], article) }

    end = start + count_that_fit(pieces[start..], length)
    searches.push(one_of(pieces[start..end]))
    start = end
  }

  searches
}

// The first piece was made to fit by itself.
fn count_that_fit(pieces: [Query], length: Int) -> Size {
  require pieces.size > 0
  claim 1 <= result <= pieces.size

  var used = printing.choice_length(pieces[0])
  for count in 1..pieces.size {
    used += printing.or_sign.size + printing.choice_length(pieces[count])
    if used > length { return count }
  }

  pieces.size
}

fn split_all(parts: List<Query>, limits: Limits) -> Cover {
  claim is_faithful(result, :all_of(parts)) and needs_no_more(result, :all_of(parts))

  covers = split_parts(parts, limits)
  Cover { searches: multiply(covers), widenings: widenings_of(covers) }
}

// Splits each part of an AND, so that a search with a piece of every part is short enough.
pub fn split_parts(parts: [Query], limits: Limits) -> List<Cover> {
  claim result.size == parts.size
  claim every i in 0..parts.size {
    is_faithful(result[i], parts[i]) and needs_no_more(result[i], parts[i])
  }

  shares = sharing.shares(parts, limits)
  var covers = List<Cover>(), combinations = 1
  for at, part in parts {
    var cover = match shares[at] {
      :room(room) => split(part, room)
      :left_out(reason) => left_out(part, reason)
    }

    // The shares rest on an estimate, which can be far too low for a part with ANDs inside.
    if not limits.allows([combinations, cover.searches.size]) {
      cover = left_out(part, :too_many_searches)
    }

    combinations *= cover.searches.size
    covers.push(cover)
  }

  covers
}

// Returns an AND for every way to take one search from each cover.
pub fn multiply(covers: [Cover]) -> List<Query> {
  claim every article: Article {
    finds(result, article) == every cover in covers { finds(cover.searches, article) }
  }

  claim every catalog: Catalog {
    if every cover in covers { can_run_all(catalog, cover.searches) } {
      can_run_all(catalog, result)
    }
  }

  match covers {
    [] => [everything()]
    [only] => only.searches
    else => pair_up(multiply(covers[..covers.size / 2]), multiply(covers[covers.size / 2..]))
  }
}

fn pair_up(lefts: [Query], rights: [Query]) -> List<Query> {
  claim every article: Article {
    finds(result, article) == (finds(lefts, article) and finds(rights, article))
  }

  claim every catalog: Catalog {
    if can_run_all(catalog, lefts) and can_run_all(catalog, rights) { can_run_all(catalog, result) }
  }

  lefts.flat_map(left => rights.map(right => all_of([copy left, right])))
}

fn searches_of(covers: [Cover]) -> List<Query> {
  claim every article: Article {
    finds(result, article) == any cover in covers { finds(cover.searches, article) }
  }

  claim every catalog: Catalog {
    if every cover in covers { can_run_all(catalog, cover.searches) } {
      can_run_all(catalog, result)
    }
  }

  covers.flat_map(cover => cover.searches)
}

fn widenings_of(covers: [Cover]) -> List<Widening> {
  claim every article: Article {
    every cover in covers {
      if accounts_for(cover.widenings, article) { accounts_for(result, article) }
    }
  }

  covers.flat_map(cover => cover.widenings)
}
