// Splits a query that's too long into shorter searches, whose results are to be put together.
part proofs/splitting

import ./catalogs { Catalog, can_run }
import ./combinations { combination_count, product_in_two, product_is_bounded, product_of }
import ./dealing
import ./logic { all_of, everything, is_everything, one_of, opposite }
import ./printing {
  and_sign_length, choice_length_with_sign, or_sign_length, part_length_with_sign, printed_length,
}
import ./query { Article, Groups, Query, holds }
import ./sharing { Limits, Share, are_within, can_be_dealt }
import ./stand_ins
import ./widening { Reason, Widening, accounts_for, all_loosen, asks_no_more, implies }

// Searches that together find all that a query does, and the widenings that let them find more.
pub data Cover { searches: List<Query>, widenings: List<Widening> = [] }

// The same for an AND, with each part's widenings kept apart.
pub data AndCover { searches: List<Query>, widenings_by_part: List<List<Widening>> }

pub spec fn finds(searches: [Query], article: Article) -> Bool {
  any search in searches { holds(search, article) }
}

pub spec fn can_run_all(catalog: Catalog, searches: [Query]) -> Bool {
  every search in searches { can_run(catalog, search) }
}

pub spec fn all_fit(searches: [Query], limits: Limits) -> Bool {
  every search in searches { limits.has_room_for(search) }
}

// True if no article is lost, and a widening accounts for each one that's gained.
pub spec fn is_faithful(cover: Cover, original: Query) -> Bool {
  every article: Article {
    if holds(original, article) {
      finds(cover.searches, article)
    } else {
      not finds(cover.searches, article) or accounts_for(cover.widenings, article)
    }
  }
}

// True if any catalog that can run the original can run the searches too.
pub spec fn needs_no_more(cover: Cover, original: Query) -> Bool {
  every catalog: Catalog {
    if can_run(catalog, original) { can_run_all(catalog, cover.searches) }
  }
}

// True if each widening is about the original, and is put down to its length.
spec fn stays_on_topic(widenings: [Widening], original: Query) -> Bool {
  (every widening in widenings { widening.reason.is_length() })
    and every catalog: Catalog { all_loosen(widenings, original, catalog) }
}

// True if nothing is widened, and there's at most a search for each combination.
spec fn is_multiplied_out(cover: Cover, original: Query) -> Bool {
  cover.widenings.is_empty() and cover.searches.size <= combination_count(original)
}

fn split(query: Query, limits: Limits) -> Cover {
  claim is_faithful(result, query) and needs_no_more(result, query)
  claim all_fit(result.searches, limits)
  claim stays_on_topic(result.widenings, query)
  claim if can_be_dealt(query, limits.length) { result.widenings.is_empty() }
  claim if limits.can_multiply_out(query) { is_multiplied_out(result, query) }

  if is_everything(query) or limits.fits(query) { return Cover { searches: [query] } }

  cover = match query {
    :test(:phrase(phrase)) if phrase.size > 1 =>
      split_wider(query, stand_ins.each_word(phrase), limits)
    :test(:near(left, right, _)) =>
      split_wider(query, all_of([:test(:phrase(left)), :test(:phrase(right))]), limits)
    :test(_) | :without(:test(_)) => left_out(query, :too_long)
    :near_groups(groups) => split_groups(groups, limits)
    :without(group) => split(opposite(group), limits)
    :all_of(parts) => split_all(parts, limits)
    :one_of(choices) => split_choices(choices, limits)
  }

  prove stays_on_topic(cover.widenings, query)
  prove if can_be_dealt(query, limits.length) or limits.can_multiply_out(query) {
    not holds(query, Article { words: [], subjects: [] })
      and not finds(cover.searches, Article { words: [], subjects: [] })
  }

  // If nothing is left of the query, one line of the report can say so.
  if cover.searches.any(is_everything) { left_out(query, :too_long) } else { cover }
}

fn left_out(query: Query, reason: Reason) -> Cover {
  proved require reason.is_length()
  claim is_faithful(result, query) and needs_no_more(result, query)
  claim result.searches is [only] and is_everything(only)
  claim stays_on_topic(result.widenings, query)

  Cover {
    searches: [everything()],
    widenings: [Widening { original: query, replacement: everything(), reason }],
  }
}

fn split_wider(original: Query, replacement: Query, limits: Limits) -> Cover {
  claim if every article: Article {
    if holds(original, article) { holds(replacement, article) }
  } {
    is_faithful(result, original)
  }

  claim needs_no_more(result, replacement)
  claim all_fit(result.searches, limits)
  claim if implies(original, true, replacement)
      and every catalog: Catalog { asks_no_more(replacement, original, catalog) } {
    stays_on_topic(result.widenings, original)
  }

  cover = split(replacement, limits)
  Cover {
    ..cover,
    widenings: [Widening { original, replacement, reason: :too_long }] + cover.widenings,
  }
}

fn split_choices(choices: List<Query>, limits: Limits) -> Cover {
  claim is_faithful(result, :one_of(choices)) and needs_no_more(result, :one_of(choices))
  claim all_fit(result.searches, limits)
  claim stays_on_topic(result.widenings, :one_of(choices))
  claim if can_be_dealt(:one_of(choices), limits.length) { result.widenings.is_empty() }
  claim if limits.can_multiply_out(:one_of(choices)) { is_multiplied_out(result, :one_of(choices)) }

  covers = choices.map(choice => split(choice, limits))

  // What's claimed of the whole OR holds of each choice. Without this, the proof takes a long
  // search.
  prove every i in 0..choices.size {
    is_faithful(covers[i], choices[i])
      and needs_no_more(covers[i], choices[i])
      and stays_on_topic(covers[i].widenings, choices[i])
  }

  Cover {
    searches: pack(searches_of(covers), limits),
    widenings: covers.flat_map(cover => cover.widenings),
  }
}

fn split_groups(groups: Groups, limits: Limits) -> Cover {
  claim is_faithful(result, :near_groups(groups)) and needs_no_more(result, :near_groups(groups))
  claim all_fit(result.searches, limits)
  claim stays_on_topic(result.widenings, :near_groups(groups))
  claim if can_be_dealt(:near_groups(groups), limits.length) { result.widenings.is_empty() }

  pieces = dealing.deal(groups, limits.inner_length())
  proof pieces_stand_for_groups(groups, pieces, limits.length)
  split_choices(pieces, limits)
}

// Joins neighboring pieces with OR, for as long as they fit.
fn pack(pieces: [Query], limits: Limits) -> List<Query> {
  claim every article: Article { finds(result, article) == finds(pieces, article) }
  claim every catalog: Catalog {
    if can_run_all(catalog, pieces) { can_run_all(catalog, result) }
  }

  claim if all_fit(pieces, limits) { all_fit(result, limits) }
  claim result.size <= pieces.size

  length = limits.inner_length()
  var searches = List<Query>(), start = 0
  while start < pieces.size {
    // Each piece before `start` is in one of the searches, and nothing else is.
    invariant every article: Article { finds(searches, article) == finds(pieces[..start], article) }

    end = start + count_that_fit(pieces[start..], length)
    searches.push(one_of(pieces[start..end]))
    start = end
  }

  searches
}

// The first piece was made to fit by itself.
fn count_that_fit(pieces: [Query], length: Int) -> Size {
  require pieces.size > 0
  claim 1 <= result <= pieces.size
  claim result == 1 or pieces[..result].sum(choice_length_with_sign) - or_sign_length <= length

  var used = printing.choice_length(pieces[0])
  for count in 1..pieces.size {
    invariant used == pieces[..count].sum(choice_length_with_sign) - or_sign_length
      and (count == 1 or used <= length)

    used += or_sign_length + printing.choice_length(pieces[count])
    if used > length { return count }
  }

  pieces.size
}

fn split_all(parts: List<Query>, limits: Limits) -> Cover {
  claim is_faithful(result, :all_of(parts)) and needs_no_more(result, :all_of(parts))
  claim all_fit(result.searches, limits)
  claim stays_on_topic(result.widenings, :all_of(parts))
  claim if limits.can_multiply_out(:all_of(parts)) { is_multiplied_out(result, :all_of(parts)) }

  cover = split_and(parts, limits)
  Cover { searches: cover.searches, widenings: cover.widenings_by_part.flat_map(each => each) }
}

pub fn split_and(parts: [Query], limits: Limits) -> AndCover {
  claim result.widenings_by_part.size == parts.size and all_fit(result.searches, limits)
  claim every catalog: Catalog {
    if can_run_all(catalog, parts) { can_run_all(catalog, result.searches) }
  }

  // No article is lost, and a part's own widenings account for any that doesn't meet it.
  claim every article: Article {
    if every part in parts { holds(part, article) } { finds(result.searches, article) }
  }

  claim every article: Article {
    every i in 0..parts.size {
      if finds(result.searches, article) and not holds(parts[i], article) {
        accounts_for(result.widenings_by_part[i], article)
      }
    }
  }

  claim every i in 0..parts.size { stays_on_topic(result.widenings_by_part[i], parts[i]) }

  // What fits is left as it is.
  claim if limits.fits(all_of(parts)) {
    result.searches is [only]
      and only == all_of(parts)
      and every each in result.widenings_by_part { each.is_empty() }
  }

  claim if parts.size > 0 and can_be_dealt(parts[0], limits.length) {
    result.widenings_by_part[0].is_empty()
  }

  claim if limits.can_multiply_parts(parts) {
    result.searches.size <= product_of(parts.map(part => combination_count(part)))
      and every each in result.widenings_by_part { each.is_empty() }
  }

  whole = all_of(parts)
  if limits.fits(whole) {
    return AndCover { searches: [whole], widenings_by_part: parts.map(_ => List<Widening>()) }
  }

  covers = split_parts(parts, limits)
  proof product_is_bounded(counts_of(covers), parts.map(part => combination_count(part)))
  AndCover { searches: multiply(covers), widenings_by_part: covers.map(cover => cover.widenings) }
}

// Splits each part of an AND, so that a search with a piece of every part is short enough.
fn split_parts(parts: [Query], limits: Limits) -> List<Cover> {
  claim result.size == parts.size
  claim every i in 0..parts.size {
    is_faithful(result[i], parts[i]) and needs_no_more(result[i], parts[i])
  }

  claim every i in 0..parts.size { stays_on_topic(result[i].widenings, parts[i]) }
  claim fit_together(result, limits)
  claim if parts.size > 0 and can_be_dealt(parts[0], limits.length) {
    result[0].widenings.is_empty()
  }

  claim if limits.can_multiply_parts(parts) {
    every i in 0..parts.size { is_multiplied_out(result[i], parts[i]) }
  }

  shares = sharing.shares(parts, limits)
  var covers = List<Cover>(), combinations = 1
  for at, part in parts {
    invariant covers.size == at and every i in 0..at { keeps_to(covers[i], shares[i]) }

    invariant if at == 0 {
      combinations == 1
    } else {
      not can_be_dealt(parts[0], limits.length) or covers[0].widenings.is_empty()
    }

    invariant combinations == product_of(counts_of(covers))
    invariant if limits.can_multiply_parts(parts) {
      every i in 0..at { is_multiplied_out(covers[i], parts[i]) }
    }

    var cover = match shares[at] {
      _ if is_everything(part) => Cover { searches: [part] }
      :room(room) => split(part, room)
      :left_out(reason) => left_out(part, reason)
    }

    proof stays_few_enough(covers, cover, parts, limits)

    // The shares rest on an estimate, which can be far too low for a part with ANDs inside.
    if not limits.allows([combinations, cover.searches.size]) {
      cover = left_out(part, :too_many_searches)
    }

    combinations *= cover.searches.size
    covers.push(cover)
  }

  proof shares_add_up(covers, shares, limits)
  covers
}

// Returns an AND for every way to take one search from each cover.
fn multiply(covers: [Cover]) -> List<Query> {
  claim every article: Article {
    finds(result, article) == every cover in covers { finds(cover.searches, article) }
  }

  claim every catalog: Catalog {
    if every cover in covers { can_run_all(catalog, cover.searches) } {
      can_run_all(catalog, result)
    }
  }

  claim max_length_with_sign(result) <= covers.sum(cover => max_length_with_sign(cover.searches))
  claim if covers.count(cover => max_length_with_sign(cover.searches) > 0) == 0 {
    max_length_with_sign(result) == 0
  }

  claim every limits: Limits {
    if has_one_part(covers, limits) { all_fit(result, limits) }
  }

  claim result.size == product_of(counts_of(covers))

  proof product_in_two(counts_of(covers), covers.size / 2)
  match covers {
    [] => [everything()]
    [only] => only.searches
    else => pair_up(multiply(covers[..covers.size / 2]), multiply(covers[covers.size / 2..]))
  }
}

fn pair_up(lefts: [Query], rights: [Query]) -> List<Query> {
  claim every article: Article {
    finds(result, article) == (finds(lefts, article) and finds(rights, article))
  }

  claim every catalog: Catalog {
    if can_run_all(catalog, lefts) and can_run_all(catalog, rights) { can_run_all(catalog, result) }
  }

  claim result.size == lefts.size * rights.size
  claim max_length_with_sign(result) <= max_length_with_sign(lefts) + max_length_with_sign(rights)
  claim every limits: Limits {
    if (max_length_with_sign(lefts) == 0 and all_fit(rights, limits))
        or (max_length_with_sign(rights) == 0 and all_fit(lefts, limits)) {
      all_fit(result, limits)
    }
  }

  lefts.flat_map(left => rights.map(right => all_of([copy left, right])))
}

fn searches_of(covers: [Cover]) -> List<Query> {
  claim every article: Article {
    finds(result, article) == any cover in covers { finds(cover.searches, article) }
  }

  claim every catalog: Catalog {
    if every cover in covers { can_run_all(catalog, cover.searches) } {
      can_run_all(catalog, result)
    }
  }

  claim every limits: Limits {
    if every cover in covers { all_fit(cover.searches, limits) } { all_fit(result, limits) }
  }

  claim result.size == covers.sum(cover => cover.searches.size)

  covers.flat_map(cover => cover.searches)
}
