// Rewrites a query so that it uses only what a catalog has.
import ./catalogs { Catalog, can_run, lacks, refuses_a_word }
import ./fallbacks { is_fetched, needs_no_fallback }
import ./logic { all_of, everything, is_everything, one_of, opposite, pairs_of, without }
import ./query { Article, Groups, Query, Test, holds }
import ./stand_ins
import ./widening { Reason, Widening, accounts_for, all_loosen, asks_no_more }

pub data Adapted { query: Query, widenings: List<Widening> = [] }

// True if no article is lost, and a widening accounts for each one that's gained.
pub spec fn is_faithful(adapted: Adapted, original: Query) -> Bool {
  every article: Article {
    if holds(original, article) {
      holds(adapted.query, article)
    } else {
      not holds(adapted.query, article) or accounts_for(adapted.widenings, article)
    }
  }
}

// True if the widenings are about the original, as any later ones of the adapted query will be.
pub spec fn stays_on_topic(adapted: Adapted, original: Query, catalog: Catalog) -> Bool {
  all_loosen(adapted.widenings, original, catalog)
    and asks_no_more(adapted.query, original, catalog)
}

// True if the query is widened just as far as the catalog's lacks call for, and for true reasons.
pub spec fn is_forced(adapted: Adapted, original: Query, catalog: Catalog) -> Bool {
  (every each in adapted.widenings {
    each.reason.applies_to(catalog) and not each.reason.is_length()
  })
    and every article: Article {
      holds(adapted.query, article) == is_fetched(catalog, original, true, article)
    }
}

pub fn adapt(query: Query, catalog: Catalog) -> Adapted {
  claim is_faithful(result, query)
  claim stays_on_topic(result, query, catalog)
  claim is_forced(result, query, catalog)
  claim can_run(catalog, result.query)
  claim if can_run(catalog, query) { result.query == query and result.widenings.is_empty() }

  if catalog.supports(query) {
    proof needs_no_fallback(catalog, query, true)
    return Adapted { query }
  }

  match query {
    :test(test) => adapt_test(test, catalog)
    :near_groups(groups) => adapt_groups(groups, catalog)
    :without(:test(test)) => adapt_exclusion(test, catalog)
    :without(:near_groups(groups)) => adapt_excluded_groups(groups, catalog)
    :without(group) => adapt(opposite(group), catalog)
    :all_of(parts) => adapt_parts(parts, catalog)
    :one_of(choices) => adapt_choices(choices, catalog)
  }
}

fn adapt_parts(parts: List<Query>, catalog: Catalog) -> Adapted {
  claim is_faithful(result, :all_of(parts))
  claim stays_on_topic(result, :all_of(parts), catalog)
  claim is_forced(result, :all_of(parts), catalog)
  claim can_run(catalog, result.query)

  adapted = parts.map(part => adapt(part, catalog))
  prove every i in 0..parts.size {
    is_faithful(adapted[i], parts[i])
      and stays_on_topic(adapted[i], parts[i], catalog)
      and is_forced(adapted[i], parts[i], catalog)
  }

  Adapted {
    query: all_of(adapted.map(part => part.query)),
    widenings: adapted.flat_map(part => part.widenings),
  }
}

fn adapt_choices(choices: List<Query>, catalog: Catalog) -> Adapted {
  claim is_faithful(result, :one_of(choices))
  claim stays_on_topic(result, :one_of(choices), catalog)
  claim is_forced(result, :one_of(choices), catalog)
  claim can_run(catalog, result.query)

  adapted = choices.map(choice => adapt(choice, catalog))
  prove every i in 0..choices.size {
    is_faithful(adapted[i], choices[i])
      and stays_on_topic(adapted[i], choices[i], catalog)
      and is_forced(adapted[i], choices[i], catalog)
  }

  query = one_of(adapted.map(choice => choice.query))
  widenings = adapted.flat_map(choice => choice.widenings)
  if not is_everything(query) { return Adapted { query, widenings } }

  // The loss of a whole OR costs the most, and is easy to miss among the widenings that caused it.
  whole = Widening { original: :one_of(choices), replacement: query, reason: :open_choice }
  Adapted { query, widenings: widenings + [whole] }
}

fn adapt_test(test: Test, catalog: Catalog) -> Adapted {
  proved require lacks(catalog, test)
  claim is_faithful(result, :test(test))
  claim stays_on_topic(result, :test(test), catalog)
  claim is_forced(result, :test(test), catalog)
  claim can_run(catalog, result.query)

  if stand_ins.equivalent(test, catalog) is some(same) { return Adapted { query: same } }
  widened(:test(test), stand_ins.wider(test, catalog), shortfall(test, catalog))
}

fn adapt_groups(groups: Groups, catalog: Catalog) -> Adapted {
  claim is_faithful(result, :near_groups(groups))
  claim stays_on_topic(result, :near_groups(groups), catalog)
  claim is_forced(result, :near_groups(groups), catalog)
  claim can_run(catalog, result.query)

  if groups_shortfall(groups, catalog) is some(reason)
      and stand_ins.keeps_no_pair(groups, catalog) {
    return widened(:near_groups(groups), stand_ins.wider_groups(groups, catalog), reason)
  }

  adapt(:one_of(pairs_of(groups)), catalog)
}

fn adapt_excluded_groups(groups: Groups, catalog: Catalog) -> Adapted {
  claim is_faithful(result, :without(:near_groups(groups)))
  claim stays_on_topic(result, :without(:near_groups(groups)), catalog)
  claim is_forced(result, :without(:near_groups(groups)), catalog)
  claim can_run(catalog, result.query)

  adapt(:without(:one_of(pairs_of(groups))), catalog)
}

fn adapt_exclusion(test: Test, catalog: Catalog) -> Adapted {
  proved require lacks(catalog, test) or not catalog.exclusions
  claim is_faithful(result, :without(:test(test)))
  claim stays_on_topic(result, :without(:test(test)), catalog)
  claim is_forced(result, :without(:test(test)), catalog)
  claim can_run(catalog, result.query)

  original = Query.without(:test(test))
  if not catalog.exclusions { return widened(original, everything(), :no_exclusions) }
  if not catalog.allows_every_star(test) {
    plainer = adapt(:without(:test(stand_ins.drop_stars(test, catalog))), catalog)
    return widened(original, plainer.query, shortfall(test, catalog))
  }

  if stand_ins.equivalent(test, catalog) is some(same) { return Adapted { query: without(same) } }
  replacement = stand_ins.narrower(test, catalog).map(without) else everything()
  widened(original, replacement, shortfall(test, catalog))
}

// Says why a catalog lacks a test.
fn shortfall(test: Test, catalog: Catalog) -> Reason {
  if catalog.finds_stop_word_in_test(test) { return :stop_word }
  if not catalog.allows_every_star(test) { return star_shortfall(test, catalog) }
  match test {
    :phrase(_) => :no_phrases
    :near(_, _, _) if catalog.max_near is none => :no_proximity
    :near(left, right, _) if catalog.has_phrase(left) and catalog.has_phrase(right) => :gap_too_wide
    :near(_, _, _) => :no_phrases
    :subject(_) | :subject_tree(_, _) => :no_subjects
  }
}

fn star_shortfall(test: Test, catalog: Catalog) -> Reason {
  match test {
    _ if catalog.truncation is none => :no_truncation
    :phrase(phrase) if phrase.any(term => catalog.is_too_short(term)) => :stem_too_short
    :near(left, right, _) if (left + right).any(term => catalog.is_too_short(term)) =>
      :stem_too_short
    else => :star_not_alone
  }
}

// Returns the reason to give if the groups become an AND: a stop word, or else a lack of reach.
// They become one only if `keeps_no_pair` agrees. Any other lack is left to their pairs.
fn groups_shortfall(groups: Groups, catalog: Catalog) -> Reason? {
  claim if result is some(:stop_word) {
    any choice in groups.lefts + groups.rights { refuses_a_word(catalog, :phrase(choice)) }
  } else {
    (result is none) == catalog.reaches(groups.gap)
  }

  if groups.lefts.any(left => catalog.finds_stop_word_in_phrase(left))
      or groups.rights.any(right => catalog.finds_stop_word_in_phrase(right)) {
    return :stop_word
  }

  if catalog.reaches(groups.gap) { return none }
  if catalog.max_near is none { :no_proximity } else { :gap_too_wide }
}

fn widened(original: Query, replacement: Query, reason: Reason) -> Adapted {
  Adapted { query: replacement, widenings: [Widening { original, replacement, reason }] }
}
