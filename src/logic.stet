// Builds queries with AND, OR and NOT, leaving out brackets and parts that add nothing.
import ./catalogs { Catalog, can_run }
import ./fallbacks { is_fetched }
import ./printing {
  and_sign_length, choice_length_with_sign, operand_brackets, or_sign_length, part_length_with_sign,
  printed_length,
}
import ./query { Article, Groups, Query, Test, holds }
import ./widening { asks_for, asks_no_more, is_made_of }

pub fn everything() -> Query { :all_of([]) }

pub fn is_everything(query: Query) -> Bool { query is :all_of(parts) and parts.is_empty() }

// Returns the parts that a query joins with AND. Any other query is its own single part.
pub fn parts_of(query: Query) -> List<Query> {
  claim every article: Article {
    holds(query, article) == every part in result { holds(part, article) }
  }

  claim every catalog: Catalog {
    can_run(catalog, query) == every part in result { can_run(catalog, part) }
  }

  claim every catalog: Catalog {
    every article: Article {
      is_fetched(catalog, query, true, article)
        == every part in result { is_fetched(catalog, part, true, article) }
    }
  }

  if query is :all_of(parts) { parts } else { [query] }
}

fn choices_of(query: Query) -> List<Query> {
  claim every article: Article {
    holds(query, article) == any choice in result { holds(choice, article) }
  }

  claim every catalog: Catalog {
    every article: Article {
      is_fetched(catalog, query, true, article)
        == any choice in result { is_fetched(catalog, choice, true, article) }
    }
  }

  if query is :one_of(choices) { choices } else { [query] }
}

// Returns a NEAR for each pair, with all those of the first left choice first.
pub fn pairs_of(groups: Groups) -> List<Query> {
  claim result == groups.pairs().map(pair => Query.test(pair))
  claim every article: Article {
    holds(:one_of(result), article) == holds(:near_groups(groups), article)
  }

  claim every catalog: Catalog {
    asks_no_more(:one_of(result), :near_groups(groups), catalog)
      and asks_no_more(:without(:one_of(result)), :without(:near_groups(groups)), catalog)
  }

  groups.lefts
    .flat_map(left => groups.rights.map(right => Test.near(copy left, right, groups.gap)))
    .map(pair => Query.test(pair))
}

spec fn is_piece_of(piece: Query, queries: [Query]) -> Bool {
  any query in queries {
    piece == query
      or (query is :all_of(parts) and parts.has(piece))
      or (query is :one_of(choices) and choices.has(piece))
  }
}

pub fn all_of(parts: [Query]) -> Query {
  claim every article: Article {
    holds(result, article) == every part in parts { holds(part, article) }
  }

  claim every catalog: Catalog {
    if every part in parts { can_run(catalog, part) } { can_run(catalog, result) }
  }

  claim every catalog: Catalog {
    every article: Article {
      is_fetched(catalog, result, true, article)
        == every part in parts { is_fetched(catalog, part, true, article) }
    }
  }

  claim is_made_of(result, parts)
  claim part_length_with_sign(result) <= parts.sum(part_length_with_sign)

  claim if parts is [only] and only is not :all_of(_) { result == only }

  // Beside `*`, a part needs no brackets.
  claim if parts is [left, right] {
    (not is_everything(left) or printed_length(result) <= printed_length(right))
      and (not is_everything(right) or printed_length(result) <= printed_length(left))
  }

  var flat = List<Query>()
  for at, part in parts {
    invariant flat.sum(each => printed_length(each) + operand_brackets(each) + and_sign_length)
      == parts[..at].sum(part_length_with_sign)
    invariant if at == 1 { flat == parts_of(parts[0]) }
    invariant if at == 2 { flat == parts_of(parts[0]) + parts_of(parts[1]) }
    invariant every article: Article {
      (every each in flat { holds(each, article) })
        == every each in parts[..at] { holds(each, article) }
    }

    invariant every each in flat { is_piece_of(each, parts) }

    invariant every catalog: Catalog {
      every article: Article {
        (every each in flat { is_fetched(catalog, each, true, article) })
          == every each in parts[..at] { is_fetched(catalog, each, true, article) }
      }
    }

    flat.append(parts_of(part))
  }

  if flat is [only] { only } else { :all_of(flat) }
}

pub fn one_of(choices: [Query]) -> Query {
  claim every article: Article {
    holds(result, article) == any choice in choices { holds(choice, article) }
  }

  claim every catalog: Catalog {
    if every choice in choices { can_run(catalog, choice) } { can_run(catalog, result) }
  }

  claim every catalog: Catalog {
    every article: Article {
      is_fetched(catalog, result, true, article)
        == any choice in choices { is_fetched(catalog, choice, true, article) }
    }
  }

  claim is_made_of(result, choices)
  claim if choices.size > 0 {
    is_everything(result)
      or printed_length(result) <= choices.sum(choice_length_with_sign) - or_sign_length
  }

  // A choice that's alone needs no brackets.
  claim if choices is [only] {
    printed_length(result) <= printed_length(only)
      and part_length_with_sign(result) <= part_length_with_sign(only)
  }

  var flat = List<Query>()
  for at, choice in choices {
    invariant flat.sum(choice_length_with_sign) <= choices[..at].sum(choice_length_with_sign)
    invariant if at > 0 {
      choices[..at].sum(choice_length_with_sign) >= 9 or flat.size > 0
    }

    invariant if at == 1 {
      flat == choices_of(choices[0]) and not is_everything(choices[0])
    }

    invariant every article: Article {
      (any each in flat { holds(each, article) })
        == any each in choices[..at] { holds(each, article) }
    }

    invariant every each in flat { is_piece_of(each, choices) }

    invariant every catalog: Catalog {
      every article: Article {
        (any each in flat { is_fetched(catalog, each, true, article) })
          == any each in choices[..at] { is_fetched(catalog, each, true, article) }
      }
    }

    if is_everything(choice) { return everything() }
    flat.append(choices_of(choice))
  }

  if flat is [only] { only } else { :one_of(flat) }
}

pub fn without(query: Query) -> Query {
  claim every article: Article { holds(result, article) == not holds(query, article) }
  claim every catalog: Catalog {
    every demand: Query {
      asks_for(result, true, demand, catalog) == asks_for(query, false, demand, catalog)
    }
  }

  claim every catalog: Catalog {
    every article: Article {
      is_fetched(catalog, result, true, article) == is_fetched(catalog, query, false, article)
    }
  }

  if query is :without(excluded) { excluded } else { :without(query) }
}

// Like `without`, but moves the NOT inside an AND, an OR or groups, by De Morgan's laws.
pub fn opposite(query: Query) -> Query {
  claim every article: Article { holds(result, article) == not holds(query, article) }
  claim every catalog: Catalog {
    if can_run(catalog, :without(query)) { can_run(catalog, result) }
  }

  claim every catalog: Catalog { asks_no_more(result, :without(query), catalog) }

  claim every catalog: Catalog {
    every article: Article {
      is_fetched(catalog, result, true, article) == is_fetched(catalog, query, false, article)
    }
  }

  match query {
    :test(_) | :without(_) => without(query)
    :near_groups(groups) => all_of(pairs_of(groups).map(without))
    :all_of(parts) => one_of(parts.map(without))
    :one_of(choices) => all_of(choices.map(without))
  }
}

// Taking an AND apart and joining it again makes it no longer.
pub proof fn rejoined_length(query: Query) {
  claim if parts_of(query) returns parts {
    if all_of(parts) returns whole { printed_length(whole) <= printed_length(query) }
  }

  if query is :all_of(parts) {
    prove parts.sum(part_length_with_sign)
      <= parts.sum(part => printed_length(part) + operand_brackets(part) + and_sign_length)
  }
}
