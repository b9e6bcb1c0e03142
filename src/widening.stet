// The record of a place where a catalog is asked for more than the librarian wanted.
import ./catalogs { Catalog, lacks }
import ./query { Article, Query, Test, follows, holds }

pub table Reason    | explanation: Str {
  no_phrases        | "the catalog has no phrases"
  no_proximity      | "the catalog has no NEAR"
  gap_too_wide      | "the catalog's NEAR doesn't reach that far"
  no_subjects       | "the catalog has no subjects"
  no_exclusions     | "the catalog has no NOT"
  no_truncation     | "the catalog has no truncation"
  stem_too_short    | "the stem is too short for the catalog"
  star_not_alone    | "the catalog can't truncate in a phrase or NEAR"
  stop_word         | "the catalog refuses a stop word"
  open_choice       | "one of these choices can't be searched for, so any article might meet it"
  too_long          | "it doesn't fit in the catalog's length limit"
  too_many_searches | "splitting it too would take more searches than --max-combinations allows"
}

pub data Widening { original: Query, replacement: Query, reason: Reason }

// True if the replacement finds the article, where the original would have stopped it.
pub spec fn Widening.lets_through(self, article: Article) -> Bool {
  holds(@replacement, article) and not holds(@original, article)
}

pub spec fn Reason.is_length(self) -> Bool { self is :too_long | :too_many_searches }

// True if the reason that's given is so of the catalog.
pub spec fn Reason.applies_to(self, catalog: Catalog) -> Bool {
  match self {
    :no_phrases => not catalog.phrases
    :no_proximity => catalog.max_near is none
    :gap_too_wide => catalog.max_near is not none
    :no_subjects => catalog.subjects is :unindexed
    :no_exclusions => not catalog.exclusions
    :no_truncation => catalog.truncation is none
    :stem_too_short => catalog.truncation is not none and catalog.min_stem > 1
    :star_not_alone => catalog.truncation is some(:words)
    :stop_word => not catalog.stop_words.words.is_empty()
    :open_choice => true  // It comes of other widenings, which give their own reasons.
    :too_long | :too_many_searches => catalog.max_length is not none
  }
}

// This says nothing of what the widenings are about, so it goes with `all_loosen`.
pub spec fn accounts_for(widenings: [Widening], article: Article) -> Bool {
  any widening in widenings { widening.lets_through(article) }
}

// True if it replaces something that the query asks for, with something that finds no less.
pub spec fn Widening.loosens(self, query: Query, catalog: Catalog) -> Bool {
  asks_for(query, true, @original, catalog) and implies(@original, true, @replacement)
}

pub spec fn all_loosen(widenings: [Widening], query: Query, catalog: Catalog) -> Bool {
  every widening in widenings { widening.loosens(query, catalog) }
}

// True if each article that meets the query meets the demand. If the query isn't wanted, as under
// a NOT, this is about those that don't meet it.
pub spec fn implies(query: Query, is_wanted: Bool, demand: Query) -> Bool {
  every article: Article {
    if holds(query, article) == is_wanted { holds(demand, article) }
  }
}

// True if the query implies the demand, or one of its pieces does, read under the NOTs above it.
// A widening's original needn't be written in the search, as "heart attack" also asks for attack.
pub spec fn asks_for(query: Query, is_wanted: Bool, demand: Query, catalog: Catalog) -> Bool {
  implies(query, is_wanted, demand) or match query {
    :test(test) => is_wanted and lacks(catalog, test) and one_way_implies(test, demand)
    :near_groups(groups) => any pair in groups.pairs() {
      implies(:test(pair), is_wanted, demand)
        or (is_wanted and lacks(catalog, pair) and one_way_implies(pair, demand))
    }
    :without(excluded) => asks_for(excluded, not is_wanted, demand, catalog)
    :all_of(parts) => any part in parts { asks_for(part, is_wanted, demand, catalog) }
    :one_of(choices) => any choice in choices { asks_for(choice, is_wanted, demand, catalog) }
  }
}

// A test that a catalog lacks may be spelled out as an OR of the ways to pass it.
spec fn one_way_implies(test: Test, demand: Query) -> Bool {
  match test {
    :near(left, right, gap) => (every article: Article {
      if follows(article.words, left, right, gap) { holds(demand, article) }
    })
      or every article: Article {
        if follows(article.words, right, left, gap) { holds(demand, article) }
      }
    :subject_tree(_, family) => any heading in family {
      every article: Article {
        if article.subjects.has(heading) { holds(demand, article) }
      }
    }
    :phrase(_) | :subject(_) => false
  }
}

// True if the rewriting asks for nothing that the original doesn't, so that whatever loosens it
// loosens the original.
pub spec fn asks_no_more(rewriting: Query, original: Query, catalog: Catalog) -> Bool {
  every demand: Query {
    if asks_for(rewriting, true, demand, catalog) { asks_for(original, true, demand, catalog) }
  }
}

// True if the group asks only for what it implies as a whole, or what one of the pieces asks for.
pub spec fn is_made_of(group: Query, pieces: [Query]) -> Bool {
  every catalog: Catalog {
    every is_wanted: Bool {
      every demand: Query {
        if asks_for(group, is_wanted, demand, catalog) {
          implies(group, is_wanted, demand)
            or any piece in pieces { asks_for(piece, is_wanted, demand, catalog) }
        }
      }
    }
  }
}
