// The record of a place where a catalog is asked for more than the librarian wanted.
import ./query { Article, Query, holds }

pub table Reason    | explanation: Str {
  no_phrases        | "the catalog has no phrases"
  no_proximity      | "the catalog has no NEAR"
  gap_too_wide      | "the catalog's NEAR doesn't reach that far"
  no_subjects       | "the catalog has no subjects"
  no_exclusions     | "the catalog has no NOT"
  open_choice       | "one of these choices can't be searched for, so any article might meet it"
  too_long          | "it doesn't fit in the catalog's length limit"
  too_many_searches | "splitting it too would take more searches than --max-combinations allows"
}

pub data Widening { original: Query, replacement: Query, reason: Reason }

// True if one of the widenings lets the article through, where the original would have stopped it.
pub spec fn accounts_for(widenings: [Widening], article: Article) -> Bool {
  any widening in widenings {
    holds(widening.replacement, article) and not holds(widening.original, article)
  }
}
