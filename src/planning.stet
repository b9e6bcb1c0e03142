// Works out each catalog's searches, and the one local filter for all of their results.
import ./adapting
import ./catalogs { Catalog }
import ./logic
import ./printing
import ./query { Article, Query, holds }
import ./sharing { Limits }
import ./splitting { can_run_all, finds }
import ./widening { Widening, accounts_for, all_loosen }

pub data Plan { translations: List<Translation>, filter: Query }

pub data Translation {
  catalog: Catalog,
  searches: List<Query>,
  widenings: List<Widening>,
  is_part_widened: List<Bool>,  // for each of the parts that the original joins with AND
}

pub fn plan(original: Query, catalogs: [Catalog], max_combinations: Int) -> Plan {
  // Each catalog gets searches that it can run.
  claim result.translations.map(translation => translation.catalog) == catalogs
  claim every translation in result.translations {
    can_run_all(translation.catalog, translation.searches)
  }

  // Each of them is short enough, as it's printed.
  claim every translation in result.translations {
    if translation.catalog.max_length is some(most) {
      every search in translation.searches { printing.text(search).char_count() <= most }
    }
  }

  // No article is lost.
  claim every translation in result.translations {
    every article: Article {
      if holds(original, article) { finds(translation.searches, article) }
    }
  }

  // The filter restores the meaning. As that's so for each catalog alone, it doesn't matter which
  // catalogs hold which articles.
  claim every translation in result.translations {
    every article: Article {
      (finds(translation.searches, article) and holds(result.filter, article))
        == holds(original, article)
    }
  }

  // Every widening is reported.
  claim every translation in result.translations {
    every article: Article {
      if finds(translation.searches, article) and not holds(original, article) {
        accounts_for(translation.widenings, article)
      }
    }
  }

  // What's reported is about this search. Each part of it that a fetched article doesn't meet has a
  // widening of its own that lets the article through.
  claim every translation in result.translations {
    all_loosen(translation.widenings, original, translation.catalog)
      and every part in logic.parts_of(original) { explains(translation, part) }
  }

  parts = logic.parts_of(original)
  translations = catalogs.map(catalog => translate(parts, catalog, max_combinations))
  Plan { translations, filter: local_filter(parts, translations) }
}

spec fn explains(translation: Translation, part: Query) -> Bool {
  every article: Article {
    if finds(translation.searches, article) and not holds(part, article) {
      any widening in translation.widenings {
        widening.loosens(part, translation.catalog) and widening.lets_through(article)
      }
    }
  }
}

// True if the searches find only articles that meet each part that isn't marked as widened.
spec fn enforces_the_rest(translation: Translation, parts: [Query]) -> Bool {
  translation.is_part_widened.size == parts.size and every article: Article {
    every i in 0..parts.size {
      if finds(translation.searches, article) and not translation.is_part_widened[i] {
        holds(parts[i], article)
      }
    }
  }
}

fn translate(parts: [Query], catalog: Catalog, max_combinations: Int) -> Translation {
  claim result.catalog == catalog and can_run_all(catalog, result.searches)
  claim if catalog.max_length is some(most) {
    every search in result.searches { printing.size(search) <= most }
  }

  claim enforces_the_rest(result, parts)
  claim every article: Article {
    if every part in parts { holds(part, article) } {
      finds(result.searches, article)
    } else {
      not finds(result.searches, article) or accounts_for(result.widenings, article)
    }
  }

  claim every part in parts { explains(result, part) }
  claim every widening in result.widenings {
    any part in parts { widening.loosens(part, catalog) }
  }

  limits = Limits { length: catalog.max_length else Int.max_value(), max_combinations }
  adapted = parts.map(part => adapting.adapt(part, catalog))
  product = splitting.split_and(adapted.map(part => part.query), limits)
  widenings_by_part =
    List.filled_by(parts.size, i => adapted[i].widenings + product.widenings_by_part[i])
  prove every i in 0..parts.size { all_loosen(widenings_by_part[i], parts[i], catalog) }
  Translation {
    catalog,
    searches: product.searches,
    widenings: widenings_by_part.flat_map(widenings => widenings),
    is_part_widened: widenings_by_part.map(widenings => not widenings.is_empty()),
  }
}

// The filter needs only the parts that were widened for some catalog.
fn local_filter(parts: [Query], translations: [Translation]) -> Query {
  require every translation in translations { translation.is_part_widened.size == parts.size }
  claim every article: Article {
    holds(result, article) == every i in 0..parts.size {
      if translations.any(translation => translation.is_part_widened[i]) {
        holds(parts[i], article)
      }
    }
  }

  logic.all_of(
    List.filled_by(
      parts.size,
      i => if translations.any(translation => translation.is_part_widened[i]) {
        parts[i]
      } else {
        logic.everything()
      },
    )
  )
}
