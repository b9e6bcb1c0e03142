// Works out each catalog's searches, and the one local filter for all of their results.
import ./adapting
import ./catalogs { Catalog, allowed_length, can_run, runs_no_stop_word }
import ./fallbacks { is_fetched }
import ./logic
import ./printing { printed_length }
import ./query { Article, Query, Term, holds, mentions }
import ./sharing { Limits, can_be_dealt }
import ./splitting { can_run_all, finds }
import ./widening { Widening, accounts_for, all_loosen }

pub data Plan { translations: List<Translation>, filter: Query }

pub data Translation {
  catalog: Catalog,
  searches: List<Query>,
  widenings: List<Widening>,
  is_part_widened: List<Bool>,  // for each of the parts that the original joins with AND
}

pub fn plan(original: Query, catalogs: [Catalog], max_combinations: Int) -> Plan {
  // Each catalog gets searches that it can run.
  claim result.translations.map(translation => translation.catalog) == catalogs
  claim every translation in result.translations {
    can_run_all(translation.catalog, translation.searches)
  }

  // No catalog is sent one of its stop words, other than as a stem.
  claim every translation in result.translations {
    every search in translation.searches {
      every term: Term {
        if mentions(search, term) and translation.catalog.stop_words.words.has(term.word) {
          term.is_stem
        }
      }
    }
  } by {
    if not term.is_stem { runs_no_stop_word(translation.catalog, search, term) }
  }

  // Each search is short enough, as it's printed.
  claim every translation in result.translations {
    every search in translation.searches {
      printing.text(search).char_count() <= allowed_length(translation.catalog)
    }
  }

  // No article is lost.
  claim every translation in result.translations {
    every article: Article {
      if holds(original, article) { finds(translation.searches, article) }
    }
  }

  // The filter restores the meaning. As that's so for each catalog alone, it doesn't matter which
  // catalogs hold which articles.
  claim every translation in result.translations {
    every article: Article {
      (finds(translation.searches, article) and holds(result.filter, article))
        == holds(original, article)
    }
  }

  // Every widening is reported, and is about this search. Each part of it that a fetched article
  // doesn't meet has a widening of its own that lets the article through.
  claim every translation in result.translations {
    all_loosen(translation.widenings, original, translation.catalog)
      and every part in logic.parts_of(original) { explains(translation, part) }
  }

  // Nothing is widened without need.
  claim every translation in result.translations {
    is_no_wider_than_needed(translation, logic.parts_of(original))
  }

  // Nothing is widened for length if the rewritten search fits whole, or can be multiplied out.
  // However long it is, it doesn't shrink to `*` while its first part can be dealt out.
  claim every translation in result.translations {
    if rewritten(logic.parts_of(original), translation.catalog) returns stand_ins {
      (if logic.all_of(stand_ins) returns whole { keeps_if_whole(translation, whole) })
        and keeps_if_multiplied(translation, stand_ins, max_combinations)
        and (stand_ins.is_empty() or keeps_if_dealt(translation, stand_ins[0]))
    }
  }

  // A catalog that can run the search gets it as one search, with no widening.
  claim every translation in result.translations {
    if can_run(translation.catalog, original)
        and printed_length(original) <= allowed_length(translation.catalog) {
      translation.searches.size == 1 and translation.widenings.is_empty()
    }
  }

  parts = logic.parts_of(original)
  proof logic.rejoined_length(original)
  translations = catalogs.map(catalog => translate(parts, catalog, max_combinations))
  Plan { translations, filter: local_filter(parts, translations) }
}

spec fn is_cut_short(widenings: [Widening]) -> Bool {
  any widening in widenings { widening.reason.is_length() }
}

// Returns each part's stand-in. Only claims call this, and those of `adapt` say what a stand-in
// finds.
fn rewritten(parts: [Query], catalog: Catalog) -> List<Query> {
  // A part that the catalog can run stands for itself, so what's claimed of stand-ins covers it.
  claim result.size == parts.size and every at, part in parts {
    if can_run(catalog, part) { result[at] == part }
  }

  parts.map(part => adapting.adapt(part, catalog)).map(part => part.query)
}

// True if every reason is so of the catalog, and unless one is its length limit, the searches find
// just what README.md's table says.
spec fn is_no_wider_than_needed(translation: Translation, parts: [Query]) -> Bool {
  catalog = translation.catalog
  (every widening in translation.widenings { widening.reason.applies_to(catalog) })
    and (is_cut_short(translation.widenings) or every article: Article {
      finds(translation.searches, article)
        == every part in parts { is_fetched(catalog, part, true, article) }
    })
}

// True if there's one search and nothing is widened for length, or else the whole doesn't fit.
spec fn keeps_if_whole(translation: Translation, whole: Query) -> Bool {
  printed_length(whole) > allowed_length(translation.catalog)
    or (translation.searches.size == 1 and not is_cut_short(translation.widenings))
}

// True if the searches find only what meets the part, or else it can't be dealt out to fit.
spec fn keeps_if_dealt(translation: Translation, part: Query) -> Bool {
  not can_be_dealt(part, allowed_length(translation.catalog)) or every article: Article {
    if finds(translation.searches, article) { holds(part, article) }
  }
}

// True if nothing is widened for length, or else the parts can't be multiplied out within the
// limits.
spec fn keeps_if_multiplied(
  translation: Translation,
  parts: [Query],
  max_combinations: Int,
) -> Bool {
  length = allowed_length(translation.catalog)
  not Limits { length, max_combinations }.can_multiply_parts(parts)
    or not is_cut_short(translation.widenings)
}

// True if each fetched article that misses the part is let through by a widening of that part.
spec fn explains(translation: Translation, part: Query) -> Bool {
  every article: Article {
    if finds(translation.searches, article) and not holds(part, article) {
      any widening in translation.widenings {
        widening.loosens(part, translation.catalog) and widening.lets_through(article)
      }
    }
  }
}

// True if the searches find only articles that meet each part that isn't marked as widened.
spec fn enforces_the_rest(translation: Translation, parts: [Query]) -> Bool {
  translation.is_part_widened.size == parts.size and every article: Article {
    every i in 0..parts.size {
      if finds(translation.searches, article) and not translation.is_part_widened[i] {
        holds(parts[i], article)
      }
    }
  }
}

fn translate(parts: [Query], catalog: Catalog, max_combinations: Int) -> Translation {
  claim result.catalog == catalog and can_run_all(catalog, result.searches)
  claim every search in result.searches { printed_length(search) <= allowed_length(catalog) }

  claim enforces_the_rest(result, parts)
  claim every article: Article {
    if every part in parts { holds(part, article) } { finds(result.searches, article) }
  }

  claim every part in parts { explains(result, part) }
  claim every widening in result.widenings {
    any part in parts { widening.loosens(part, catalog) }
  }

  claim is_no_wider_than_needed(result, parts)

  claim if can_run_all(catalog, parts)
      and printed_length(logic.all_of(parts)) <= allowed_length(catalog) {
    result.searches.size == 1 and result.widenings.is_empty()
  }

  claim if rewritten(parts, catalog) returns stand_ins {
    (if logic.all_of(stand_ins) returns whole { keeps_if_whole(result, whole) })
      and keeps_if_multiplied(result, stand_ins, max_combinations)
      and (stand_ins.is_empty() or keeps_if_dealt(result, stand_ins[0]))
  }

  limits = Limits { length: catalog.length_limit(), max_combinations }
  adapted = parts.map(part => adapting.adapt(part, catalog))
  queries = adapted.map(part => part.query)
  cover = splitting.split_and(queries, limits)
  prove every i in 0..parts.size { adapting.is_forced(adapted[i], parts[i], catalog) }
  prove every i in 0..parts.size {
    every widening in cover.widenings_by_part[i] {
      widening.reason.is_length() and catalog.max_length is not none
    }
  }

  widenings_by_part =
    List.filled_by(parts.size, i => adapted[i].widenings + cover.widenings_by_part[i])
  widenings = widenings_by_part.flat_map(each => each)
  prove every i in 0..parts.size { all_loosen(widenings_by_part[i], parts[i], catalog) }

  // A widening gives the length as its reason just if it came of splitting.
  prove every i in 0..parts.size {
    every widening in cover.widenings_by_part[i] { widenings.has(widening) }
  }

  prove every widening in widenings {
    any i in 0..parts.size {
      adapted[i].widenings.has(widening) or cover.widenings_by_part[i].has(widening)
    }
  }

  prove every i in 0..parts.size {
    cover.widenings_by_part[i].is_empty() or is_cut_short(widenings)
  }

  prove if every each in cover.widenings_by_part { each.is_empty() } { not is_cut_short(widenings) }
  prove every widening in widenings { widening.reason.applies_to(catalog) }

  // A fetched article that misses a part is let through by one of that part's own widenings.
  prove every i in 0..parts.size {
    every widening in widenings_by_part[i] { widenings.has(widening) }
  }

  prove every article: Article {
    every i in 0..parts.size {
      if finds(cover.searches, article) and not holds(parts[i], article) {
        accounts_for(widenings_by_part[i], article)
      }
    }
  }

  // Length aside, the searches find just what the stand-ins do.
  prove every article: Article {
    every i in 0..parts.size {
      holds(queries[i], article) == is_fetched(catalog, parts[i], true, article)
    }
  }

  prove every article: Article {
    is_cut_short(widenings)
      or finds(cover.searches, article) == every query in queries { holds(query, article) }
  }

  prove if can_run_all(catalog, parts) { queries == parts }

  Translation {
    catalog,
    searches: cover.searches,
    widenings,
    is_part_widened: widenings_by_part.map(each => not each.is_empty()),
  }
}

// The filter needs only the parts that were widened for some catalog.
fn local_filter(parts: [Query], translations: [Translation]) -> Query {
  require every translation in translations { translation.is_part_widened.size == parts.size }
  claim every article: Article {
    holds(result, article) == every i in 0..parts.size {
      if translations.any(translation => translation.is_part_widened[i]) {
        holds(parts[i], article)
      }
    }
  }

  logic.all_of(
    List.filled_by(
      parts.size,
      i => if translations.any(translation => translation.is_part_widened[i]) {
        parts[i]
      } else {
        logic.everything()
      },
    )
  )
}
