// Tries a plan on abstracts, as if every catalog held them all. It reads the printed searches back
// and runs those, so it also covers the printing, which no claim does.
import ./abstracts { Abstract }
import ./batches { Batch }
import ./catalogs { Catalog }
import ./parsing
import ./planning { Plan }
import ./printing
import ./query { Query }
import ./subjects { Hierarchy }

// What became of one abstract.
pub data Fate { is_wanted: Bool, is_fetched: Bool, passes_filter: Bool }

pub fn Fate.is_kept(self) -> Bool { @is_fetched and @passes_filter }
pub fn Fate.is_lost(self) -> Bool { @is_wanted and not @is_kept() }
pub fn Fate.is_extra(self) -> Bool { @is_kept() and not @is_wanted }

// Each list of fates has one for each abstract.
pub data Trial {
  by_catalog: List<(Text, List<Fate>)>,
  combined: List<Fate>,
  misfits: List<Text>,  // the catalogs that were given a search which they can't run
}

pub fn Trial.has_passed(self) -> Bool {
  @misfits.is_empty() and is_right(@combined) and @by_catalog.all(((_, fates)) => is_right(fates))
}

fn is_right(fates: [Fate]) -> Bool { fates.all(fate => fate.is_kept() == fate.is_wanted) }

pub fn run(original: Query, plan: Plan, hierarchy: Hierarchy, abstracts: [Abstract]) -> Trial {
  articles = abstracts.map(each => each.article())
  filter = as_printed(plan.filter, hierarchy)
  unfetched = articles.map(article => Fate {
    is_wanted: original.matches(article),
    is_fetched: false,
    passes_filter: filter.matches(article),
  })

  var trial = Trial { by_catalog: [], combined: unfetched, misfits: [] }
  for translation in plan.translations {
    searches = translation.searches.map(search => as_printed(search, hierarchy))
    if not searches.all(search => is_accepted(search, translation.catalog)) {
      trial.misfits.push(translation.catalog.name)
    }

    batch = Batch(searches)
    var fates = copy unfetched
    for at, article in articles {
      if batch.matches(article) {
        fates[at].is_fetched = true
        trial.combined[at].is_fetched = true
      }
    }

    trial.by_catalog.push((translation.catalog.name, fates))
  }

  trial
}

// A translation may nest deeper than its original was allowed to.
fn as_printed(query: Query, hierarchy: Hierarchy) -> Query {
  parsing.parse(printing.text(query), hierarchy, nesting: Int.max_value()) catch e {
    panic("a printed search can't be read back: {e}")
  }
}

fn is_accepted(search: Query, catalog: Catalog) -> Bool {
  catalog.supports(search)
    and not (catalog.max_length is some(most) and printing.length(search) > most)
}
