// Runs all of a catalog's searches on an article. The searches that come of splitting an AND repeat
// its parts, maybe hundreds of times, so each different part is tried only once.
import ./logic
import ./query { Article, Query, holds }
import ./splitting { finds }

pub type Batch {
  parts: List<Query>,      // all that the searches join with AND, each once
  ands: List<List<Size>>,  // for each search that's an AND, the places of its own in `parts`
  others: List<Query>,     // the rest of the searches, which are quicker to run as they are
}
  claim every places in @ands {
    every place in places { place < @parts.size }
  }

pub spec fn Batch.finds(self, article: Article) -> Bool {
  finds(@others, article) or any places in @ands {
    every place in places { holds(@parts[place], article) }
  }
}

pub fn Batch.new(searches: [Query]) -> Batch {
  claim every article: Article { result.finds(article) == finds(searches, article) }

  parts_by_search = searches.filter(search => search is :all_of(_)).map(logic.parts_of)
  parts = Set.of(parts_by_search.flat_map(each => each))
  Batch {
    parts: parts.keys(),
    ands: parts_by_search.map(own => places_of(own, parts)),
    others: searches.filter(search => search is not :all_of(_)),
  }
}

fn places_of(own: [Query], parts: Set<Query>) -> List<Size> {
  claim every place in result { place < parts.size }
  claim every article: Article {
    (every place in result { holds(parts.keys()[place], article) })
      == every part in own { holds(part, article) }
  }

  own.map(part => Size(parts.position(part) else panic("every part is in the set")))
}

pub fn Batch.matches(self, article: Article) -> Bool {
  claim result == @finds(article)

  if @others.any(search => search.matches(article)) { return true }

  var answers: List<Bool?> = List.filled(@parts.size, none)
  @ands.any(places => {
    invariant @agrees_with(answers, article)

    places.all(place => {
      answer = answers[place] else @parts[place].matches(article)
      answers[place] = answer
      answer
    })
  })
}

// True if each part that has been tried has the right answer.
spec fn Batch.agrees_with(self, answers: [Bool?], article: Article) -> Bool {
  answers.size == @parts.size and every at, part in @parts {
    if answers[at] is some(answer) { answer == holds(part, article) }
  }
}
