// Makes up abstracts to try a search on.
import random
import ./abstracts { Abstract }
import ./query { Gap, Phrase, Query, Term, Test }
import ./subjects { Hierarchy }
import ./words

const fillers: List<Text> = [
  "baseline", "cohort", "during", "findings", "measured", "observed", "reported", "several",
  "the", "these", "weeks", "were",
]

const endings: List<Text> = ["s", "ed", "ing", "ated", "ation"]

// A NEAR that reaches further than this isn't tried at its edge.
const longest_filling = 200

// How many abstracts may be made up.
pub type Count = Int where 1 <= it <= 1_000_000

// Random text would hardly ever match, so these abstracts aim by turns to meet the search and to
// miss it by a little. An aim can fail, as when two parts of the search share a word, so only the
// search itself says which ones it finds.
pub fn invent(search: Query, hierarchy: Hierarchy, count: Count, seed: Int) -> List<Abstract> {
  List.filled_by(count, index => {
    var draft = Draft { rng: random.stream(seed, index) }
    draft.fill(3)
    draft.aim(search, index % 2 == 0, hierarchy)
    Abstract { id: "A{index + 1}", text: draft.words.join(" "), subjects: draft.subjects }
  })
}

type Draft { rng: random.Rng, words: List<Text> = [], subjects: List<Text> = [] }

fn Draft.aim(edit self, query: Query, should_match: Bool, hierarchy: Hierarchy) {
  match query {
    :test(test) => {
      if should_match { @meet(test) } else { @miss(test, hierarchy) }
      @fill(@rng.between(1, 3))
    }
    :near_groups(groups) => {
      left = groups.lefts[@rng.below(groups.lefts.size)]
      right = groups.rights[@rng.below(groups.rights.size)]
      @aim(:test(:near(left, right, groups.gap)), should_match, hierarchy)
    }
    :without(excluded) => @aim(excluded, not should_match, hierarchy)
    :all_of(parts) => {
      missed = if should_match or parts.is_empty() { -1 } else { @rng.below(parts.size) }
      for at, part in parts { @aim(part, at != missed, hierarchy) }
    }
    :one_of(choices) => {
      if choices.is_empty() { return }
      chosen = @rng.below(choices.size)
      for at, choice in choices {
        // Most choices are missed just by saying nothing about them.
        if at == chosen or choice.only_excludes() {
          @aim(choice, should_match and at == chosen, hierarchy)
        }
      }
    }
  }
}

fn Draft.meet(edit self, test: Test) {
  match test {
    :phrase(phrase) => @write(phrase)
    :near(left, right, gap) => {
      widest = min(gap, longest_filling)
      @add_pair(left, right, if @rng.chance(0.5) { widest } else { @rng.below(widest + 1) })
    }
    :subject(heading) => _ = @subjects.push_unique(heading)
    :subject_tree(_, family) => @add_one_subject(family)
  }
}

fn Draft.miss(edit self, test: Test, hierarchy: Hierarchy) {
  match test {
    :phrase(phrase) if has_stem(phrase) and @rng.chance(0.5) => @write(@spoil_a_stem(phrase))
    :near(left, right, gap) if (has_stem(left) or has_stem(right)) and @rng.chance(0.5) => {
      terms = @spoil_a_stem(left + right)
      @meet(:near(copy terms[..left.size], copy terms[left.size..], gap))
    }
    :phrase(phrase) => match @rng.below(3) {
      0 if phrase.size > 1 => @write(phrase.reversed())
      1 if phrase.size > 1 => for term in phrase {
        @write([term])
        @fill(1)
      }
      else => @write(phrase[1..])
    }
    :near(left, right, gap) => if gap <= longest_filling and @rng.chance(0.75) {
      @add_pair(left, right, gap + 1)
    } else {
      @write(left)
    }
    :subject(heading) => @add_one_subject(hierarchy.family(heading)[1..])
    // It's mentioned, but not indexed.
    :subject_tree(heading, _) => @words.extend(words.of(heading))
  }
}

fn Draft.add_pair(edit self, left: Phrase, right: Phrase, gap: Gap) {
  is_reversed = @rng.chance(0.5)
  @write(if is_reversed { right } else { left })
  @fill(gap)
  @write(if is_reversed { left } else { right })
}

fn Draft.write(edit self, terms: [Term]) {
  for term in terms {
    @words.push(if term.is_stem { @form_of(term.word) } else { term.word })
  }
}

// Returns the stem, with or without an ending.
fn Draft.form_of(edit self, stem: Text) -> Text {
  if @rng.chance(0.3) { stem } else { stem + endings[@rng.below(endings.size)] }
}

fn has_stem(terms: [Term]) -> Bool { terms.any(term => term.is_stem) }

// Replaces one stem with a word that it just misses, as vaccin* does "unvaccinated" and "vacci".
fn Draft.spoil_a_stem(edit self, terms: Phrase) -> Phrase {
  places = List.filled_by(terms.size, at => at).filter(at => terms[at].is_stem)
  place = places[@rng.below(places.size)]
  var word = terms[place].word
  if word.char_count() > 1 and @rng.chance(0.3) {
    _ = word.pop()
  } else {
    word = "un{@form_of(word)}"
  }

  terms[..place] + [Term { word }] + terms[place + 1..]
}

fn Draft.add_one_subject(edit self, headings: [Text]) {
  if @rng.choice(headings) is some(heading) { _ = @subjects.push_unique(heading) }
}

fn Draft.fill(edit self, count: Int) {
  for _ in 0..count { @words.push(fillers[@rng.below(fillers.size)]) }
}
