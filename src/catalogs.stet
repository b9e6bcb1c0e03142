// What each catalog can do, as its profile says.
import json { Json }
import ./query { Gap, Phrase, Query, Term, Test, mentions }
import ./words

pub type Name = Text where is_printable(it), "must be a line of text"
pub type Length = Int where it >= 1

pub type SubjectSupport =
  | unindexed  // It can't search by subject.
  | headings   // It finds [Heading], but not [Heading]+.
  | hierarchy  // It finds both.

pub type Truncation =
  | words  // It takes a star only outside phrases and NEAR.
  | anywhere

// The words that a catalog refuses, as `words.of` spells them.
pub data StopWords { words: Set<Text> = Set() }

// One of them as a profile lists it, in any case, and perhaps more than once.
pub type ListedWord = Text where words.is_just_one(it), "must be just one word"

pub StopWords is StandIn {
  fn stand_in(self) -> List<ListedWord> { @words.map(word => copy word) }

  fn from_stand_in(take listed: List<ListedWord>) -> StopWords? {
    StopWords { words: Set.of(listed.flat_map(word => words.of(word))) }
  }
}

// Every catalog has single words, AND, OR and brackets. It lacks whatever else its profile leaves
// out.
pub data Catalog {
  name: Name,
  phrases: Bool = false,
  max_near: Gap? = none,
  near_groups: Bool = false,
  subjects: SubjectSupport = :unindexed,
  exclusions: Bool = false,
  stop_words: StopWords = StopWords {},
  truncation: Truncation? = none,
  min_stem: Length = 1,        // the fewest characters before a star
  max_length: Length? = none,  // the most characters in one search, if there's a limit
}

Catalog is Json

pub data ProfileError { message: Text }

ProfileError is Shown {
  fn text(self) -> Text { @message }
}

fn is_printable(name: Str) -> Bool {
  not name.is_blank() and not name.chars.any(c => c.is_unsafe_to_print())
}

pub fn parse(profiles: Str) -> List<Catalog> {
  catalogs = decode(profiles) catch e { fail ProfileError { message: "{e}" } }
  if catalogs.is_empty() { fail ProfileError { message: "it lists no catalogs" } }
  var names = Set<Text>()
  for catalog in catalogs {
    if not names.add(catalog.name) {
      fail ProfileError { message: "two catalogs are named {catalog.name}" }
    }
  }

  catalogs
}

// A Catalog can't show whether a field was written or left to its default, so this looks at the
// JSON too.
fn decode(profiles: Str) -> List<Catalog> {
  catalogs = json.decode_strict<List<Catalog>>(profiles)
  document = json.parse(profiles)
  for profile in document.root().items() {
    if profile.get("truncation") is some(field) {
      if not field.has_value() { fail field.error("can't be null") }
    } else if profile.get("min_stem") is some(field) {
      fail field.error("needs truncation")
    }

    if profile.get("near_groups") is some(field) and not profile.at("max_near").has_value() {
      fail field.error("needs max_near")
    }
  }

  catalogs
}

// These follow README.md's table of profile fields. They call none of the code, so that a slip
// in `has_test` or its helpers can't change the claims along with it.
pub spec fn needs_phrases(test: Test) -> Bool {
  match test {
    :phrase(phrase) => phrase.size > 1
    :near(left, right, _) => left.size > 1 or right.size > 1
    :subject(_) | :subject_tree(_, _) => false
  }
}

// A term is alone if it's outside any phrase or NEAR.
pub spec fn refuses_star(catalog: Catalog, term: Term, is_alone: Bool) -> Bool {
  term.is_stem and match catalog.truncation {
    none => true
    some(:words) => term.word.char_count() < catalog.min_stem or not is_alone
    some(:anywhere) => term.word.char_count() < catalog.min_stem
  }
}

pub spec fn refuses_a_star(catalog: Catalog, test: Test) -> Bool {
  match test {
    :phrase(phrase) => any term in phrase { refuses_star(catalog, term, phrase.size == 1) }
    :near(left, right, _) => (any term in left { refuses_star(catalog, term, false) })
      or any term in right { refuses_star(catalog, term, false) }
    :subject(_) | :subject_tree(_, _) => false
  }
}

pub spec fn is_stop_word(catalog: Catalog, term: Term) -> Bool {
  not term.is_stem and catalog.stop_words.words.has(term.word)
}

pub spec fn refuses_a_word(catalog: Catalog, test: Test) -> Bool {
  match test {
    :phrase(phrase) => any term in phrase { is_stop_word(catalog, term) }
    :near(left, right, _) => (any term in left { is_stop_word(catalog, term) })
      or any term in right { is_stop_word(catalog, term) }
    :subject(_) | :subject_tree(_, _) => false
  }
}

pub spec fn refuses(catalog: Catalog, term: Term, is_alone: Bool) -> Bool {
  is_stop_word(catalog, term) or refuses_star(catalog, term, is_alone)
}

pub spec fn refuses_a_term(catalog: Catalog, test: Test) -> Bool {
  refuses_a_word(catalog, test) or refuses_a_star(catalog, test)
}

pub spec fn lacks(catalog: Catalog, test: Test) -> Bool {
  (needs_phrases(test) and not catalog.phrases)
    or refuses_a_term(catalog, test)
    or (test is :near(_, _, gap) and gap > (catalog.max_near else -1))
    or (test is :subject(_) and catalog.subjects is not :headings | :hierarchy)
    or (test is :subject_tree(_, _) and catalog.subjects is not :hierarchy)
}

// True if the query uses nothing that the catalog lacks. Its length is another matter.
pub spec fn can_run(catalog: Catalog, query: Query) -> Bool {
  match query {
    :test(test) => not lacks(catalog, test)
    :near_groups(groups) => catalog.near_groups
      and every pair in groups.pairs() { not lacks(catalog, pair) }
    :without(excluded) => catalog.exclusions and can_run(catalog, excluded)
    :all_of(parts) => every part in parts { can_run(catalog, part) }
    :one_of(choices) => every choice in choices { can_run(catalog, choice) }
  }
}

// The most characters in a search. A catalog with no limit allows as many as can be counted.
pub spec fn allowed_length(catalog: Catalog) -> Int { catalog.max_length else Int.max_value() }

pub proof fn runs_no_stop_word(catalog: Catalog, query: Query, term: Term) {
  require can_run(catalog, query), is_stop_word(catalog, term)
  claim not mentions(query, term)

  match query {
    :test(_) => {}
    :near_groups(groups) => {
      // Each left choice is in some pair, and the catalog can run every pair.
      prove every left in groups.lefts {
        not lacks(catalog, :near(left, groups.rights[0], groups.gap))
      }

      // So is each right choice.
      prove every right in groups.rights {
        not lacks(catalog, :near(groups.lefts[0], right, groups.gap))
      }
    }
    :without(excluded) => runs_no_stop_word(catalog, excluded, term)
    :all_of(operands) | :one_of(operands) => prove every operand in operands {
      not mentions(operand, term)
    } by {
      runs_no_stop_word(catalog, operand, term)
    }
  }
}

pub fn Catalog.length_limit(self) -> Int {
  claim result == allowed_length(self)

  @max_length else Int.max_value()
}

pub fn Catalog.supports(self, query: Query) -> Bool {
  claim result == can_run(self, query)

  match query {
    :test(test) => @has_test(test)
    :near_groups(groups) => @near_groups
      and groups.lefts.all(
        left => groups.rights.all(right => @has_test(:near(copy left, right, groups.gap)))
      )
    :without(excluded) => @exclusions and @supports(excluded)
    :all_of(parts) => parts.all(part => @supports(part))
    :one_of(choices) => choices.all(choice => @supports(choice))
  }
}

pub fn Catalog.has_test(self, test: Test) -> Bool {
  claim result == not lacks(self, test)

  @accepts_every_term(test) and match test {
    :phrase(phrase) => @has_phrase(phrase)
    :near(left, right, gap) => @reaches(gap) and @has_phrase(left) and @has_phrase(right)
    :subject(_) => @subjects != :unindexed
    :subject_tree(_, _) => @subjects == :hierarchy
  }
}

pub fn Catalog.reaches(self, gap: Gap) -> Bool { @max_near is some(most) and gap <= most }

pub fn Catalog.has_phrase(self, phrase: Phrase) -> Bool { @phrases or phrase.size == 1 }

// True if the catalog accepts these terms beside a NEAR, and has phrases if there are several.
pub fn Catalog.supports_near_side(self, side: Phrase) -> Bool {
  @has_phrase(side) and side.all(term => @accepts_term(term, is_alone: false))
}

// A catalog may refuse a term for either of two things: for being a stop word, or for its star.
pub fn Catalog.accepts_term(self, term: Term, is_alone: Bool) -> Bool {
  claim result == not refuses(self, term, is_alone)

  not @lists_as_stop_word(term) and @allows_star(term, is_alone)
}

pub fn Catalog.accepts_every_term(self, test: Test) -> Bool {
  claim result == not refuses_a_term(self, test)

  not @finds_stop_word_in_test(test) and @allows_every_star(test)
}

fn Catalog.lists_as_stop_word(self, term: Term) -> Bool {
  not term.is_stem and @stop_words.words.has(term.word)
}

pub fn Catalog.finds_stop_word_in_phrase(self, phrase: Phrase) -> Bool {
  phrase.any(term => @lists_as_stop_word(term))
}

pub fn Catalog.finds_stop_word_in_test(self, test: Test) -> Bool {
  claim result == refuses_a_word(self, test)

  if @stop_words.words.is_empty() { return false }  // Most catalogs have none to look up.
  match test {
    :phrase(phrase) => @finds_stop_word_in_phrase(phrase)
    :near(left, right, _) => @finds_stop_word_in_phrase(left) or @finds_stop_word_in_phrase(right)
    :subject(_) | :subject_tree(_, _) => false
  }
}

// This is also true for a term that has no star.
pub fn Catalog.allows_star(self, term: Term, is_alone: Bool) -> Bool {
  claim result == not refuses_star(self, term, is_alone)

  if not term.is_stem { return true }
  truncation = @truncation else return false
  not @is_too_short(term) and (is_alone or truncation == :anywhere)
}

pub fn Catalog.allows_every_star(self, test: Test) -> Bool {
  claim result == not refuses_a_star(self, test)

  match test {
    :phrase(phrase) => phrase.all(term => @allows_star(term, is_alone: phrase.size == 1))
    :near(left, right, _) => left.all(term => @allows_star(term, is_alone: false))
      and right.all(term => @allows_star(term, is_alone: false))
    :subject(_) | :subject_tree(_, _) => true
  }
}

pub fn Catalog.is_too_short(self, term: Term) -> Bool {
  term.is_stem and term.word.char_count() < @min_stem
}
