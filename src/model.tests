// The model reads a sample as README.md words it, and calls nothing of the program's.
import ./catalogs { Catalog, StopWords, SubjectSupport, Truncation }
import ./samples { Heading, Sample, SmallGap }

pub type Word = a | b | ab | ba | electro | electrocardiogram | other
pub data Paper { words: List<Word>, headings: List<Heading> }

fn spans(paper: Paper, phrase: Str) -> List<(Int, Int)> {
  var found = List<(Int, Int)>()
  terms = phrase.words().list()
  for start in 0..=paper.words.size - terms.size {
    are_met = List.filled_by(terms.size, at => forms(terms[at]).has(paper.words[start + at]))
    if not are_met.has(false) { found.push((start, start + terms.size)) }
  }

  found
}

fn forms(term: Str) -> List<Word> {
  match term {
    "a*" => [:a, :ab]
    "electro*" => [:electro, :electrocardiogram]
    else => [Word.from_name(term) else panic("no sample has {term}")]
  }
}

pub table is_below(heading: Heading, top: Heading) -> Bool {
  :valve or :mitral or :rhythm | :heart => true
  :mitral                      | :valve => true
  _                            | _      => false
}

pub fn Paper.has_phrase(self, phrase: Str) -> Bool { not spans(self, phrase).is_empty() }

pub fn Paper.has_near(self, left: Str, right: Str, gap: Int) -> Bool {
  others = spans(self, right)
  spans(self, left)
    .any(one => others.any(other => 0 <= other.0 - one.1 <= gap or 0 <= one.0 - other.1 <= gap))
}

pub fn Paper.has_tree(self, top: Heading) -> Bool {
  @headings.any(heading => heading == top or is_below(heading, top))
}

pub fn is_wanted(sample: Sample, paper: Paper) -> Bool {
  match sample {
    :phrase(words) => paper.has_phrase(words.text)
    :near(left, right, gap) => paper.has_near(left.text, right.text, gap)
    :groups(lefts, rights, gap) =>
      lefts.any(left => rights.any(right => paper.has_near(left.text, right.text, gap)))
    :subject(heading) => paper.headings.has(heading)
    :subject_tree(top) => paper.has_tree(top)
    :negation(inner) => not is_wanted(inner, paper)
    :both(left, right) => is_wanted(left, paper) and is_wanted(right, paper)
    :either(left, right) => is_wanted(left, paper) or is_wanted(right, paper)
  }
}

pub type ShortLength = Int where 1 <= it <= 90
pub type FewCombinations = Int where 1 <= it <= 8
pub type StemLength = Int where 1 <= it <= 8

// With more stop words than this, little would be left of most samples.
pub type FewWords = List<Word> where it.size <= 2

pub data Abilities {
  phrases: Bool,
  max_near: SmallGap?,
  near_groups: Bool,
  subjects: SubjectSupport,
  exclusions: Bool,
  stop_words: FewWords,
  truncation: Truncation?,
  min_stem: StemLength,
  max_length: ShortLength?,
}

pub fn Abilities.catalog(self) -> Catalog {
  Catalog {
    name: "Any",
    phrases: @phrases,
    max_near: @max_near,
    near_groups: @near_groups,
    subjects: @subjects,
    exclusions: @exclusions,
    stop_words: StopWords { words: Set.of(@stop_words.map(word => copy word.name)) },
    truncation: @truncation,
    min_stem: @min_stem,
    max_length: @max_length,
  }
}
