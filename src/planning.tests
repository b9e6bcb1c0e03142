import ./and_of_ors { Block, Choice, Slack, longest_of, multiplied_out, text_of }
import ./model { Abilities, FewCombinations, Paper, is_wanted }
import ./printing
import ./samples { Sample, search }

const full = Catalog {
  name: "Full",
  phrases: true,
  max_near: 3,
  near_groups: true,
  subjects: :hierarchy,
  exclusions: true,
  truncation: :anywhere,
}

fn filter_for(text: Str, catalogs: [Catalog]) -> Text {
  printing.text(plan(search(text), catalogs, 100).filter)
}

test "the filter has just the parts that some catalog can't enforce" {
  text = `a AND "b c" AND [Heart]+ NOT d`
  no_phrases = Catalog { ..full, phrases: false }
  no_not = Catalog { ..full, exclusions: false }
  expect filter_for(text, [full, Catalog { ..full, subjects: :headings }]) == "*"
  expect filter_for(text, [full, no_phrases]) == `"b c"`
  expect filter_for(text, [no_not, no_phrases]) == `"b c" AND NOT d`
  expect filter_for(text, [Catalog { ..full, max_length: 11 }]) == "[Heart]+ AND NOT d"
}

test "a catalog that can run the search gets it as it is" (sample: Sample) {
  original = search(sample.text())
  made = plan(original, [Catalog { ..full, max_length: printing.length(original) }], 1)
  expect made.translations[0].searches == [original]
  expect made.translations[0].widenings.is_empty() and made.filter == logic.everything()
}

test "stop words that the search doesn't use change nothing" (
  sample: Sample,
  abilities: Abilities,
  max_combinations: FewCombinations,
) {
  profiles = [
    Abilities { ..abilities, stop_words: [] }.catalog(),
    Abilities { ..abilities, stop_words: [:ab, :other] }.catalog(),
  ]
  made = plan(search(sample.text()), profiles, max_combinations).translations
  expect made[0].searches == made[1].searches and made[0].widenings == made[1].widenings
}

test "the printed searches fit, lose nothing, and give the model's answer once filtered" (
  sample: Sample,
  first: Abilities,
  second: Abilities,
  max_combinations: FewCombinations,
  papers: List<Paper>,
) {
  made = plan(search(sample.text()), [first.catalog(), second.catalog()], max_combinations)
  filter = search(printing.text(made.filter))
  for translation in made.translations {
    printed = translation.searches.map(printing.text)
    if translation.catalog.max_length is some(most) {
      expect printed.all(text => text.char_count() <= most)
    }

    searches = printed.map(text => search(text))
    for paper in papers {
      subjects = paper.headings.map(heading => heading.name[..1].upper_ascii() + heading.name[1..])
      article = Article { words: paper.words.map(word => copy word.name), subjects }
      is_fetched = searches.any(each => each.matches(article))
      expect (is_fetched and filter.matches(article)) == is_wanted(sample, paper)
      if translation.widenings.is_empty() { expect is_fetched == is_wanted(sample, paper) }
    }
  }
}

// Groups are rewritten as an AND of two ORs, and a subject is left out.
type Part = block(Block) | groups(Block, Block) | subject
type Parts = List<Part> where 1 <= it.size <= 3

fn Part.text(self) -> Text {
  match self {
    :block(block) => text_of([block])
    :groups(lefts, rights) => "({group_text(lefts)}) NEAR/1 ({group_text(rights)})"
    :subject => "[Heart]"
  }
}

fn group_text(block: Block) -> Text {
  block.map(choice => Choice { ..choice, joint: :in_a_row }.text()).join(" OR ")
}

fn Part.blocks(self) -> List<Block> {
  match self {
    :block(block) => [block]
    :groups(lefts, rights) => [lefts, rights]
    :subject => []
  }
}

fn is_widened_for_length(parts: Parts, max_length: Int, max_combinations: Int) -> Bool {
  var catalog = Catalog { name: "Bare", max_length }
  catalog.stop_words.words.add("of")
  original = search(parts.map(part => "({part.text()})").join(" AND "))
  plan(original, [catalog], max_combinations).translations[0].widenings
    .any(each => each.reason is :too_long | :too_many_searches)
}

test "a rewritten AND of ORs loses nothing if its combinations each fit, and are few enough" (
  parts: Parts,
  slack: Slack,
) {
  combinations = multiplied_out(parts.flat_map(part => part.blocks()))
  longest = longest_of(combinations)
  for length in [longest, longest + 1, longest + slack] {
    expect not is_widened_for_length(parts, max(length, 1), combinations.size)
  }

  if longest > 1 {
    expect is_widened_for_length(parts, longest - 1, combinations.size)
  }
}
