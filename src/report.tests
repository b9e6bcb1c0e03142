// Reads the printed report back, and holds it to the model.
import random
import ./model { Abilities, FewCombinations, Paper, Word, is_wanted }
import ./reader { Reading, is_accepted, reading_of }
import ./samples { Heading, Sample, Side, SmallGap, search }

data Line { reason: Text, original: Text, replacement: Text }
data Section { searches: List<Text> = [], lines: List<Line> = [], remarks: List<Text> = [] }

fn section_of(text: Str) -> Section {
  var section = Section {}, reason = ""
  for row in text.lines()[1..] {
    if row.strip_prefix("  {section.searches.size + 1}. ") is some(each) {
      section.searches.push(each)
    } else if row.strip_prefix("  Widened, because ") is some(rest) {
      reason = rest.trim_suffix(":")
    } else if row.trim().cut_text("  ->  ") is (original, some(right)) {
      section.lines.push(Line { reason, original, replacement: right.replace("(left out)", "*") })
    } else {
      section.remarks.push(row.trim())
    }
  }

  section
}

// Drawn papers are mostly too short to meet a search, so these are made evenly.
fn papers_from(seed: Int) -> List<Paper> {
  var rng = random.new(seed)
  List.filled_by(24, index => Paper {
    words: List.filled_by(index % 8, _ => Word.all[rng.below(Word.all.size)]),
    headings: Heading.all.filter(_ => rng.chance(0.3)),
  })
}

type Parts = List<Sample> where 1 <= it.size <= 4

test "a strict catalog accepts the printed searches, and the printed widenings explain them" (
  parts: Parts,
  abilities: List<Abilities>,
  max_combinations: FewCombinations,
  seed: Int,
) {
  set_time_limit(120s)
  original = search(parts.map(part => "({part.text()})").join(" AND "))
  profiles = abilities.first_items(3)
  plan = planning.plan(original, profiles.map(each => each.catalog()), max_combinations)
  blocks = plan_text(original, plan).split_text("\n\n").map(block => copy block)
  expect blocks.size == profiles.size + 2

  echo = reading_of(blocks[0].lines()[1].trim())
  filter = reading_of(blocks[blocks.size - 1].lines()[1].trim())
  papers = papers_from(seed)
  wanted = papers.map(paper => parts.all(part => is_wanted(part, paper)))
  expect papers.map(paper => echo.finds(paper)) == wanted

  for at, profile in profiles {
    section = section_of(blocks[at + 1])
    expect section.searches.all(text => is_accepted(text, profile))
    expect_widenings(section, plan.translations[at].widenings)

    searches = section.searches.map(text => reading_of(text))
    lines = section.lines.map(line => (reading_of(line.original), reading_of(line.replacement)))
    for index, paper in papers {
      is_fetched = fetches(searches, paper)
      expect (is_fetched and filter.finds(paper)) == wanted[index]
      expect lines.all(((before, after)) => after.finds(paper) or not before.finds(paper))
      if is_fetched and not wanted[index] {
        expect lines.any(((before, after)) => after.finds(paper) and not before.finds(paper))
      }
    }

    expect section.remarks.any(remark => remark.starts_with("Warning"))
      == fetches(searches, Paper { words: [], headings: [] })
  }
}

test "length aside, a catalog fetches the same papers for groups as for their pairs" (
  lefts: Side,
  rights: Side,
  gap: SmallGap,
  abilities: Abilities,
  seed: Int,
) {
  groups = Sample.groups(lefts, rights, gap).text()
  pairs =
    lefts.flat_map(left => rights.map(right => Sample.near(left, right, gap).text())).join(" OR ")
  unlimited = Abilities { ..abilities, max_length: none }
  papers = papers_from(seed)
  expect fetched(groups, unlimited, papers) == fetched(pairs, unlimited, papers)
  expect fetched("NOT ({groups})", unlimited, papers) == fetched("NOT ({pairs})", unlimited, papers)
}

fn fetched(text: Str, abilities: Abilities, papers: [Paper]) -> List<Bool> {
  plan = planning.plan(search(text), [abilities.catalog()], 1)
  searches = plan.translations[0].searches.map(each => reading_of(printing.text(each)))
  papers.map(paper => fetches(searches, paper))
}

fn fetches(searches: [Reading], paper: Paper) -> Bool { searches.any(each => each.finds(paper)) }

// The claims are about the plan's widenings, so the report has to list each of those, once, under
// its own reason, and no others.
fn expect_widenings(section: Section, widenings: [Widening]) {
  listed = section.lines.map(line => (line.reason, search(line.original), search(line.replacement)))
  planned = widenings.map(each => ("{each.reason.explanation}", each.original, each.replacement))
  expect planned.all(each => listed.count(other => other == each) == 1)
  expect listed.all(each => planned.has(each))
  expect section.remarks.has("Nothing was widened.") == widenings.is_empty()
}
