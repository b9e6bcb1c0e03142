import random
import ./model { Paper, Word, is_wanted }
import ./samples { Heading, Record, Sample, hierarchy, search }

fn imported(records: List<Abstract>, outline: Hierarchy) -> List<Abstract> {
  merge_copies(parse(json.encode(records), outline))
}

fn headings_of(name: Str) -> List<Text> {
  outline = subjects.parse("Heart\n Heart Valves\nHIV\nHIV/AIDS\nPET/CT\nHLA-B*57\n*Core\nCore")
  imported([Abstract { id: "1", text: "", subjects: [name] }], outline)[0].subjects
}

table Indexed | text: Str      | is_in_outline: Bool {
  heart       | "Heart"        | true
  valves      | "Heart Valves" | true
  hiv         | "HIV"          | true
  hiv_aids    | "HIV/AIDS"     | true
  pet_ct      | "PET/CT"       | true
  allele      | "HLA-B*57"     | true
  pet         | "PET"          | false
  hearts      | "Hearts"       | false
  blank       | ""             | false
}

type Star = unstarred | leading | trailing
type Subheading = surgery | pathology | heart

fn starred(name: Str, star: Star) -> Text {
  match star {
    :unstarred => name
    :leading => "*{name}"
    :trailing => "{name}*"
  }
}

test "no stars or subheadings change which heading of the outline a record has" (
  heading: Indexed,
  star: Star,
  subheadings: List<(Subheading, Star)>,
  is_spaced: Bool,
) {
  var name = starred(heading.text.lower_ascii(), star)
  for (subheading, its_star) in subheadings.first_items(6) {
    name.add(if is_spaced { " / " } else { "/" })
    name.add(starred(subheading.name, its_star))
  }

  expected: List<Text> = if heading.is_in_outline {
    [heading.text]
  } else if name.is_empty() {
    []
  } else {
    [name]
  }

  expect headings_of(name) == expected
}

test headings_of {
  "*Core"             => ["*Core"]
  "*Core/surgery"     => ["Core"]
  "*HIV/*AIDS"        => ["HIV/AIDS"]
  "HIV/AIDS vaccines" => ["HIV"]
  "**Heart//"         => ["Heart"]
  ""                  => []
  "*"                 => ["*"]
}

fn Record.is_copy_of(self, other: Record) -> Bool {
  @id == other.id and @wording.plain == other.wording.plain
}

// Returns each first copy, with the headings of all its copies.
fn model_articles(records: [Record]) -> List<Record> {
  var articles = List<Record>()
  for at, record in records {
    if records[..at].any(earlier => earlier.is_copy_of(record)) { continue }
    var headings = List<Heading>()
    for other in records.filter(each => each.is_copy_of(record)) {
      for heading in other.headings { _ = headings.push_unique(heading) }
    }

    articles.push(Record { ..record, headings, is_from_medline: false })
  }

  articles
}

test "an article has its first copy's place and text, and each heading of any copy once" (
  records: List<Record>,
) {
  articles = imported(records.map(record => record.exported()), hierarchy())
  expect articles.map(each => Abstract {
    ..each,
    subjects: each.subjects.map(name => name.lower_ascii()),
  }) == model_articles(records).map(article => article.exported())
}

test "the order of the records never changes which articles a search finds" (
  records: List<Record>,
  sample: Sample,
  seed: Int,
) {
  wanted = model_articles(records).filter(article => {
    spelled = article.wording.plain.words().filter_map(word => Word.from_name(word))
    is_wanted(sample, Paper { words: spelled, headings: article.headings })
  })

  var shuffled = records.map(record => record.exported()), rng = random.new(seed)
  rng.shuffle(edit shuffled)
  query = search(sample.text())
  found = imported(shuffled, hierarchy()).filter(each => query.matches(each.article()))
  expect found.map(each => "{each.id}: {each.article().words.join(" ")}").sorted()
    == wanted.map(each => "{each.id.text}: {each.wording.plain}").sorted()
}

type Tag = i | b | u | em | strong | sup | sub

// A tag's letters are in either case, by the bits of `capitals`.
data Markup { tag: Tag, capitals: u8 }

fn Markup.around(self, text: Str) -> Text {
  var name = ""
  for at, letter in @tag.name.bytes {
    name.push_char(Char(if ((@capitals >> at) & 1) == 1 { letter.upper_ascii() } else { letter }))
  }

  "<{name}>{text}</{name}>"
}

// Some of these words and gaps look like the pieces of a tag.
type Spelled = b | sub | strong | co2 | p

table Between | text: Str {
  space       | " "
  hyphen      | "-"
  below       | "<"
  above       | " >"
  slash       | "</"
}

data MarkedWord { word: Spelled, markups: List<Markup>, then: Between }

fn words_in(text: Str) -> List<Text> { Abstract { id: "1", text }.article().words }

test "tags around whole words change neither a record's words nor what it's a copy of" (
  marked_words: List<MarkedWord>,
  outer: Markup?,
) {
  var plain = "", marked = ""
  for each in marked_words {
    var word = copy each.word.name
    for markup in each.markups.first_items(3) { word = markup.around(word) }
    plain.add("{each.word.name}{each.then.text}")
    marked.add("{word}{each.then.text}")
  }

  if outer is some(markup) { marked = markup.around(marked) }
  expect words_in(marked) == marked_words.map(each => copy each.word.name)

  copies = [Abstract { id: "1", text: marked }, Abstract { id: "1", text: plain }]
  expect imported(copies, hierarchy()) == [copies[0]]
}

test "only a subscript's tags may stand inside a word" (markup: Markup) {
  expect words_in("h{markup.around("2")}o").join(" ")
    == if markup.tag == :sub { "h2o" } else { "h 2 o" }
}

test "anything else is read as it is in a search" {
  text = each(
    "p<0.05",
    "<p>a</p>",
    "&lt;i&gt;a",
    "a< i>b",
    "a<i >b",
    `a<i class="x">b`,
    "a<i/>b",
    "a<//i>b",
    "a<subs>b",
    "a<sub",
    "a<>b",
    "a</>b",
    "a<",
    "a＜sub＞b",
    "a<ｓｕｂ>b",
    "a<ſub>b",
    "a<s\u{ad}ub>b",
  )
  expect words_in(text) == words.of(text)
}

test "skipping a tag doesn't make another" {
  expect words_in("<<sub>b</sub>> a<s<sub>ub>c") == ["b", "a", "sub", "c"]
}
