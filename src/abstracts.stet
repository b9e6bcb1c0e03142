// Reads the librarian's own abstracts, and merges those that are copies of one article.
import json { Json }
import ./markup
import ./query { Article }
import ./subjects { Hierarchy }
import ./words

pub data Abstract { id: Text, text: Text, subjects: List<Text> = [] }

Abstract is Json

// Where a trial's abstracts came from.
pub type Origin = own | made_up

pub fn Abstract.article(self) -> Article { Article { words: @words(), subjects: @subjects } }

fn Abstract.words(self) -> List<Text> { words.of(markup.without_tags(@text)) }

// Returns a file's records, copies and all. A real record has headings that the outline leaves out.
// No search can name those, so they're kept as they are. A blank one is a spreadsheet's empty cell.
pub fn parse(text: Str, hierarchy: Hierarchy) -> List<Abstract> {
  json.decode_strict<List<Abstract>>(text).map(each => Abstract {
    ..each,
    subjects: each.subjects
      .filter(name => not name.is_blank())
      .map(name => hierarchy.find_exported(name) else name),
  })
}

data Copies { first: Size, headings: Set<Text> = Set() }

// Records with the same id and the same words are one article. It has the first one's place and
// text, and each heading of any of them once.
pub fn merge_copies(records: [Abstract]) -> List<Abstract> {
  var id_counts = Map<Text, Int>()
  for record in records { id_counts.increment(record.id) }

  var articles = Map<(Text, List<Text>), Copies>()
  for at, record in records {
    // Finding a text's words is slow, and a record that has its id to itself needs no comparing.
    wording: List<Text> = if id_counts[record.id] > 1 { record.words() } else { [] }
    articles.get_or_insert((record.id, wording), Copies { first: at }).headings
      .extend(record.subjects)
  }

  articles.map((_, copies) => Abstract {
    ..records[copies.first],
    subjects: copies.headings.keys(),
  })
}
