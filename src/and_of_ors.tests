// Draws an AND of ORs, for the tests of length limits. Each OR is called a block.

type WordLength = Int where 1 <= it <= 9
pub type WordLengths = List<WordLength> where 1 <= it.size <= 3

// Each of these is rewritten as an AND of its words, for a catalog that has no phrases and stops
// "of".
pub table Joint | sign: Str | quote: Str {
  by_and        | " AND "   | ""
  in_a_row      | " "       | "\""
  by_of         | " of "    | "\""
}

pub data Choice { lengths: WordLengths, joint: Joint }
pub type Block = List<Choice> where 1 <= it.size <= 5
pub type Blocks = List<Block> where 1 <= it.size <= 4

// How many more characters a catalog allows than a test needs.
pub type Slack = Int where 0 <= it <= 30

fn Choice.words(self) -> List<Text> { @lengths.map(length => "w".repeat(length)) }

pub fn Choice.text(self) -> Text { "{@joint.quote}{@words().join(@joint.sign)}{@joint.quote}" }

pub fn text_of(blocks: [Block]) -> Text {
  blocks.map(block => "({block.map(choice => "({choice.text()})").join(" OR ")})").join(" AND ")
}

// Cuts each choice down to its first word.
pub fn single_words(block: Block) -> Block {
  block.map(choice => Choice { ..choice, lengths: [choice.lengths[0]] })
}

// Returns the AND of the words of each combination of choices.
pub fn multiplied_out(blocks: [Block]) -> List<Text> {
  var combinations: List<List<Text>> = [[]]
  for block in blocks {
    combinations = combinations.flat_map(words => block.map(choice => words + choice.words()))
  }

  combinations.map(words => words.join(" AND "))
}

pub fn longest_of(texts: [Text]) -> Int { texts.map(each => each.size).max() else 0 }
