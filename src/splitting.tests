import ./and_of_ors { Block, Blocks, Slack, longest_of, multiplied_out, single_words, text_of }
import ./model { FewCombinations, ShortLength }
import ./samples { Sample, search }

fn pieces(text: Str, length: Int, max_combinations: Int = 100) -> (List<Text>, List<Text>) {
  cover = split(search(text), Limits { length, max_combinations })
  report = cover.widenings.map(
    each => "{printing.text(each.original)} => {printing.text(each.replacement)}: {each.reason.name}"
  )
  (cover.searches.map(printing.text), report)
}

test "an OR is dealt out over several searches" {
  expect pieces("a OR b OR c", 11) == (["a OR b OR c"], [])
  expect pieces("a OR b OR c", 10) == (["a OR b", "c"], [])
  expect pieces("(a AND b) OR c", 13) == (["a AND b", "c"], [])
}

test "the rest of an AND goes with each piece of an OR" {
  expect pieces("x AND (a OR b OR c) NOT y", 24)
    == (["x AND (a OR b) AND NOT y", "x AND c AND NOT y"], [])
  expect pieces("(a OR b) AND (c OR d)", 11) == (["a AND c", "a AND d", "b AND c", "b AND d"], [])
}

test "no room is kept for brackets that aren't needed" {
  expect pieces("(a OR b) AND (c OR d)", 7) == (["a AND c", "a AND d", "b AND c", "b AND d"], [])
}

test "an excluded OR is never dealt out, as each search would let in what another shut out" {
  expect pieces("NOT (a OR b OR c)", 15) == (["NOT a AND NOT b"], ["NOT c => *: too_long"])
  expect pieces("NOT (a AND b AND c)", 18) == (["(NOT a) OR (NOT b)", "NOT c"], [])
  expect pieces("NOT (a AND b AND c)", 17) == (["NOT a", "NOT b", "NOT c"], [])
}

test "a test that's too long is widened" {
  expect pieces("a NEAR/100 b", 7) == (["a AND b"], ["a NEAR/100 b => a AND b: too_long"])
  expect pieces(`"heart attack"`, 5)
    == (["heart"], [`"heart attack" => heart AND attack: too_long`, "attack => *: too_long"])
  expect pieces(`NOT "heart attack"`, 9) == (["*"], [`NOT "heart attack" => *: too_long`])
  expect pieces("a OR heart", 4) == (["*"], ["a OR heart => *: too_long"])
}

test "multiplying stops at the limit" {
  expect pieces("(a OR b) AND (c OR d)", 11, max_combinations: 3)
    == (["a OR b"], ["c OR d => *: too_many_searches"])

  blocks = List.filled(40, "(a OR b OR c OR d OR e OR f)").join(" AND ")
  expect pieces(blocks, 400).0.size <= 100
}

test "no search is too long" (
  samples: List<Sample>,
  length: ShortLength,
  max_combinations: FewCombinations,
) {
  query = all_of(samples.map(sample => search(sample.text())))
  cover = split(query, Limits { length, max_combinations })
  expect cover.searches.all(each => printing.text(each).char_count() <= length)
}

test "an AND of ORs loses nothing if its longest words fit together, in few enough ways" (
  blocks: Blocks,
  slack: Slack,
) {
  text = text_of(blocks.map(single_words))
  ands = multiplied_out(blocks.map(single_words))
  longest = longest_of(ands)

  // It takes two split parts to count against --max-combinations.
  max_combinations = if blocks.count(block => block.size > 1) > 1 { ands.size } else { 1 }
  (searches, report) = pieces(text, longest + slack, max_combinations)
  expect report == [] and searches.size <= ands.size
  expect not pieces(text, longest - 1, max_combinations).1.is_empty()
}

test "several split parts never take more searches than the limit" (
  blocks: Blocks,
  length: ShortLength,
  max_combinations: FewCombinations,
) {
  text = text_of(blocks.map(single_words))
  largest_block = blocks.map(block => block.size).max() else 1
  expect pieces(text, length, max_combinations).0.size <= max(max_combinations, largest_block)
}

test "multiplying stops at the limit, even if a nested AND takes more searches than it seemed to" {
  nested = "x OR ((a OR b OR c OR d) AND (e OR f OR g OR h))"
  (searches, report) = pieces("({nested}) AND (y OR z)", 13, max_combinations: 33)
  expect searches.size == 17 and report == ["y OR z => *: too_many_searches"]
  expect pieces("({nested}) AND (y OR z)", 13, max_combinations: 34).0.size == 34
}

test "groups are dealt out as smaller groups, and then as pairs" {
  text = "(a OR b OR c) NEAR/1 (d OR e)"
  expect pieces(text, 29) == ([text], [])
  expect pieces(text, 28) == (["(a OR b) NEAR/1 (d OR e)", "c NEAR/1 (d OR e)"], [])
  expect pieces(text, 23) == (["(a OR b OR c) NEAR/1 d", "(a OR b OR c) NEAR/1 e"], [])
  expect pieces(text, 10, max_combinations: 1)
    == (["a NEAR/1 d", "a NEAR/1 e", "b NEAR/1 d", "b NEAR/1 e", "c NEAR/1 d", "c NEAR/1 e"], [])
  expect pieces("x AND a NEAR/1 (b OR c OR d)", 25)
    == (["x AND (a NEAR/1 (b OR c))", "x AND (a NEAR/1 d)"], [])
}

test "only a pair that's too long by itself is widened" {
  expect pieces("(a OR bcd) NEAR/1 e", 10)
    == (["a NEAR/1 e", "bcd AND e"], ["bcd NEAR/1 e => bcd AND e: too_long"])
}

test "excluded groups are never dealt out, but keep the pairs that fit" {
  expect pieces("NOT (a OR b) NEAR/1 c", 22)
    == (["NOT (a NEAR/1 c)"], ["NOT (b NEAR/1 c) => *: too_long"])
}

test "the pieces of groups count toward the limit on multiplying" {
  text = "(a OR b OR c) NEAR/1 (d OR e OR f) AND (x OR y)"
  (searches, report) = pieces(text, 18, max_combinations: 18)
  expect searches.size == 18 and report == []
  expect pieces(text, 18, max_combinations: 17).1 == ["x OR y => *: too_many_searches"]
}

// No two of these words are the same.
fn choices_from(block: Block, letters: Str) -> List<Text> {
  List.filled_by(block.size, at => letters[at..=at].repeat(block[at].lengths[0]))
}

test "each pair is searched for just once, if the longest one fits" (
  left_block: Block,
  right_block: Block,
  slack: Slack,
) {
  lefts = choices_from(left_block, "abcde")
  rights = choices_from(right_block, "fghij")
  length = "x AND ( NEAR/0 )".size + longest_of(lefts) + longest_of(rights) + slack
  (searches, report) =
    pieces("x AND ({lefts.join(" OR ")}) NEAR/0 ({rights.join(" OR ")})", length, 1)
  expect report == [] and searches.all(text => text.size <= length)

  queries = searches.map(text => search(text))
  for left in lefts {
    for right in rights {
      article = Article { words: ["x", copy left, right], subjects: [] }
      expect queries.count(query => query.matches(article)) == 1
    }
  }
}

test "a choice that fits without its brackets counts as one search" {
  expect pieces("((NOT a) OR b) AND ((NOT c) OR d)", 15, max_combinations: 4)
    == (["NOT a AND NOT c", "NOT a AND d", "b AND NOT c", "b AND d"], [])

  (searches, report) =
    pieces("((a AND (b OR c)) OR echocardiogram) AND (d OR e)", 20, max_combinations: 4)
  expect searches.size == 4 and report == []
}

test "a choice may have more combinations than can be counted" {
  blocks = List.filled(70, "(a OR b)").join(" AND ")
  expect pieces("(x OR ({blocks})) AND (y OR z)", 500).0.size <= 100
}
