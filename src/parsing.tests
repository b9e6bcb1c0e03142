import ./printing
import ./samples { LineEnd, Sample, plain, search, with_anywhere }

pub fn reprinted(text: Str) -> Text { printing.text(search(text)) }

pub fn refusal(text: Str) -> Text {
  _ = search(text) catch e { return "{e.column}: {e.message}" }
  "accepted"
}

fn near_refusal(column: Int) -> Text {
  "{column}: NEAR joins just two words or phrases, or bracketed ORs of them"
}

test "each kind of test is read" {
  expect search("Vaccin*") == :test(:phrase([Term { word: "vaccin", is_stem: true }]))
  expect search(`"Heart  attack"`) == :test(:phrase(plain(["heart", "attack"])))
  expect search("covid-19 near/12 lung")
    == :test(:near(plain(["covid", "19"]), plain(["lung"]), 12))
  expect search("[valve]") == :test(:subject("Valve"))
  expect search("[valve]+") == :test(:subject_tree("Valve", ["Valve", "Mitral"]))
  expect search("*") == logic.everything()
}

test "NOT applies to the next operand alone" {
  expect reprinted("a not b and c") == "a AND NOT b AND c"
  expect reprinted("(NOT a) OR b") == "(NOT a) OR b"
  expect reprinted("NOT (a OR b)") == "NOT (a OR b)"
  expect reprinted("NOT a NEAR/1 b") == "NOT (a NEAR/1 b)"
  expect reprinted("a NOT NOT b") == "a AND b"
}

test "a star may end any word, and is printed with it" {
  expect reprinted(`"Vaccin* trial*" OR low* near/2 "dos*"`)
    == `"vaccin* trial*" OR (low* NEAR/2 dos*)`
  expect reprinted("covid-19* AND anti*-viral") == `"covid 19*" AND "anti* viral"`
  expect reprinted(`NOT* AND "or*" AND near*`) == "not* AND or* AND near*"
}

test "either side of a NEAR may be a group, which is kept as written" {
  text = each(
    `(b OR a* OR b) NEAR/2 ("c d*" OR near OR "or")`,
    "(a OR b) NEAR/0 c",
    "x AND NOT (a NEAR/1 (b OR c))",
    "x OR ((a OR b) NEAR/1 c)",
  )
  expect reprinted(text) == text
  expect reprinted("NOT ((a or b) OR (c)) near/1 d AND e") == "NOT ((a OR b OR c) NEAR/1 d) AND e"
  expect search("(a) NEAR/1 ((b))") == search("a NEAR/1 b")
}

test "a group holds no other operator, and no subject" {
  (group, column) = each(
    ("(a AND b)", 4),
    ("(a NOT b)", 4),
    ("(NOT NOT a)", 2),
    ("(a OR (NOT b))", 8),
    ("(a OR b NEAR/1 c)", 9),
    ("(a OR [Lung])", 7),
  )
  expect refusal("{group} NEAR/1 x") == near_refusal(column)
  expect refusal("x NEAR/1 {group}") == near_refusal(column + 9)
}

test "groups can't be chained, left open or nested too deeply" {
  expect refusal("a NEAR/1 (b OR c) NEAR/1 d") == near_refusal(19)
  expect refusal("a NEAR/1 (b OR c") == "17: expected OR or `)`"
  expect refusal("a NEAR/1 ()") == "11: expected a word or a phrase"
  expect refusal("a NEAR/1 " + "(".repeat(501)) == "510: the brackets are nested too deeply"
}

fn refusal_of_groups(lefts: Size, rights: Size) -> Text {
  refusal(
    "({List.filled(lefts, "a").join(" OR ")}) NEAR/1 ({List.filled(rights, "b").join(" OR ")})"
  )
}

test "a NEAR may have 2,500 pairs" {
  expect refusal_of_groups(50, 50) == "accepted" and refusal_of_groups(2500, 1) == "accepted"
  expect refusal_of_groups(41, 61) == "205: this NEAR has more than 2,500 pairs"
  expect refusal_of_groups(1, 2501) == "5: this NEAR has more than 2,500 pairs"
}

test "a word may look like an operator" {
  expect reprinted(`notch OR "or" OR near OR not-for-profit // a comment`)
    == `notch OR "or" OR near OR "not for profit"`
}

test "a comment ends with its line, in a file whose lines end in CR" {
  expect reprinted("aspirin // the drug\rOR ibuprofen\r") == "aspirin OR ibuprofen"
}

test "a search that could be read two ways is refused" {
  expect refusal(each("a OR b AND c", "a OR b NOT c")).starts_with("8: use brackets")
  expect refusal("a AND b OR c").starts_with("9: use brackets")
  expect refusal("heart attack") == "7: expected AND, OR, NOT or the end of the search"
  expect refusal(each("*itis", "h*art", "a**", `"a b"*`, `"a * b"`, `"a-*"`, "a*?", "wom?n"))
    .starts_with("1: wildcards")
  expect refusal("a AND -b") == "7: expected a word or a phrase"
  expect refusal("a NEAR/1 b NEAR/1 c") == near_refusal(12)
}

test "a NOT needs brackets on either side of an OR" {
  expect refusal("NOT rats OR mice").starts_with("10: use brackets")
  expect refusal("mice OR NOT rats").starts_with("9: use brackets")
  expect refusal("a OR b OR not c OR d").starts_with("11: use brackets")
  expect refusal("x AND (NOT NOT a OR b)").starts_with("18: use brackets")
  expect refusal("NOT (a) OR b").starts_with("9: use brackets")
}

test "a mistake is reported where it is" {
  expect refusal(each("", `""`, "()")).ends_with(": expected a word or a phrase")
  expect refusal("(a OR b") == "8: expected AND, OR, NOT or `)`"
  expect refusal(`a OR "b`) == "6: this quote is never closed"
  expect refusal("a OR [Lung") == "6: this `[` is never closed"
  expect refusal("a OR [Lungs]") == "6: [Lungs] isn't in the outline of subjects"
  expect refusal("a OR AND b").starts_with("6: expected a word, but found an operator")
  expect refusal(each("a NEAR b", "a NEAR/-1 b", "a NEAR/3b", "a NEAR/99999999999999999999 b"))
    .starts_with("3: NEAR needs")
}

test "brackets may be nested 500 deep" {
  expect refusal("(".repeat(500) + "a" + ")".repeat(500)) == "accepted"
  expect refusal("(".repeat(501)) == "501: the brackets are nested too deeply"
}

test "a printed search reads back the same" (sample: Sample) {
  query = search(sample.text())
  expect search(printing.text(query)) == query
}

data Row { choice: Sample, comment: Sample?, end: LineEnd }

test "every line of a search is read, and no comment is, however the lines end" (rows: List<Row>) {
  var text = "x "
  for row in rows {
    text.add("OR ({row.choice.text()})")
    if row.comment is some(comment) { text.add(" // {comment.text()}") }
    text.add(row.end.text)
  }

  expect search(text) == logic.one_of([search("x")] + rows.map(row => search(row.choice.text())))
  _ = search(text + ")") catch e {
    expect e.line == rows.size + 1
    return
  }

  panic("a stray bracket was accepted")
}

test "a star is refused everywhere but at the end of a word" {
  pieces = `(ab| OR "cd| e|" NEAR/2 "f|") AND [Heart]+ NOT g|-h|`.split('|').list()
  allowed =
    List.filled_by(pieces.size - 1, at => "{pieces[..at + 1].join("")}*{pieces[at + 1..].join("")}")
  for text in with_anywhere(pieces.join(""), '*') {
    expect (refusal(text) == "accepted") == allowed.has(text)
  }
}

test "a damaged search is refused, or reads back the same" (position: u8, replacement: Char?) {
  var chars = `(a OR "b c" NEAR/2 d) AND [Heart]+ NOT e-f`.char_list()
  index = Int(position) % chars.size
  if replacement is some(c) { chars[index] = c } else { chars.truncate(index) }
  query = search(chars.map(c => "{c}").join("")) catch _ { return }
  expect search(printing.text(query)) == query
}
