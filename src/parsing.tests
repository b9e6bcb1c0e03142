import ./printing
import ./samples { LineEnd, Sample, invisible_chars, search, with_anywhere }

fn reprinted(text: Str) -> Text { printing.text(search(text)) }

fn refusal(text: Str) -> Text {
  _ = search(text) catch e { return "{e.column}: {e.message}" }
  "accepted"
}

fn near_refusal(column: Int) -> Text {
  "{column}: NEAR joins just two words or phrases, or bracketed ORs of them"
}

fn plain(spellings: [Text]) -> Phrase { spellings.map(word => Term { word }) }

test "each kind of test is read" {
  expect search("Vaccin*") == :test(:phrase([Term { word: "vaccin", is_stem: true }]))
  expect search(`"Heart  attack"`) == :test(:phrase(plain(["heart", "attack"])))
  expect search("covid-19 near/12 lung")
    == :test(:near(plain(["covid", "19"]), plain(["lung"]), 12))
  expect search("[valve]") == :test(:subject("Valve"))
  expect search("[valve]+") == :test(:subject_tree("Valve", ["Valve", "Mitral"]))
  expect search("*") == logic.everything()
}

test "NOT applies to the next operand alone" {
  expect reprinted("a not b and c") == "a AND NOT b AND c"
  expect reprinted("(NOT a) OR b") == "(NOT a) OR b"
  expect reprinted("NOT (a OR b)") == "NOT (a OR b)"
  expect reprinted("NOT a NEAR/1 b") == "NOT (a NEAR/1 b)"
  expect reprinted("a NOT NOT b") == "a AND b"
}

test "a star may end any word, and is printed with it" {
  expect reprinted(`"Vaccin* trial*" OR low* near/2 "dos*"`)
    == `"vaccin* trial*" OR (low* NEAR/2 dos*)`
  expect reprinted("covid-19* AND anti*-viral") == `"covid 19*" AND "anti* viral"`
  expect reprinted(`NOT* AND "or*" AND near*`) == "not* AND or* AND near*"
}

test "either side of a NEAR may be a group, which is kept as written" {
  text = each(
    `(b OR a* OR b) NEAR/2 ("c d*" OR near OR "or")`,
    "(a OR b) NEAR/0 c",
    "x AND NOT (a NEAR/1 (b OR c))",
    "x OR ((a OR b) NEAR/1 c)",
  )
  expect reprinted(text) == text
  expect reprinted("NOT ((a or b) OR (c)) near/1 d AND e") == "NOT ((a OR b OR c) NEAR/1 d) AND e"
  expect search("(a) NEAR/1 ((b))") == search("a NEAR/1 b")
}

test "a group holds no other operator, and no subject" {
  (group, column) = each(
    ("(a AND b)", 4),
    ("(a NOT b)", 4),
    ("(NOT NOT a)", 2),
    ("(a OR (NOT b))", 8),
    ("(a OR b NEAR/1 c)", 9),
    ("(a OR [Lung])", 7),
  )
  expect refusal("{group} NEAR/1 x") == near_refusal(column)
  expect refusal("x NEAR/1 {group}") == near_refusal(column + 9)
}

test "groups can't be chained, left open or nested too deeply" {
  expect refusal("a NEAR/1 (b OR c) NEAR/1 d") == near_refusal(19)
  expect refusal("a NEAR/1 (b OR c") == "17: expected OR or `)`"
  expect refusal("a NEAR/1 ()") == "11: expected a word or a phrase"
  expect refusal("a NEAR/1 " + "(".repeat(501)) == "510: the brackets are nested too deeply"
}

fn refusal_of_groups(lefts: Size, rights: Size) -> Text {
  refusal(
    "({List.filled(lefts, "a").join(" OR ")}) NEAR/1 ({List.filled(rights, "b").join(" OR ")})"
  )
}

test "a NEAR may have 2,500 pairs" {
  expect refusal_of_groups(50, 50) == "accepted" and refusal_of_groups(2500, 1) == "accepted"
  expect refusal_of_groups(41, 61) == "205: this NEAR has more than 2,500 pairs"
  expect refusal_of_groups(1, 2501) == "5: this NEAR has more than 2,500 pairs"
}

test "a word may look like an operator" {
  expect reprinted(`notch OR "or" OR near OR not-for-profit // a comment`)
    == `notch OR "or" OR near OR "not for profit"`
}

test "a comment ends with its line, in a file whose lines end in CR" {
  expect reprinted("aspirin // the drug\rOR ibuprofen\r") == "aspirin OR ibuprofen"
}

test "a search that could be read two ways is refused" {
  expect refusal(each("a OR b AND c", "a OR b NOT c")).starts_with("8: use brackets")
  expect refusal("a AND b OR c").starts_with("9: use brackets")
  expect refusal("heart attack") == "7: expected AND, OR, NOT or the end of the search"
  expect refusal(each("*itis", "h*art", "a**", `"a b"*`, `"a * b"`, `"a-*"`, "a*?", "wom?n"))
    .starts_with("1: wildcards")
  expect refusal("a AND -b") == "7: expected a word or a phrase"
  expect refusal("a NEAR/1 b NEAR/1 c") == near_refusal(12)
}

test "a journal's asterisk is a wildcard too" {
  expect refusal(`"vaccin∗ trial"`).starts_with("1: wildcards")
}

test "curly quotes don't join two phrases into one" {
  expect refusal(`"heart attack” OR “stroke"`)
    == "1: this phrase has a curly quote in it, so use straight ones"
}

test "a NOT needs brackets on either side of an OR" {
  expect refusal("NOT rats OR mice").starts_with("10: use brackets")
  expect refusal("mice OR NOT rats").starts_with("9: use brackets")
  expect refusal("a OR b OR not c OR d").starts_with("11: use brackets")
  expect refusal("x AND (NOT NOT a OR b)").starts_with("18: use brackets")
  expect refusal("NOT (a) OR b").starts_with("9: use brackets")
}

test "a mistake is reported where it is" {
  expect refusal(each("", `""`, "()")).ends_with(": expected a word or a phrase")
  expect refusal("(a OR b") == "8: expected AND, OR, NOT or `)`"
  expect refusal(`a OR "b`) == "6: this quote is never closed"
  expect refusal("a OR [Lung") == "6: this `[` is never closed"
  expect refusal("a OR [Lungs]") == "6: [Lungs] isn't in the outline of subjects"
  expect refusal("a OR AND b").starts_with("6: expected a word, but found an operator")
  expect refusal(each("a NEAR b", "a NEAR/-1 b", "a NEAR/3b", "a NEAR/99999999999999999999 b"))
    .starts_with("3: NEAR needs")
}

test "brackets may be nested 500 deep" {
  expect refusal("(".repeat(500) + "a" + ")".repeat(500)) == "accepted"
  expect refusal("(".repeat(501)) == "501: the brackets are nested too deeply"
}

test "a printed search reads back the same" (sample: Sample) {
  query = search(sample.text())
  expect search(printing.text(query)) == query
}

data Row { choice: Sample, comment: Sample?, end: LineEnd }

test "every line of a search is read, and no comment is, however the lines end" (rows: List<Row>) {
  var text = "x "
  for row in rows {
    text.add("OR ({row.choice.text()})")
    if row.comment is some(comment) { text.add(" // {comment.text()}") }
    text.add(row.end.text)
  }

  expect search(text) == logic.one_of([search("x")] + rows.map(row => search(row.choice.text())))
  _ = search(text + ")") catch e {
    expect e.line == rows.size + 1
    return
  }

  panic("a stray bracket was accepted")
}

test "a star is refused everywhere but at the end of a word" {
  pieces = `(ab| OR "cd| e|" NEAR/2 "f|") AND [Heart]+ NOT g|-h|`.split('|').list()
  allowed =
    List.filled_by(pieces.size - 1, at => "{pieces[..at + 1].join("")}*{pieces[at + 1..].join("")}")
  for text in with_anywhere(pieces.join(""), '*') {
    expect (refusal(text) == "accepted") == allowed.has(text)
  }
}

test "a wildcard of any other shape is refused, wherever it is" {
  for wildcard in "?$#＊？＄＃﹡﹖﹩﹟∗⁎✱✲✳⋆★".chars {
    for text in with_anywhere(`(ab OR "cd e" NEAR/2 "f") AND [Heart]+ NOT g-h`, wildcard) {
      expect refusal(text) != "accepted"
    }
  }
}

const pluses = "+⁺₊＋﹢\u{fb29}˖➕±∓"
const minuses = "-−⁻₋－﹣‐‑‒–—―﹘⸺˗⁃⁒➖"

fn sign_refusal(column: Int) -> Text {
  "{column}: a plus or minus sign can't be searched for, so leave it out"
}

test "a sign of any shape is refused at the end of any word, quoted or bare" {
  pieces = `(ab| OR "cd| é|"| NEAR/2 f4|) AND [Heart]+ AND i| NEAR/1 j| NOT g-h|`.split('|').list()
  for sign in "{pluses}{minuses}".chars {
    for at in 1..pieces.size {
      head = pieces[..at].join("")
      expect refusal("{head}{sign}{pieces[at..].join("")}") == sign_refusal(head.char_count() + 1)
    }
  }
}

test "a sign after a star counts as straight after the word" {
  for sign in "{pluses}{minuses}".chars {
    expect refusal("her*{sign}") == sign_refusal(5)
    expect refusal("\"her*{sign} cells\"") == sign_refusal(6)
    expect refusal("\"her*({sign})\"") == sign_refusal(7)
  }
}

test "a minus of any shape may join two words, but a plus may not" {
  for sign in minuses.chars { expect reprinted("\"covid{sign}19\"") == `"covid 19"` }
  for sign in pluses.chars {
    expect refusal("\"cd4{sign}cd25\"") == sign_refusal(5)
    expect refusal("cd4{sign}cd25") == sign_refusal(4)
  }
}

test "no invisible character hides a sign, or makes one of a hyphen" {
  for c in invisible_chars() {
    expect refusal("\"a{c}+\"") == sign_refusal(4)
    expect refusal("\"a-{c}\"") == sign_refusal(3)
    expect refusal("a-{c}") == sign_refusal(2)
    expect refusal("\"a{c}({c}-{c})\"") == sign_refusal(6)
    expect reprinted("\"a{c}-{c}b\"") == `"a b"`
  }
}

test "a sign of any shape is refused if it's alone in round brackets after a word" {
  for sign in "{pluses}{minuses}".chars {
    expect refusal("\"HER2({sign})\"") == sign_refusal(7)
    expect refusal("\"HER2 ({sign}) cells\"") == sign_refusal(8)
    expect refusal("\"(HER2)\u{a0}(\u{a0}{sign} )\"") == sign_refusal(11)
    expect refusal("\"HER2⁽{sign}⁾\"") == sign_refusal(7)
    expect refusal("\"HER2（{sign}）\"") == sign_refusal(7)
    expect refusal("HER2({sign})") == sign_refusal(6)
  }
}

test "any other sign is punctuation" {
  expect reprinted(each(`"HER2 -"`, `"(+)-HER2"`, `"HER2 (+/-)"`, `("HER2 (-")`)) == "her2"
  expect reprinted(`"score (-2)"`) == `"score 2"`
}

test "a heading or a comment may have a sign" {
  expect parse("[CD4+ Cells]+ // not CD8+", subjects.parse("CD4+ Cells\n HER2-"))
    == :test(:subject_tree("CD4+ Cells", ["CD4+ Cells", "HER2-"]))
  expect reprinted("a// b+ c-") == "a"
}

table Keystroke | text: Str {
  letter        | "é"
  digit         | "4"
  plus          | "+"
  minus         | "–"
  space         | " "
  slash         | "/"
}

test "a phrase is refused at the first sign that ends a word, and only then" (
  rest: List<Keystroke>,
) {
  keys: List<Keystroke> = [Keystroke.letter] + rest
  var expected = "accepted"
  for at in reverse 1..keys.size {
    is_hyphen = keys[at] is :minus and keys.get(at + 1) is some(:letter | :digit)
    if keys[at - 1] is :letter | :digit and keys[at] is :plus | :minus and not is_hyphen {
      expected = sign_refusal(at + 2)
    }
  }

  expect refusal("\"{keys.map(key => key.text).join("")}\"") == expected
}

table Quote   | text: Str {
  straight    | `"`
  left        | "“"
  right       | "”"
  low         | "„"
  reversed    | "\u{201f}"
  left_angle  | "«"
  right_angle | "»"
  wide        | "\u{ff02}"
}

test "a search with quotes of any shapes is refused, or means what it would with straight ones" (
  sample: Sample,
  quotes: List<Quote>,
) {
  var text = ""
  for at, piece in sample.text().split('"').list() {
    if at > 0 { text.add((quotes.get(at - 1) else Quote.straight).text) }
    text.add(piece)
  }

  query = search(text) catch _ { return }
  expect query == search(sample.text())
}

test "a damaged search is refused, or reads back the same" (position: u8, replacement: Char?) {
  var chars = `(a OR "b c" NEAR/2 d) AND [Heart]+ NOT e-f`.char_list()
  index = Int(position) % chars.size
  if replacement is some(c) { chars[index] = c } else { chars.truncate(index) }
  query = search(chars.map(c => "{c}").join("")) catch _ { return }
  expect search(printing.text(query)) == query
}
