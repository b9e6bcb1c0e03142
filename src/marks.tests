import ./parsing { parse, refusal, reprinted }
import ./samples { Sample, invisible_chars, search, with_anywhere }
import ./subjects

test "a journal's asterisk is a wildcard too" {
  expect refusal(`"vaccin∗ trial"`).starts_with("1: wildcards")
}

test "a wildcard of any other shape is refused, wherever it is" {
  for wildcard in "?$#＊？＄＃﹡﹖﹩﹟∗⁎✱✲✳⋆★".chars {
    for text in with_anywhere(`(ab OR "cd e" NEAR/2 "f") AND [Heart]+ NOT g-h`, wildcard) {
      expect refusal(text) != "accepted"
    }
  }
}

const pluses = "+⁺₊＋﹢\u{fb29}˖➕±∓"
const minuses = "-−⁻₋－﹣‐‑‒–—―﹘⸺˗⁃⁒➖"

fn sign_refusal(column: Int) -> Text {
  "{column}: a plus or minus sign can't be searched for, so leave it out"
}

test "a sign of any shape is refused at the end of any word, quoted or bare" {
  pieces = `(ab| OR "cd| é|"| NEAR/2 f4|) AND [Heart]+ AND i| NEAR/1 j| NOT g-h|`.split('|').list()
  for sign in "{pluses}{minuses}".chars {
    for at in 1..pieces.size {
      head = pieces[..at].join("")
      expect refusal("{head}{sign}{pieces[at..].join("")}") == sign_refusal(head.char_count() + 1)
    }
  }
}

test "a sign after a star counts as straight after the word" {
  for sign in "{pluses}{minuses}".chars {
    expect refusal("her*{sign}") == sign_refusal(5)
    expect refusal("\"her*{sign} cells\"") == sign_refusal(6)
    expect refusal("\"her*({sign})\"") == sign_refusal(7)
  }
}

test "a minus of any shape may join two words, but a plus may not" {
  for sign in minuses.chars { expect reprinted("\"covid{sign}19\"") == `"covid 19"` }
  for sign in pluses.chars {
    expect refusal("\"cd4{sign}cd25\"") == sign_refusal(5)
    expect refusal("cd4{sign}cd25") == sign_refusal(4)
  }
}

test "no invisible character hides a sign, or makes one of a hyphen" {
  for c in invisible_chars() {
    expect refusal("\"a{c}+\"") == sign_refusal(4)
    expect refusal("\"a-{c}\"") == sign_refusal(3)
    expect refusal("a-{c}") == sign_refusal(2)
    expect refusal("\"a{c}({c}-{c})\"") == sign_refusal(6)
    expect reprinted("\"a{c}-{c}b\"") == `"a b"`
  }
}

test "a sign of any shape is refused if it's alone in round brackets after a word" {
  for sign in "{pluses}{minuses}".chars {
    expect refusal("\"HER2({sign})\"") == sign_refusal(7)
    expect refusal("\"HER2 ({sign}) cells\"") == sign_refusal(8)
    expect refusal("\"(HER2)\u{a0}(\u{a0}{sign} )\"") == sign_refusal(11)
    expect refusal("\"HER2⁽{sign}⁾\"") == sign_refusal(7)
    expect refusal("\"HER2（{sign}）\"") == sign_refusal(7)
    expect refusal("HER2({sign})") == sign_refusal(6)
  }
}

test "any other sign is punctuation" {
  expect reprinted(each(`"HER2 -"`, `"(+)-HER2"`, `"HER2 (+/-)"`, `("HER2 (-")`)) == "her2"
  expect reprinted(`"score (-2)"`) == `"score 2"`
}

test "a heading or a comment may have a sign" {
  expect parse("[CD4+ Cells]+ // not CD8+", subjects.parse("CD4+ Cells\n HER2-"))
    == :test(:subject_tree("CD4+ Cells", ["CD4+ Cells", "HER2-"]))
  expect reprinted("a// b+ c-") == "a"
}

table Keystroke | text: Str {
  letter        | "é"
  digit         | "4"
  plus          | "+"
  minus         | "–"
  space         | " "
  slash         | "/"
}

test "a phrase is refused at the first sign that ends a word, and only then" (
  rest: List<Keystroke>,
) {
  keys: List<Keystroke> = [Keystroke.letter] + rest
  var expected = "accepted"
  for at in reverse 1..keys.size {
    is_hyphen = keys[at] is :minus and keys.get(at + 1) is some(:letter | :digit)
    if keys[at - 1] is :letter | :digit and keys[at] is :plus | :minus and not is_hyphen {
      expected = sign_refusal(at + 2)
    }
  }

  expect refusal("\"{keys.map(key => key.text).join("")}\"") == expected
}

test "curly quotes don't join two phrases into one" {
  expect refusal(`"heart attack” OR “stroke"`)
    == "1: this phrase has a curly quote in it, so use straight ones"
}

table Quote   | text: Str {
  straight    | `"`
  left        | "“"
  right       | "”"
  low         | "„"
  reversed    | "\u{201f}"
  left_angle  | "«"
  right_angle | "»"
  wide        | "\u{ff02}"
}

test "a search with quotes of any shapes is refused, or means what it would with straight ones" (
  sample: Sample,
  quotes: List<Quote>,
) {
  var text = ""
  for at, piece in sample.text().split('"').list() {
    if at > 0 { text.add((quotes.get(at - 1) else Quote.straight).text) }
    text.add(piece)
  }

  query = search(text) catch _ { return }
  expect query == search(sample.text())
}
