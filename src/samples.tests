// Searches and records for the other tests to use. They have few words and subjects, so that their
// parts often overlap.
import unicode
import ./abstracts { Abstract }
import ./parsing
import ./query { Phrase, Query, Term }
import ./subjects { Hierarchy }

pub const outline = "Heart\n Valve\n  Mitral\n Rhythm\nLung"

pub fn hierarchy() -> Hierarchy {
  subjects.parse(outline) catch _ { panic("it's a good outline") }
}

pub fn search(text: Str) -> Query { parsing.parse(text, hierarchy()) }

// Returns a phrase that has no stars.
pub fn plain(spellings: [Text]) -> Phrase { spellings.map(word => Term { word }) }

pub table Words | text: Str {
  a             | "a"
  b             | "b"
  long          | "electrocardiogram"
  a_b           | "a b"
  b_a           | "b a"
  a_b_a         | "a b a"
  short_stem    | "a*"
  long_stem     | "electro*"
  last_stem     | "b a*"
  two_stems     | "electro* b a*"
}

pub type Heading = heart | valve | mitral | rhythm | lung
pub type SmallGap = Int where 0 <= it <= 3
pub type Side = List<Words> where 1 <= it.size <= 3

pub type Sample =
  | phrase(Words)
  | near(Words, Words, SmallGap)
  | groups(Side, Side, SmallGap)
  | subject(Heading)
  | subject_tree(Heading)
  | negation(Sample)
  | both(Sample, Sample)
  | either(Sample, Sample)

pub fn Sample.text(self) -> Text {
  match self {
    :phrase(words) => `"` + words.text + `"`
    :near(left, right, gap) => "\"{left.text}\" NEAR/{gap} \"{right.text}\""
    :groups(lefts, rights, gap) => "{side_text(lefts)} NEAR/{gap} {side_text(rights)}"
    :subject(heading) => "[{heading.name}]"
    :subject_tree(heading) => "[{heading.name}]+"
    :negation(inner) => "NOT ({inner.text()})"
    :both(left, right) => "({left.text()}) AND ({right.text()})"
    :either(left, right) => "({left.text()}) OR ({right.text()})"
  }
}

fn side_text(side: Side) -> Text {
  "(" + side.map(words => `"` + words.text + `"`).join(" OR ") + ")"
}

// Only ids that are exactly the same are one.
pub table Id | text: Str {
  lower      | "p1"
  upper      | "P1"
  spaced     | "p1 "
}

// A record's text, and the words that it's read as.
pub table Wording | text: Str           | plain: Str {
  a               | "a"                 | "a"
  starred         | "a*"                | "a"
  b               | "b"                 | "b"
  a_b             | "a b"               | "a b"
  punctuated      | "A, B."             | "a b"
  wide            | "ａ-ｂ"             | "a b"
  b_a             | "b a"               | "b a"
  b_a_starred     | "b a*"              | "b a"
  a_b_a           | "a b a"             | "a b a"
  stem            | "electro*"          | "electro"
  stem_b_a        | "electro* b a*"     | "electro b a"
  long            | "electrocardiogram" | "electrocardiogram"
  blank           | ""                  | ""
  dots            | "..."               | ""
}

// With so few ids and texts, records are often copies.
pub data Record { id: Id, wording: Wording, headings: List<Heading>, is_from_medline: Bool }

pub fn Record.exported(self) -> Abstract {
  names =
    @headings.map(each => if @is_from_medline { "*{each.name}/surgery" } else { "{each.name}" })
  Abstract { id: @id.text, text: @wording.text, subjects: names }
}

// These are all that Unicode says must end a line.
pub table LineEnd     | text: Str {
  lf                  | "\n"
  cr_lf               | "\r\n"
  cr                  | "\r"
  vertical_tab        | "\u{b}"
  form_feed           | "\u{c}"
  next_line           | "\u{85}"
  line_separator      | "\u{2028}"
  paragraph_separator | "\u{2029}"
}

// These are all that Unicode has assigned and says aren't shown.
pub fn invisible_chars() -> List<Char> {
  var found = List<Char>()
  for code in 0..0xe1000 {
    c = Char.of(u32(code)) else continue
    if unicode.is_default_ignorable(c) and unicode.category(c).label != "Cn" { found.push(c) }
  }

  found
}

// These are the ligatures, the subscript digits, and the wide, bold and italic letters and digits.
pub fn typeset_letters() -> List<Char> {
  var found = "₀₁₂₃₄₅₆₇₈₉".char_list()
  for (first, last) in [(0xfb00, 0xfb06), (0xff10, 0xff5a), (0x1d400, 0x1d7ff)] {
    for code in first..=last {
      c = Char.of(u32(code)) else continue
      if unicode.is_letter(c) or unicode.is_digit(c) { found.push(c) }
    }
  }

  found
}

// Returns a copy of the text for each place where the character could be put in.
pub fn with_anywhere(text: Str, c: Char) -> List<Text> {
  var copies: List<Text> = ["{text}{c}"]
  for (at, _) in unicode.char_indices(text) { copies.push("{text[..at]}{c}{text[at..]}") }
  copies
}
