// Reads a printed search as a strict catalog would. It shares nothing with the program's parser, so
// a slip that the parser and the printing agree on still shows.
import ./model { Abilities, Paper }
import ./samples { Heading }

pub type Reading =
  | phrase(Text)
  | near(List<Text>, List<Text>, Int)
  | subject(Heading)
  | subject_tree(Heading)
  | negation(Reading)
  | each_of(List<Reading>)
  | any_of(List<Reading>)

// Panics at a search that mixes OR with another operator, or has a NEAR beside one, without
// brackets.
pub fn reading_of(text: Str) -> Reading {
  if text == "*" { return :each_of([]) }
  choices = split_outside_brackets(text, " OR ")
  if choices.size > 1 { return :any_of(choices.map(choice => operand(choice))) }
  parts = split_outside_brackets(text, " AND ")
  if parts.size > 1 { return :each_of(parts.map(part => part_of_and(part))) }
  if not text.starts_with("NOT ") and text.cut_text(" NEAR/") is (left, some(rest)) {
    (gap, some(right)) = rest.cut(' ') else panic("NEAR has one side: {text}")
    return :near(side(left), side(right), gap.to_int() else panic("bad gap: {text}"))
  }

  part_of_and(text)
}

fn part_of_and(text: Str) -> Reading {
  if text.strip_prefix("NOT ") is some(rest) { :negation(operand(rest)) } else { operand(text) }
}

fn operand(text: Str) -> Reading {
  if split_outside_brackets(text, " ").size == 1 and inside(text, "(", ")") is some(group) {
    return reading_of(group)
  }

  if inside(text, "[", "]") is some(name) { return :subject(heading(name)) }
  if inside(text, "[", "]+") is some(name) { return :subject_tree(heading(name)) }
  :phrase(phrase(text))
}

fn side(text: Str) -> List<Text> {
  group = inside(text, "(", ")") else return [phrase(text)]
  split_outside_brackets(group, " OR ").map(choice => phrase(choice))
}

fn phrase(text: Str) -> Text {
  words = inside(text, `"`, `"`) else text
  is_plain = words.bytes.all(byte => byte is 'a'..='z' | '*' or (byte == ' ' and words != text))
  if not is_plain { panic("not a word or a phrase: {text}") }
  words
}

fn heading(name: Str) -> Heading {
  Heading.from_name(name.lower_ascii()) else panic("not a heading: {name}")
}

fn inside(text: Str, opening: Str, closing: Str) -> Str? {
  (try text.strip_prefix(opening)).strip_suffix(closing)
}

fn split_outside_brackets(text: Str, sign: Str) -> List<Text> {
  var pieces = List<Text>(), start = 0, depth = 0
  for at, byte in text.bytes {
    if byte == '(' { depth += 1 }
    if byte == ')' { depth -= 1 }
    if depth == 0 and text[at..].starts_with(sign) {
      pieces.push(text[start..at])
      start = at + sign.size
    }
  }

  pieces.push(text[start..])
  pieces
}

pub fn Reading.finds(self, paper: Paper) -> Bool {
  match self {
    :phrase(words) => paper.has_phrase(words)
    :near(lefts, rights, gap) =>
      lefts.any(left => rights.any(right => paper.has_near(left, right, gap)))
    :subject(name) => paper.headings.has(name)
    :subject_tree(top) => paper.has_tree(top)
    :negation(inner) => not inner.finds(paper)
    :each_of(parts) => parts.all(part => part.finds(paper))
    :any_of(choices) => choices.any(choice => choice.finds(paper))
  }
}

const between_tokens = ascii_set(` "()`)

// Goes by the text alone. No sample has a single word that needs quotes.
pub fn is_accepted(text: Str, abilities: Abilities) -> Bool {
  gaps = text.words().filter_map(word => (try word.strip_prefix("NEAR/")).to_int())
  tokens = text.split_in(between_tokens).list()
  text.char_count() <= (abilities.max_length else Int.max_value())
    and (abilities.phrases or not text.contains(`"`))
    and (abilities.exclusions or not text.contains("NOT"))
    and (abilities.subjects != :unindexed or not text.contains("["))
    and (abilities.subjects == :hierarchy or not text.contains("]+"))
    and gaps.all(gap => abilities.max_near is some(most) and gap <= most)
    and (abilities.near_groups
      or not (text.contains(") NEAR/") or gaps.any(gap => text.contains("NEAR/{gap} ("))))
    and not abilities.stop_words.any(word => tokens.has(word.name))
    and takes_stars(reading_of(text), abilities)
}

fn takes_stars(reading: Reading, abilities: Abilities) -> Bool {
  match reading {
    :phrase(words) => takes_stars_in(words, abilities)
    :near(lefts, rights, _) => takes_stars_in((lefts + rights).join(" "), abilities)
    :subject(_) | :subject_tree(_) => true
    :negation(inner) => takes_stars(inner, abilities)
    :each_of(operands) | :any_of(operands) => operands.all(each => takes_stars(each, abilities))
  }
}

fn takes_stars_in(words: Str, abilities: Abilities) -> Bool {
  is_allowed =
    abilities.truncation == :anywhere or (abilities.truncation == :words and not words.has(' '))
  words.words()
    .filter_map(word => word.strip_suffix("*"))
    .all(stem => is_allowed and stem.size >= abilities.min_stem)
}
