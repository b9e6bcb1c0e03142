// Reads the query language, which README.md describes.
import scan
import ./line_ends
import ./logic
import ./marks { bad_wildcard }
import ./query { Group, Groups, Phrase, Query, Term, Test }
import ./subjects { Hierarchy }
import ./words

// This keeps every later step within the stack.
pub const max_nesting = 500

// The most pairs that a NEAR between groups may stand for.
const max_pairs = 2500

pub fn parse(text: Str, hierarchy: Hierarchy, nesting: Int = max_nesting) -> Query {
  source = line_ends.to_lf(text)
  var input = scan.new(source, scan.Comments { line: "//" })
  query = if input.eat_token("*") {
    if words.begins_with_word(source[input.offset()..]) {
      fail bad_wildcard(input, input.offset() - 1)
    }

    logic.everything()
  } else {
    parse_group(edit input, hierarchy, nesting)
  }

  if input.skip_to_token() is not none { fail unexpected(input, "the end of the search") }
  query
}

// Reads operands that are joined by OR, or else by AND and NOT. `nesting` is how many more
// brackets may open.
fn parse_group(edit input: scan.Scanner, hierarchy: Hierarchy, nesting: Int) -> Query {
  begins_with_not = next_word(edit input) == "not"
  var operands: List<Query> = [parse_operand(edit input, hierarchy, nesting)]
  is_choice = not begins_with_not and next_word(edit input) == "or"
  loop {
    operator = next_word(edit input)
    if operator is not "and" | "or" | "not" { break }
    if (operator == "or") != is_choice { fail needs_brackets(input) }

    // `a NOT b` is short for `a AND NOT b`, so a NOT is left for the operand to read.
    if operator != "not" { _ = eat_bare_word(edit input) }
    if is_choice and next_word(edit input) == "not" { fail needs_brackets(input) }
    operands.push(parse_operand(edit input, hierarchy, nesting))
  }

  if is_choice { logic.one_of(operands) } else { logic.all_of(operands) }
}

fn parse_operand(edit input: scan.Scanner, hierarchy: Hierarchy, nesting: Int) -> Query {
  var is_excluded = false
  while next_word(edit input) == "not" {
    _ = eat_bare_word(edit input)
    is_excluded = not is_excluded
  }

  operand: Query = match input.peek() {
    '(' => parse_brackets(edit input, hierarchy, nesting)
    '[' => :test(parse_subject(edit input, hierarchy))
    else => parse_words(edit input, nesting)
  }

  if next_word(edit input) == "near" { fail bad_near(input) }
  if is_excluded { logic.without(operand) } else { operand }
}

fn parse_brackets(edit input: scan.Scanner, hierarchy: Hierarchy, nesting: Int) -> Query {
  start = copy input
  open_bracket(edit input, nesting)
  group = parse_group(edit input, hierarchy, nesting - 1)
  if not input.eat_token(")") { fail unexpected(input, "`)`") }
  if next_word(edit input) != "near" { return group }

  // It's a side of a NEAR. That's read again, as `group` no longer shows a NOT NOT.
  input = start
  parse_words(edit input, nesting)
}

fn open_bracket(edit input: scan.Scanner, nesting: Int) {
  if nesting <= 0 { fail input.error("the brackets are nested too deeply") }
  input.expect_token("(")
}

fn parse_subject(edit input: scan.Scanner, hierarchy: Hierarchy) -> Test {
  // The other claims take a family as they find it, and this is the only place where one is made.
  claim if succeeds and result is :subject_tree(top, family) { hierarchy.is_family(top, family) }

  start = input.offset()
  input.expect_token("[")
  name = input.eat_until(']')
  if not input.eat("]") { fail input.error_at(start, "this `[` is never closed") }
  heading = hierarchy.find(name)
    else fail input.error_at(start, "[{name}] isn't in the outline of subjects")
  if input.eat("+") { :subject_tree(heading, hierarchy.family(heading)) } else { :subject(heading) }
}

// Reads a phrase, or two sides that are joined by NEAR.
fn parse_words(edit input: scan.Scanner, nesting: Int) -> Query {
  lefts = parse_side(edit input, nesting)
  if next_word(edit input) != "near" and lefts is [only] { return :test(:phrase(only)) }
  start = input.offset()
  _ = eat_bare_word(edit input)
  number = if input.eat("/") { eat_bare_word(edit input) } else { "" }
  gap = number.parse_digits(10)
    else fail input.error_at(start, "NEAR needs the most words that may come between, as in NEAR/3")
  rights = parse_side(edit input, nesting)
  if lefts.size * rights.size > max_pairs {
    fail input.error_at(start, "this NEAR has more than {max_pairs.with_commas()} pairs")
  }

  Groups { lefts, rights, gap }.query()
}

// Reads a phrase, or a bracketed OR of them.
fn parse_side(edit input: scan.Scanner, nesting: Int) -> Group {
  if input.skip_to_token() != '(' { return [parse_phrase(edit input)] }
  open_bracket(edit input, nesting)
  var choices = List<Phrase>()
  loop {
    if next_word(edit input) == "not" or input.peek() == '[' { fail bad_near(input) }
    choices.append(parse_side(edit input, nesting - 1))
    if next_word(edit input) != "or" { break }
    _ = eat_bare_word(edit input)
  }

  if next_word(edit input) is "and" | "not" | "near" { fail bad_near(input) }
  if not input.eat_token(")") { fail input.error("expected OR or `)`") }
  choices
}

fn parse_phrase(edit input: scan.Scanner) -> Phrase {
  if next_word(edit input) is "and" | "or" | "not" {
    fail input.error("expected a word, but found an operator; to search for it, put it in quotes")
  }

  start = input.offset()
  is_quoted = input.eat("\"")
  spelling = if is_quoted { input.eat_until('"') } else { eat_bare_word(edit input) }
  if is_quoted and not input.eat("\"") { fail input.error_at(start, "this quote is never closed") }

  terms = words.with_stars(spelling).map(word => term_of(word) else fail bad_wildcard(input, start))
  marks.check_phrase(input, start, spelling)
  if terms.is_empty() { fail input.error_at(start, "expected a word or a phrase") }
  terms
}

// Returns none if there's a star that doesn't end a word.
fn term_of(spelling: Str) -> Term? {
  (word, some(rest)) = spelling.cut('*') else return Term { word: spelling }
  if rest.is_empty() and not word.is_empty() { Term { word, is_stem: true } } else { none }
}

// A word may have hyphens and apostrophes, as covid-19 has, and then stands for a phrase. Its stars
// are read with it, so `not*` is no operator.
fn eat_bare_word(edit input: scan.Scanner) -> Str {
  if not (input.peek() is some(first) and words.is_word_char(first)) { return "" }
  input.eat_chars_while(c => words.is_word_char(c) or c is '-' | '\'' | '’' | '*')
}

// Skips to the next token. If that's a bare word, returns it in lower case, and leaves it unread.
fn next_word(edit input: scan.Scanner) -> Text {
  _ = input.skip_to_token()
  var ahead = copy input
  eat_bare_word(edit ahead).lower_ascii()
}

fn bad_near(input: scan.Scanner) -> scan.ParseError {
  input.error("NEAR joins just two words or phrases, or bracketed ORs of them")
}

fn needs_brackets(input: scan.Scanner) -> scan.ParseError {
  input.error("use brackets to mix OR with AND or NOT, since catalogs read that differently")
}

fn unexpected(input: scan.Scanner, ending: Str) -> scan.ParseError {
  input.error("expected AND, OR, NOT or {ending}")
}
