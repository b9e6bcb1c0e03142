// Writes a query in the query language. Catalogs disagree about precedence, so brackets set an OR
// apart from any other operator. It relies only on `NOT a AND b` leaving b outside the NOT.
//
// A count of characters is always called a length, and its name says what it includes:
// - A query's own length has no brackets around the whole.
// - That of a part of an AND, a choice of an OR or any other operand includes the brackets that it
//   needs there.
// - Only a length `with_sign` includes the " AND " or " OR " that joins it to the next.
part proofs/printing

import ./query { Group, Phrase, Query, Term, Test }

const and_sign = " AND "
const or_sign = " OR "

// These are written as numbers, so that the claim of `text` holds the signs to them.
pub const and_sign_length = 5
pub const or_sign_length = 4
pub const brackets_length = 2

// How many characters a query is printed in. Sums of these stand for the text in the proofs that
// a search fits.
pub spec fn printed_length(query: Query) -> Int {
  claim result >= 0

  match query {
    :test(test) => printed_test_length(test)
    :near_groups(groups) => printed_group_length(groups.lefts)
      + " NEAR/ ".size
      + signed_decimal(groups.gap).char_count()
      + printed_group_length(groups.rights)
    :without(excluded) => "NOT ".size + printed_length(excluded) + operand_brackets(excluded)
    :all_of(parts) => if parts.size == 0 {
      1
    } else {
      parts.sum(part => printed_length(part) + operand_brackets(part) + and_sign_length)
        - and_sign_length
    }
    :one_of(choices) => if choices.size == 0 {
      "NOT *".size
    } else {
      choices.sum(choice => printed_length(choice) + choice_brackets(choice) + or_sign_length)
        - or_sign_length
    }
  }
}

pub spec fn operand_brackets(query: Query) -> Int {
  if query is :test(:near(_, _, _)) | :near_groups(_) | :all_of(_) | :one_of(_) {
    brackets_length
  } else {
    0
  }
}

pub spec fn choice_brackets(query: Query) -> Int {
  if query is :without(_) { brackets_length } else { operand_brackets(query) }
}

// The characters that a query adds to an AND, with a sign for each of its parts. `*` adds none.
pub spec fn part_length_with_sign(query: Query) -> Int {
  claim result >= 0

  if query is :all_of(parts) {
    parts.sum(part => printed_length(part) + operand_brackets(part) + and_sign_length)
  } else {
    printed_length(query) + operand_brackets(query) + and_sign_length
  }
}

// The most characters that a query adds to an OR, with its sign.
pub spec fn choice_length_with_sign(query: Query) -> Int {
  printed_length(query) + choice_brackets(query) + or_sign_length
}

spec fn printed_test_length(test: Test) -> Int {
  claim result >= 0

  match test {
    :phrase(phrase) => printed_phrase_length(phrase)
    :near(left, right, gap) => printed_phrase_length(left)
      + " NEAR/ ".size
      + signed_decimal(gap).char_count()
      + printed_phrase_length(right)
    :subject(heading) => heading.char_count() + "[]".size
    :subject_tree(heading, _) => heading.char_count() + "[]+".size
  }
}

spec fn printed_group_length(group: Group) -> Int {
  claim result >= 0

  if group is [only] {
    printed_phrase_length(only)
  } else {
    group.sum(phrase => printed_phrase_length(phrase) + or_sign_length)
      - or_sign_length
      + brackets_length
  }
}

spec fn printed_phrase_length(phrase: Phrase) -> Int {
  claim result >= 0

  if phrase is [term] and (term.is_stem or term.word is not "and" | "or" | "not") {
    printed_term_length(term)
  } else {
    phrase.sum(term => printed_term_length(term) + 1) + 1
  }
}

spec fn printed_term_length(term: Term) -> Int {
  term.word.char_count() + if term.is_stem { 1 } else { 0 }
}

pub fn text(query: Query) -> Text {
  claim result.char_count() == printed_length(query)

  match query {
    :test(test) => test_text(test)
    :near_groups(groups) =>
      "{group_text(groups.lefts)} NEAR/{groups.gap} {group_text(groups.rights)}"
    :without(excluded) => "NOT {operand_text(excluded)}"
    :all_of(parts) => if parts.is_empty() { "*" } else { joined(parts.map(operand_text), and_sign) }
    :one_of(choices) => if choices.is_empty() {
      "NOT *"
    } else {
      joined(choices.map(choice_text), or_sign)
    }
  }
}

// The characters that count toward a catalog's limit.
pub fn length(query: Query) -> Int {
  claim result == printed_length(query)

  text(query).char_count()
}

// The same, for a query that stands beside an AND or after a NOT.
pub fn operand_length(query: Query) -> Int {
  claim result == printed_length(query) + operand_brackets(query)

  operand_text(query).char_count()
}

// The same, for a query that's put into an AND. An AND inside an AND needs no brackets.
pub fn part_length(query: Query) -> Int {
  if query is :all_of(_) { length(query) } else { operand_length(query) }
}

// The same, for a query that stands beside an OR.
pub fn choice_length(query: Query) -> Int {
  claim result == printed_length(query) + choice_brackets(query)

  choice_text(query).char_count()
}

// The same, for one side of a NEAR.
pub fn group_length(group: Group) -> Int { group_text(group).char_count() }

fn choice_text(query: Query) -> Text {
  claim result.char_count() == printed_length(query) + choice_brackets(query)

  if query is :without(_) { "({text(query)})" } else { operand_text(query) }
}

fn operand_text(query: Query) -> Text {
  claim result.char_count() == printed_length(query) + operand_brackets(query)

  match query {
    :test(:near(_, _, _)) | :near_groups(_) | :all_of(_) | :one_of(_) => "({text(query)})"
    :test(_) | :without(_) => text(query)
  }
}

fn test_text(test: Test) -> Text {
  claim result.char_count() == printed_test_length(test)

  match test {
    :phrase(phrase) => phrase_text(phrase)
    :near(left, right, gap) => "{phrase_text(left)} NEAR/{gap} {phrase_text(right)}"
    :subject(heading) => "[{heading}]"
    :subject_tree(heading, _) => "[{heading}]+"
  }
}

fn group_text(group: Group) -> Text {
  claim result.char_count() == printed_group_length(group)

  if group is [only] { phrase_text(only) } else { "({joined(group.map(phrase_text), or_sign)})" }
}

fn phrase_text(phrase: Phrase) -> Text {
  claim result.char_count() == printed_phrase_length(phrase)

  if phrase is [term] and (term.is_stem or term.word is not "and" | "or" | "not") {
    term_text(term)
  } else {
    "\"{joined(phrase.map(term_text), " ")}\""
  }
}

fn term_text(term: Term) -> Text {
  claim result.char_count() == printed_term_length(term)

  if term.is_stem { "{term.word}*" } else { term.word }
}

fn joined(texts: [Text], sign: Str) -> Text {
  claim if texts.size > 0 {
    result.char_count()
      == texts.sum(each => each.char_count() + sign.char_count()) - sign.char_count()
  }

  proof characters_of_join(texts, sign)
  texts.join(sign)
}
