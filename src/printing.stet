// Writes a query in the query language. Catalogs disagree about precedence, so brackets set an OR
// apart from any other operator. It relies only on `NOT a AND b` leaving b outside the NOT.
import ./query { Phrase, Query, Test }

pub const and_sign = " AND "
pub const or_sign = " OR "
pub const brackets_length = 2

pub fn text(query: Query) -> Text {
  match query {
    :test(test) => test_text(test)
    :without(excluded) => "NOT {operand_text(excluded)}"
    :all_of(parts) => if parts.is_empty() { "*" } else { parts.map(operand_text).join(and_sign) }
    :one_of(choices) => if choices.is_empty() {
      "NOT *"
    } else {
      choices.map(choice_text).join(or_sign)
    }
  }
}

// The characters that count toward a catalog's limit.
pub fn length(query: Query) -> Int { text(query).char_count() }

// The same, for a query that stands beside an AND or after a NOT.
pub fn operand_length(query: Query) -> Int { operand_text(query).char_count() }

// The same, for a query that stands beside an OR.
pub fn choice_length(query: Query) -> Int { choice_text(query).char_count() }

fn choice_text(query: Query) -> Text {
  if query is :without(_) { "({text(query)})" } else { operand_text(query) }
}

fn operand_text(query: Query) -> Text {
  match query {
    :test(:near(_, _, _)) | :all_of(_) | :one_of(_) => "({text(query)})"
    :test(_) | :without(_) => text(query)
  }
}

fn test_text(test: Test) -> Text {
  match test {
    :phrase(phrase) => phrase_text(phrase)
    :near(left, right, gap) => "{phrase_text(left)} NEAR/{gap} {phrase_text(right)}"
    :subject(heading) => "[{heading}]"
    :subject_tree(heading, _) => "[{heading}]+"
  }
}

fn phrase_text(phrase: Phrase) -> Text {
  if phrase is [word] and word is not "and" | "or" | "not" {
    word
  } else {
    "\"{phrase.join(" ")}\""
  }
}
