// The combinations of a query, which are the ways to take one choice from each of its ORs.
part proofs/combinations

import ./printing { and_sign_length, operand_brackets, printed_length }
import ./query { Article, Query, holds }

// True if the query is just tests, joined by AND and OR.
pub spec fn is_plain(query: Query) -> Bool {
  claim if result { not holds(query, Article { words: [], subjects: [] }) }

  match query {
    :test(_) => true
    :near_groups(_) | :without(_) => false
    :all_of(operands) | :one_of(operands) => operands.size > 0
      and every operand in operands { is_plain(operand) }
  }
}

// How many combinations a plain query has.
pub spec fn combination_count(query: Query) -> Int {
  claim if is_plain(query) { result >= 1 }

  match query {
    :all_of(parts) => product_of(parts.map(part => combination_count(part)))
    :one_of(choices) => choices.sum(choice => combination_count(choice))
    else => 1
  }
}

// The length of a plain query's longest combination, with brackets around any NEAR. `*` adds
// none to an AND.
pub spec fn max_combination_length(query: Query) -> Int {
  match query {
    :all_of(parts) =>
      parts.sum(part => max_combination_length(part) + and_sign_length) - and_sign_length
    :one_of(choices) => largest(choices.map(choice => max_combination_length(choice)))
    else => printed_length(query) + operand_brackets(query)
  }
}

// Groups count as the OR of their pairs. Returns none if the count is too large for an Int.
pub fn count(query: Query) -> Int? {
  claim if is_plain(query) {
    if result is some(n) {
      n == combination_count(query)
    } else {
      combination_count(query) > Int.max_value()
    }
  }

  match query {
    :test(_) | :without(_) => 1
    :near_groups(groups) => groups.lefts.size * groups.rights.size
    :all_of(parts) => {
      spec factors = parts.map(part => combination_count(part))
      var total = 1
      for at, part in parts {
        invariant if is_plain(query) { total == product_of(factors[..at]) }

        proof next_factor(factors, at)
        total = try total.checked_mul(try count(part))
      }

      total
    }
    :one_of(choices) => {
      var total = 0
      for at, choice in choices {
        invariant if is_plain(query) { total == choices[..at].sum(each => combination_count(each)) }

        total = try total.checked_add(try count(choice))
      }

      total
    }
  }
}

// Returns none if the product is too large for an Int.
pub fn checked_product(counts: [Int]) -> Int? {
  claim if every n in 0..=counts.size { 0 <= product_of(counts[..n]) <= Int.max_value() } {
    result is some(n) and n == product_of(counts)
  }

  var total = 1
  for at, count in counts {
    invariant total == product_of(counts[..at])

    proof next_factor(counts, at)
    total = try total.checked_mul(count)
  }

  total
}
