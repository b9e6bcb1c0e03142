// The combinations of a query, which are the ways to take one choice from each of its ORs.
part proofs/combinations

import ./printing { and_sign_length, operand_brackets, printed_length }
import ./query { Article, Query, holds }

// True if the query is just tests, joined by AND and OR.
pub spec fn is_plain(query: Query) -> Bool {
  claim if result { not holds(query, Article { words: [], subjects: [] }) }

  match query {
    :test(_) => true
    :near_groups(_) | :without(_) => false
    :all_of(operands) | :one_of(operands) => operands.size > 0
      and every operand in operands { is_plain(operand) }
  }
}

// How many combinations a plain query has.
pub spec fn ways(query: Query) -> Int {
  claim if is_plain(query) { result >= 1 }

  match query {
    :all_of(parts) => product_of(parts.map(part => ways(part)))
    :one_of(choices) => choices.sum(choice => ways(choice))
    else => 1
  }
}

// The characters in a plain query's longest combination, with brackets around any NEAR. `*` adds
// none to an AND.
pub spec fn longest_way(query: Query) -> Int {
  match query {
    :all_of(parts) => parts.sum(part => longest_way(part) + and_sign_length) - and_sign_length
    :one_of(choices) => largest(choices.map(choice => longest_way(choice)))
    else => printed_length(query) + operand_brackets(query)
  }
}

// Groups count as the OR of their pairs. Returns none if the count is too large for an Int.
pub fn count(query: Query) -> Int? {
  claim if is_plain(query) {
    if result is some(n) { n == ways(query) } else { ways(query) > Int.max_value() }
  }

  match query {
    :test(_) | :without(_) => 1
    :near_groups(groups) => groups.lefts.size * groups.rights.size
    :all_of(parts) => {
      spec factors = parts.map(part => ways(part))
      var total = 1
      for at, part in parts {
        invariant if is_plain(query) { total == product_of(factors[..at]) }

        proof next_factor(factors, at)
        total = try total.checked_mul(try count(part))
      }

      total
    }
    :one_of(choices) => {
      var total = 0
      for at, choice in choices {
        invariant if is_plain(query) { total == choices[..at].sum(each => ways(each)) }

        total = try total.checked_add(try count(choice))
      }

      total
    }
  }
}
