// Shares one search's length among the parts of an AND. Each search has to hold a piece of every
// part, so two parts that are split in 3 and in 4 take 12 searches.
// src/printing.stet says what each kind of length includes.
//
// A poor choice here costs searches or widens them, but can't lose an article.
part proofs/sharing

import ./combinations {
  checked_product, combination_count, is_plain, max_combination_length, product_of,
}
import ./dealing
import ./logic { is_everything, pairs_of }
import ./printing {
  and_sign_length, brackets_length, operand_brackets, or_sign_length, part_length,
  part_length_with_sign, printed_length,
}
import ./query { Groups, Query }
import ./widening { Reason }

pub data Limits {
  length: Int,  // the most characters in a search, or in a piece of one
  max_combinations: Int,
  is_in_and: Bool = false,  // The pieces go into an AND, so any brackets around them count too.
}

pub type Share = room(Limits) | left_out(Reason)

// The length of a part, or of a piece of one. It includes any brackets, but no sign.
type PartLength = Int where it >= 0

// What a part needs.
data Demand {
  index: Size,
  whole: PartLength,      // its length if it isn't split
  least: PartLength,      // the least length that it can be split into with nothing left out
  choices: List<Choice>,  // the things that it joins with OR
} where least <= whole

data Choice {
  length: PartLength,  // with any brackets that it needs beside an OR
  lone_length: Int,    // its length if it's a piece by itself
  most_pieces: Int,    // how many it takes if it's multiplied out in full
  groups: Groups?,     // if it's a NEAR between them
} where most_pieces >= 0

fn Choice.new(query: Query, length: PartLength) -> Choice {
  Choice {
    length,
    lone_length: part_length(query),
    most_pieces: combinations.count(query) else Int.max_value(),
    groups: if query is :near_groups(groups) { groups } else { none },
  }
}

// The parts that are to be split with nothing left out, and the others, each in order of rank.
data Selection { kept: List<Demand>, refused: List<RefusedPart> }
data RefusedPart { index: Size, reason: Reason }

// The length that the part at this index may have in each search.
data Allotment { index: Size, length: PartLength }

// True if the query is short enough. There's always room for `*`, as no search is shorter.
pub spec fn Limits.has_room_for(self, query: Query) -> Bool {
  if is_everything(query) { return true }
  if @is_in_and {
    part_length_with_sign(query) - and_sign_length <= @length
  } else {
    printed_length(query) <= @length
  }
}

// True if the query is plain, and its combinations each fit and are few enough.
pub spec fn Limits.can_multiply_out(self, query: Query) -> Bool {
  is_plain(query)
    and max_combination_length(query) <= @length
    and combination_count(query) <= @max_combinations
}

// The same for the parts of an AND, of which some may be `*`.
pub spec fn Limits.can_multiply_parts(self, parts: [Query]) -> Bool {
  (every part in parts { is_everything(part) or is_plain(part) })
    and parts.sum(part => max_combination_length(part) + and_sign_length) - and_sign_length
      <= @length
    and product_of(parts.map(part => combination_count(part))) <= @max_combinations
}

// The most characters that a part may add to the AND, with its sign.
pub spec fn Share.length_with_sign(self) -> Int {
  if self is :room(room) { max(room.length + and_sign_length, 0) } else { 0 }
}

// True if one part has all the room, or else the parts' rooms and the signs between them fit in it.
pub spec fn are_within(shares: [Share], limits: Limits) -> Bool {
  is_alone = shares.count(share => share is :room(_)) <= 1 and every share in shares {
    if share is :room(room) { room == limits }
  }

  is_divided = shares.sum(share => share.length_with_sign()) - and_sign_length <= limits.length
    and every share in shares {
      if share is :room(room) { room.is_in_and }
    }

  is_alone or is_divided
}

// True for a single test, or an OR of them, if each test fits in the length, with any brackets.
// Groups count as the OR of their pairs.
pub spec fn can_be_dealt(query: Query, length: Int) -> Bool {
  if query is :one_of(choices) {
    choices.size > 0 and every choice in choices { is_test_within(choice, length) }
  } else {
    is_test_within(query, length)
  }
}

spec fn is_test_within(query: Query, length: Int) -> Bool {
  if query is :near_groups(groups) {
    return every pair in groups.pairs() { printed_length(:test(pair)) + brackets_length <= length }
  }

  query is :test(_) and printed_length(query) + operand_brackets(query) <= length
}

pub fn Limits.fits(self, query: Query) -> Bool {
  claim is_everything(query) or result == @has_room_for(query)

  (if @is_in_and { part_length(query) } else { printing.length(query) }) <= @length
}

// The length that's left for an OR or a NEAR, inside any brackets that it needs.
pub fn Limits.inner_length(self) -> Int {
  @length - if @is_in_and { brackets_length } else { 0 }
}

// True if parts that are split into this many pieces each may be multiplied out. One part may take
// any number, since that grows only with the length of the query.
pub fn Limits.allows(self, counts: [Int]) -> Bool {
  claim if every n in 0..=counts.size { 0 <= product_of(counts[..n]) <= @max_combinations } {
    result
  }

  counts.count(count => count > 1) <= 1
    or (checked_product(counts) is some(n) and n <= @max_combinations)
}

// Returns each part's room, or else the reason that it has none.
pub fn shares(parts: [Query], limits: Limits) -> List<Share> {
  claim result.size == parts.size and are_within(result, limits)
  claim every share in result {
    if share is :left_out(reason) { reason.is_length() }
  }

  // If the first part can be dealt out by itself, it's given the room for that.
  claim if parts.size > 0 and can_be_dealt(parts[0], limits.length) {
    result[0] is :room(room) and can_be_dealt(parts[0], room.length)
  }

  // If the parts can be multiplied out, each is given the room for that.
  claim every i in 0..parts.size {
    if limits.can_multiply_parts(parts) {
      is_everything(parts[i]) or (result[i] is :room(room) and room.can_multiply_out(parts[i]))
    }
  }

  demands = ranked_demands(parts)
  selection = select_parts(demands, limits)
  allotments = allot_lengths(selection, limits)
  proof first_ones_can_be_kept(demands, parts, limits)

  var result = List.filled(parts.size, Share.left_out(:too_long))
  for part in selection.refused { result[part.index] = :left_out(part.reason) }

  give_room(edit result, allotments, limits)
  proof each_has_room(result, demands, allotments, parts, limits)
  result
}

// Keeps each part in turn, if it can go with those that are kept already.
fn select_parts(demands: [Demand], limits: Limits) -> Selection {
  claim result.kept.is_empty()
    or result.kept.sum(demand => demand.least) <= length_for_parts(result.kept, limits)
  claim every part in result.refused { part.reason.is_length() }

  spec first_fits = has_first_part_first(demands) and demands[0].least <= limits.length
  claim if first_fits {
    has_first_part_first(result.kept)
      and result.kept[0] == demands[0]
      and every part in result.refused { part.index != 0 }
  }

  spec all_fit = every end in 1..=demands.size { can_all_be_kept(demands[..end], limits) }
  claim if all_fit { result.kept == demands and result.refused.is_empty() }

  var kept = List<Demand>(), refused = List<RefusedPart>()
  for at, demand in demands {
    invariant kept.is_empty() or kept.sum(each => each.least) <= length_for_parts(kept, limits)
    invariant if all_fit { kept == demands[..at] and refused.is_empty() }

    kept.push(demand)
    reason = refusal(kept, limits) else continue
    _ = kept.pop()
    refused.push(RefusedPart { index: demand.index, reason })
  }

  Selection { kept, refused }
}

// Says why these parts can't all be kept, if they can't.
fn refusal(demands: [Demand], limits: Limits) -> Reason? {
  claim if demands is [only] and only.least <= limits.length { result is none }
  claim if result is none {
    demands.sum(demand => demand.least) <= length_for_parts(demands, limits)
  }

  claim if demands.size > 0 and can_all_be_kept(demands, limits) { result is none }

  if demands.sum(demand => demand.least) > length_for_parts(demands, limits) { return :too_long }
  counts = piece_counts(demands, best_lengths(demands, limits))
  spec bounds = demands.map(demand => max(demand.most_pieces(), 1))
  prove every n in 0..=counts.size { 0 <= product_of(counts[..n]) <= product_of(bounds) } by {
    combinations.product_is_bounded(counts[..n], bounds)
  }

  if limits.allows(counts) { none } else { :too_many_searches }
}

fn allot_lengths(selection: Selection, limits: Limits) -> List<Allotment> {
  claim meets_demands(result, selection.kept)
  claim if selection.refused.is_empty() { result.size == selection.kept.size }
  claim every i in selection.kept.size..result.size {
    any part in selection.refused { part.index == result[i].index }
  }

  claim if selection.kept.is_empty()
      or selection.kept.sum(demand => demand.least) <= length_for_parts(selection.kept, limits) {
    fit_in_one_search(result, limits)
  }

  kept = selection.kept
  lengths = best_lengths(kept, limits)
  var allotments =
    List.filled_by(kept.size, at => Allotment { index: kept[at].index, length: lengths[at] })

  // If there's room to spare, some of a part that's too long is better than none of it.
  spare = limits.length - lengths.sum() - kept.size * and_sign_length
  if spare > 0 and selection.refused.first_where(part => part.reason == :too_long) is some(part) {
    allotments.push(Allotment { index: part.index, length: spare })
  }

  allotments
}

// Turns each allotment into the limits that its part is split by.
fn give_room(edit shares: List<Share>, allotments: [Allotment], limits: Limits) {
  proved require every share in shares { share is :left_out(_) }
  proved require fit_in_one_search(allotments, limits)
  claim shares.size == old shares.size and are_within(shares, limits)
  claim every i in 0..shares.size { shares[i] is :room(_) or shares[i] == (old shares)[i] }

  spec has_first_once = allotments.size > 0
    and every i in 1..allotments.size { allotments[i].index != allotments[0].index }
  claim if has_first_once {
    shares.get(allotments[0].index) is some(:room(room))
      and (room == limits or room.length == allotments[0].length)
  }

  claim every each in allotments { has_its_room(shares, each.index, allotments, limits) }

  // A part that's alone in its searches keeps the limits of the whole.
  if allotments is [only] {
    shares[only.index] = :room(limits)
    return
  }

  for at, allotment in allotments {
    invariant shares.sum(share => share.length_with_sign())
      <= allotments[..at].sum(each => each.length) + and_sign_length * at
    invariant every share in shares {
      if share is :room(room) { room.is_in_and and at > 0 }
    }

    invariant if at > 0 and has_first_once {
      shares.get(allotments[0].index) is some(:room(room)) and room.length == allotments[0].length
    }

    shares[allotment.index] = :room(Limits { ..limits, length: allotment.length, is_in_and: true })
  }
}

// Parts rank in the order that they were written, but exclusions come last, as they seldom remove
// much. `*` has no demand, as it needs no room.
fn ranked_demands(parts: [Query]) -> List<Demand> {
  claim every length: Int {
    if parts.size > 0 and can_be_dealt(parts[0], length) {
      result.size > 0
        and result[0].index == 0
        and result[0].least <= length
        and can_be_dealt(parts[0], result[0].least)
        and every i in 1..result.size { result[i].index != 0 }
    }
  }

  spec are_plain = every part in parts { is_everything(part) or is_plain(part) }
  claim if are_plain { stand_for(result, parts, parts.size) }

  var demands = List<Demand>(), exclusions = List<Demand>()
  for index, part in parts {
    invariant if index == 0 { demands.is_empty() and exclusions.is_empty() }
    invariant every length: Int {
      if index > 0 and can_be_dealt(parts[0], length) {
        demands.size > 0
          and demands[0].index == 0
          and demands[0].least <= length
          and can_be_dealt(parts[0], demands[0].least)
          and (every i in 1..demands.size { demands[i].index != 0 })
          and every each in exclusions { each.index != 0 }
      }
    }

    invariant if are_plain { exclusions.is_empty() and stand_for(demands, parts, index) }

    proof next_part(demands, parts, index)
    if is_everything(part) { continue }
    whole = part_length(part)
    choices: List<Choice> = if part is :one_of(each) {
      each.map(choice => Choice(choice, printing.choice_length(choice)))
    } else {
      [Choice(part, whole)]
    }

    demand = Demand { index, whole, least: least_length(part), choices }
    prove if is_plain(part) { demand.is_for(parts) }
    if part.only_excludes() { exclusions.push(demand) } else { demands.push(demand) }
  }

  demands + exclusions
}

fn least_length(query: Query) -> PartLength {
  claim if is_plain(query) { result == max_combination_length(query) }
  claim if query is :test(_) { result == printed_length(query) + operand_brackets(query) }
  claim every length: Int {
    if can_be_dealt(query, length) { result <= length and can_be_dealt(query, result) }
  }

  match query {
    :test(_) | :without(_) => part_length(query)
    :near_groups(groups) => longest_pair_length(groups)
    :all_of(_) if is_everything(query) => part_length(query)
    :all_of(parts) => parts.sum(part => least_length(part) + and_sign_length) - and_sign_length
    :one_of(choices) => choices.map(least_length).max() else part_length(query)
  }
}

fn longest_pair_length(groups: Groups) -> PartLength {
  claim every pair in groups.pairs() { printed_length(:test(pair)) + brackets_length <= result }
  claim any pair in groups.pairs() { printed_length(:test(pair)) + brackets_length == result }

  pairs_of(groups).map(part_length).max() else panic("a group is never empty")
}

// The length that's left once the signs between the parts are taken out.
fn length_for_parts(demands: [Demand], limits: Limits) -> Int {
  limits.length - max(demands.size - 1, 0) * and_sign_length
}

// Either splits just the longest part, or shares the length evenly, whichever takes fewer searches.
fn best_lengths(demands: [Demand], limits: Limits) -> List<Int> {
  claim result.size == demands.size and every i in 0..demands.size { result[i] >= demands[i].least }
  claim if demands.sum(demand => demand.least) <= length_for_parts(demands, limits) {
    result.sum() <= length_for_parts(demands, limits)
  }

  total = length_for_parts(demands, limits)
  var lengths: List<Int> = demands.map(demand => demand.whole)
  excess = lengths.sum() - total
  if excess <= 0 { return lengths }

  even = even_lengths(demands, total)
  longest = demands.find_max_by(demand => demand.whole) else return even
  lengths[longest] -= excess
  if lengths[longest] < demands[longest].least { return even }

  even_counts = piece_counts(demands, even)
  is_even_better = limits.allows(even_counts)
    and checked_product(even_counts) is some(searches)
    and searches < piece_count(demands[longest], lengths[longest])
  if is_even_better { even } else { lengths }
}

// Gives every part the same length, except that none gets less than it needs or more than it can
// use.
fn even_lengths(demands: [Demand], total: Int) -> List<Int> {
  claim result.size == demands.size and every i in 0..demands.size { result[i] >= demands[i].least }
  claim if demands.sum(demand => demand.least) <= total { result.sum() <= total }

  var low = 0, high = total
  while low < high {
    // `low` only rises to a level whose lengths fit.
    invariant low == 0 or demands.sum(demand => min(max(low, demand.least), demand.whole)) <= total

    middle = high - (high - low) / 2
    if lengths_at(demands, middle).sum() <= total { low = middle } else { high = middle - 1 }
  }

  lengths_at(demands, low)
}

fn lengths_at(demands: [Demand], level: Int) -> List<Int> {
  claim result.size == demands.size and every i in 0..demands.size { result[i] >= demands[i].least }
  claim result.sum() == demands.sum(demand => min(max(level, demand.least), demand.whole))

  demands.map(demand => level.clamp(demand.least, demand.whole))
}

fn piece_counts(demands: [Demand], lengths: [Int]) -> List<Int> {
  List.filled_by(demands.size, at => piece_count(demands[at], lengths[at]))
}

// This is exact for an OR whose choices each fit, and otherwise an estimate.
fn piece_count(demand: Demand, length: PartLength) -> Int {
  claim 0 <= result <= max(demand.most_pieces(), 1)

  if length >= demand.whole { return 1 }
  room = length - brackets_length
  var count = 0, used = room
  for at, choice in demand.choices {
    invariant 0 <= count <= demand.choices[..at].sum(each => max(each.most_pieces, 1))

    used += or_sign_length + choice.length
    if used > room {
      count += choice.piece_count(length)
      used = choice.length
    }
  }

  count
}

// How many pieces of this length a choice takes. To count too many would leave out a part whose
// combinations are within --max-combinations.
fn Choice.piece_count(self, piece_length: Int) -> Int {
  // In a piece by itself, an AND or a NOT loses the brackets that it needs beside an OR. The
  // estimate includes those, so it would make two pieces of a choice that just fits.
  if @lone_length <= piece_length { return 1 }

  // The estimate also includes the brackets and signs of inner ORs, which splitting takes away. But
  // no split has more pieces than the choice has combinations.
  min(@estimated_pieces(piece_length), @most_pieces)
}

fn Choice.estimated_pieces(self, piece_length: Int) -> Int {
  match @groups {
    some(groups) => dealing.deal(groups, piece_length - brackets_length).size
    none => @length.ceil_div(piece_length)
  }
}
