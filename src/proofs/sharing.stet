// Why the shares fit, why the first part has room, and why no part is refused if the combinations
// each fit, and are few enough.
part of sharing

spec fn Demand.most_pieces(self) -> Int { @choices.sum(choice => max(choice.most_pieces, 1)) }

// True if the demand is that of the plain part at its index.
spec fn Demand.is_for(self, parts: [Query]) -> Bool {
  @index < parts.size
    and is_plain(parts[@index])
    and @least == max_combination_length(parts[@index])
    and @most_pieces() <= combination_count(parts[@index])
}

spec fn combination_counts(demands: [Demand], parts: [Query]) -> [Int] {
  demands.map(demand => if parts.get(demand.index) is some(part) {
    combination_count(part)
  } else {
    1
  })
}

// True if the demands are those of the parts before `end`, other than `*`.
spec fn stand_for(demands: [Demand], parts: [Query], end: Int) -> Bool {
  0 <= end <= parts.size
    and (every demand in demands { demand.is_for(parts) })
    and demands.sum(demand => demand.least + and_sign_length)
      == parts[..end].sum(part => max_combination_length(part) + and_sign_length)
    and product_of(combination_counts(demands, parts))
      == product_of(parts.map(part => combination_count(part))[..end])
    and every i in 0..end {
      is_everything(parts[i]) or any demand in demands { demand.index == i }
    }
}

// True if the parts fit together, however far each has to be split.
spec fn can_all_be_kept(demands: [Demand], limits: Limits) -> Bool {
  demands.sum(demand => demand.least + and_sign_length) - and_sign_length <= limits.length
    and product_of(demands.map(demand => max(demand.most_pieces(), 1))) <= limits.max_combinations
}

proof fn first_ones_can_be_kept(demands: [Demand], parts: [Query], limits: Limits) {
  claim every end in 1..=demands.size {
    if limits.can_multiply_parts(parts) and stand_for(demands, parts, parts.size) {
      can_all_be_kept(demands[..end], limits)
    }
  } by {
    combinations.product_is_bounded(
      demands[..end].map(demand => max(demand.most_pieces(), 1)),
      combination_counts(demands, parts),
    )
  }
}

// True if the first part's demand comes first, and nowhere else.
spec fn has_first_part_first(demands: [Demand]) -> Bool {
  demands.size > 0
    and demands[0].index == 0
    and every i in 1..demands.size { demands[i].index != 0 }
}

// True if the allotments begin with one for each demand, of at least the length that it needs.
spec fn meets_demands(allotments: [Allotment], demands: [Demand]) -> Bool {
  allotments.size >= demands.size and every at, demand in demands {
    allotments[at].index == demand.index and allotments[at].length >= demand.least
  }
}

spec fn fit_in_one_search(allotments: [Allotment], limits: Limits) -> Bool {
  allotments.is_empty()
    or allotments.sum(each => each.length) + and_sign_length * (allotments.size - 1)
      <= limits.length
}

// True if the part at the index has at least a length that's allotted to it.
spec fn has_its_room(
  shares: [Share],
  index: Size,
  allotments: [Allotment],
  limits: Limits,
) -> Bool {
  shares.get(index) is some(:room(room))
    and room.max_combinations == limits.max_combinations
    and any each in allotments { each.index == index and each.length <= room.length }
}

proof fn next_part(demands: [Demand], parts: [Query], at: Int) {
  require 0 <= at < parts.size
  claim if stand_for(demands, parts, at) and is_everything(parts[at]) {
    stand_for(demands, parts, at + 1)
  }

  claim every demand: Demand {
    if stand_for(demands, parts, at) and demand.index == at and demand.is_for(parts) {
      stand_for(demands + [demand], parts, at + 1)
    }
  } by {
    prove combination_counts(demands + [demand], parts)
      == combination_counts(demands, parts) + [combination_count(parts[at])]
  }

  combinations.next_factor(parts.map(part => combination_count(part)), at)
}

proof fn each_has_room(
  shares: [Share],
  demands: [Demand],
  allotments: [Allotment],
  parts: [Query],
  limits: Limits,
) {
  claim every i in 0..parts.size {
    if limits.can_multiply_parts(parts)
        and stand_for(demands, parts, parts.size)
        and allotments.size == demands.size
        and meets_demands(allotments, demands)
        and (every each in allotments { has_its_room(shares, each.index, allotments, limits) })
        and not is_everything(parts[i]) {
      shares.get(i) is some(:room(room)) and room.can_multiply_out(parts[i])
    }
  } by {
    prove every each in parts.map(part => combination_count(part)) { each >= 1 }
    combinations.next_factor(parts.map(part => combination_count(part)), i)
    prove has_its_room(shares, i, allotments, limits)
  }
}
