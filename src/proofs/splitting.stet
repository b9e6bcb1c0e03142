// Why an AND fits if each of its parts keeps to its share, why groups may be dealt out, and why
// parts with few enough combinations make few enough searches.
part of splitting

// The most that any of the searches adds to an AND. That's 0 if they're all `*`.
spec fn max_length_with_sign(searches: [Query]) -> Int {
  claim result >= 0 and every search in searches { part_length_with_sign(search) <= result }
  claim result == 0 or any search in searches { part_length_with_sign(search) == result }

  last = searches.last() else return 0
  max(max_length_with_sign(searches[..searches.size - 1]), part_length_with_sign(last))
}

spec fn keeps_to(cover: Cover, share: Share) -> Bool {
  if share is :room(room) {
    all_fit(cover.searches, room)
  } else {
    max_length_with_sign(cover.searches) == 0
  }
}

// True if all the covers but one are just `*`, and that one's searches fit.
spec fn has_one_part(covers: [Cover], limits: Limits) -> Bool {
  covers.count(cover => max_length_with_sign(cover.searches) > 0) <= 1
    and every cover in covers { all_fit(cover.searches, limits) }
}

spec fn fit_together(covers: [Cover], limits: Limits) -> Bool {
  has_one_part(covers, limits)
    or covers.sum(cover => max_length_with_sign(cover.searches)) - and_sign_length <= limits.length
}

proof fn shares_add_up(covers: [Cover], shares: [Share], limits: Limits) {
  require covers.size == shares.size and are_within(shares, limits)
  require every i in 0..covers.size { keeps_to(covers[i], shares[i]) }
  claim fit_together(covers, limits)

  prove every n in 0..=covers.size {
    covers[..n].count(cover => max_length_with_sign(cover.searches) > 0)
      <= shares[..n].count(share => share is :room(_))
  }

  if every share in shares {
    if share is :room(room) { room.is_in_and }
  } {
    prove every i in 0..covers.size {
      max_length_with_sign(covers[i].searches) <= shares[i].length_with_sign()
    }

    prove covers.sum(cover => max_length_with_sign(cover.searches))
      <= shares.sum(share => share.length_with_sign())
  }
}

proof fn pieces_stand_for_groups(groups: Groups, pieces: List<Query>, length: Int) {
  require dealing.is_dealt(groups, pieces)
  claim every article: Article {
    holds(:one_of(pieces), article) == holds(:near_groups(groups), article)
  }

  claim every catalog: Catalog {
    if can_run(catalog, :near_groups(groups)) { can_run(catalog, :one_of(pieces)) }
  }

  claim every catalog: Catalog { asks_no_more(:one_of(pieces), :near_groups(groups), catalog) }
  claim if can_be_dealt(:near_groups(groups), length) { can_be_dealt(:one_of(pieces), length) }

  prove every article: Article {
    holds(:one_of(pieces), article) == holds(:near_groups(groups), article)
  }

  prove every catalog: Catalog {
    every piece in pieces { asks_no_more(piece, :near_groups(groups), catalog) }
  } by {
    // Whatever follows from a piece follows from its first pair.
    prove groups.pairs().has(dealing.pairs_in(piece)[0])
    prove implies(:test(dealing.pairs_in(piece)[0]), true, piece)
  }
}

spec fn counts_of(covers: [Cover]) -> [Int] { covers.map(cover => Int(cover.searches.size)) }

proof fn stays_few_enough(covers: [Cover], next: Cover, parts: [Query], limits: Limits) {
  require covers.size < parts.size
  claim product_of(counts_of(covers + [next])) == product_of(counts_of(covers)) * next.searches.size
  claim if limits.can_multiply_parts(parts)
      and is_multiplied_out(next, parts[covers.size])
      and every i in 0..covers.size { is_multiplied_out(covers[i], parts[i]) } {
    1 <= limits.max_combinations
      and 0 <= product_of(counts_of(covers)) <= limits.max_combinations
      and product_of(counts_of(covers + [next])) <= limits.max_combinations
  }

  prove counts_of(covers + [next]) == counts_of(covers) + [next.searches.size]

  product_is_bounded(counts_of(covers), parts.map(part => combination_count(part)))
  product_is_bounded(counts_of(covers + [next]), parts.map(part => combination_count(part)))
}
