// Why smaller groups search for the same pairs.
part of dealing

// True if the tiles have only the groups' choices, and each left meets each right in one of them.
spec fn is_tiled(groups: Groups, tiling: [Groups]) -> Bool {
  (every tile in tiling { is_within(tile, groups) }) and every left in groups.lefts {
    every right in groups.rights {
      any tile in tiling { tile.lefts.has(left) and tile.rights.has(right) }
    }
  }
}

spec fn is_within(tile: Groups, groups: Groups) -> Bool {
  tile.gap == groups.gap
    and (every left in tile.lefts { groups.lefts.has(left) })
    and every right in tile.rights { groups.rights.has(right) }
}

proof fn tiles_hold_the_pairs(groups: Groups, tiling: [Groups], dealt: [Query]) {
  require is_tiled(groups, tiling) and dealt.size == tiling.size
  require every i in 0..dealt.size { dealt[i] == tiling[i].query() }
  claim is_dealt(groups, dealt)

  prove every tile in tiling {
    every pair in tile.pairs() { groups.pairs().has(pair) }
  }
}
