// Deals a NEAR between groups that's too long into NEARs between smaller groups.
part proofs/dealing

import ./printing { brackets_length, group_length, or_sign_length }
import ./query { Group, Groups, Query, Test }

// The pairs that a piece searches for.
pub spec fn pairs_in(piece: Query) -> [Test] {
  match piece {
    :test(pair) => [pair]
    :near_groups(groups) => groups.pairs()
    else => []
  }
}

// True if the pieces search for all the pairs of the groups, and for nothing else.
pub spec fn is_dealt(groups: Groups, dealt: [Query]) -> Bool {
  (every piece in dealt {
    pairs_in(piece).size > 0 and every pair in pairs_in(piece) { groups.pairs().has(pair) }
  })
    and every pair in groups.pairs() {
      any piece in dealt { pairs_in(piece).has(pair) }
    }
}

// Each pair goes into one piece. A piece is longer than `length` only if it's a single pair.
pub fn deal(groups: Groups, length: Int) -> List<Query> {
  claim is_dealt(groups, result)

  rights_length = group_length(groups.rights)
  sign_length = printing.length(:near_groups(groups)) - group_length(groups.lefts) - rights_length
  room = length - sign_length
  longest_right =
    groups.rights.map(right => group_length([right])).max() else panic("a group is never empty")

  // The lefts get the room that all the rights leave, or half of it, or all that they can have.
  most = room - longest_right
  tilings = [room - rights_length, min(room / 2, most), most].map(
    left_length => tiles(groups, left_length, room)
  )
  fewest = tilings.min_by(tiling => tiling.size) else panic("there are three tilings")
  dealt = fewest.map(tile => tile.query())
  proof tiles_hold_the_pairs(groups, fewest, dealt)
  dealt
}

// Cuts the table of pairs into tiles. Each run of lefts goes with as many rights at a time as
// there's room for beside it.
fn tiles(groups: Groups, left_length: Int, room: Int) -> List<Groups> {
  claim is_tiled(groups, result)

  runs(groups.lefts, left_length).flat_map(lefts => row(Groups { ..groups, lefts }, room))
}

fn row(groups: Groups, room: Int) -> List<Groups> {
  claim is_tiled(groups, result)

  runs(groups.rights, room - group_length(groups.lefts)).map(rights => Groups { ..groups, rights })
}

// Cuts a group into runs of neighboring choices, each as long as fits in the length.
fn runs(group: Group, length: Int) -> List<Group> {
  claim every run in result {
    every choice in run { group.has(choice) }
  }

  claim every choice in group {
    any run in result { run.has(choice) }
  }

  var found = List<Group>(), start = 0, used = brackets_length - or_sign_length
  for at, choice in group {
    choice_length = group_length([choice])
    used += or_sign_length + choice_length
    if used > length and at > start {
      found.push(copy group[start..at])
      start = at
      used = brackets_length + choice_length
    }
  }

  found.push(copy group[start..])
  found
}
