// Deals a NEAR between groups that's too long into NEARs between smaller groups.
import ./printing { brackets_length, group_length, or_sign }
import ./query { Group, Groups, Query }

// Each pair goes into one piece. A piece is longer than `length` only if it's a single pair.
pub fn deal(groups: Groups, length: Int) -> List<Query> {
  rights_length = group_length(groups.rights)
  sign_length = printing.length(:near_groups(groups)) - group_length(groups.lefts) - rights_length
  room = length - sign_length
  longest_right =
    groups.rights.map(right => group_length([right])).max() else panic("a group is never empty")

  // The lefts get the room that all the rights leave, or half of it, or all that they can have.
  most = room - longest_right
  ways = [room - rights_length, min(room / 2, most), most].map(width => pieces(groups, width, room))
  fewest = ways.min_by(way => way.size) else panic("there are three ways")
  fewest.map(piece => piece.query())
}

// Each run of lefts goes with as many rights at a time as there's room for beside it.
fn pieces(groups: Groups, left_width: Int, room: Int) -> List<Groups> {
  runs(groups.lefts, left_width)
    .flat_map(lefts => runs(groups.rights, room - group_length(lefts))
      .map(rights => Groups { lefts: copy lefts, rights, gap: groups.gap }))
}

// Cuts a group into runs of neighboring choices, each as long as fits in the width.
fn runs(group: Group, width: Int) -> List<Group> {
  var found = List<Group>(), start = 0, used = brackets_length - or_sign.size
  for at, choice in group {
    length = group_length([choice])
    used += or_sign.size + length
    if used > width and at > start {
      found.push(copy group[start..at])
      start = at
      used = brackets_length + length
    }
  }

  found.push(copy group[start..])
  found
}
