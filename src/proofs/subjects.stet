// How the links from each heading to those directly below it stand for the outline's indentation.
part of subjects

spec fn is_linked(links: Map<Text, List<Text>>, broader: Text, narrower: Text) -> Bool {
  links.get(broader) is some(headings) and headings.has(narrower)
}

// True if the upper line is the nearest one above the lower that's indented less.
spec fn is_right_under(lines: [Line], upper: Int, lower: Int) -> Bool {
  0 <= upper < lower < lines.size
    and lines[upper].indent < lines[lower].indent
    and every at in upper + 1..lower { lines[at].indent >= lines[lower].indent }
}

// True if each line before `end` is linked from the one that it's right under.
spec fn links_all(links: Map<Text, List<Text>>, lines: [Line], end: Int) -> Bool {
  every lower in 0..end {
    every upper in 0..lower {
      if is_right_under(lines, upper, lower) {
        is_linked(links, lines[upper].heading, lines[lower].heading)
      }
    }
  }
}

spec fn links_only(links: Map<Text, List<Text>>, lines: [Line]) -> Bool {
  every broader, headings in links {
    every heading in headings { is_below(lines, broader, heading) }
  }
}

// True if the branches are, in order, the lines before `end` whose blocks haven't ended there.
spec fn are_branches(branches: [Size], lines: [Line], end: Int) -> Bool {
  end <= lines.size
    and (every j in 0..branches.size {
      every i in 0..j { branches[i] < branches[j] }
    })
    and (every upper in branches { upper == end - 1 or is_under(lines, upper, end - 1) })
    and every upper in 0..end {
      if upper == end - 1 or is_under(lines, upper, end - 1) { branches.has(upper) }
    }
}

// Headings that are closed under the direct links have every line of a block, however deep it is.
proof fn reaches_every_depth(links: Map<Text, List<Text>>, lines: [Line], headings: [Text]) {
  require links_all(links, lines, lines.size)
  require every broader in headings {
    every heading in (links.get(broader) else []) { headings.has(heading) }
  }

  claim every upper in 0..lines.size {
    every lower in 0..lines.size {
      if is_under(lines, upper, lower) and headings.has(lines[upper].heading) {
        headings.has(lines[lower].heading)
      }
    }
  } by {
    reaches(links, lines, headings, upper, lower)
  }
}

proof fn reaches(
  links: Map<Text, List<Text>>,
  lines: [Line],
  headings: [Text],
  upper: Int,
  lower: Int,
) {
  require links_all(links, lines, lines.size)
  require every broader in headings {
    every heading in (links.get(broader) else []) { headings.has(heading) }
  }

  require is_under(lines, upper, lower) and headings.has(lines[upper].heading)
  decreases lower
  claim headings.has(lines[lower].heading)

  parent = nearest_shallower(lines, upper, lower, lines[lower].indent)
  if parent > upper { reaches(links, lines, headings, upper, parent) }
}

// The last line before `end` that's indented less than `indent`, as the one at `start` is.
spec fn nearest_shallower(lines: [Line], start: Int, end: Int, indent: Int) -> Int {
  require 0 <= start < end <= lines.size and lines[start].indent < indent
  decreases end
  claim start <= result < end and lines[result].indent < indent
  claim every at in result + 1..end { lines[at].indent >= indent }

  if lines[end - 1].indent < indent {
    end - 1
  } else {
    nearest_shallower(lines, start, end - 1, indent)
  }
}
