// The subject hierarchy. It's read from an outline, with each heading indented below a broader one.
// A heading may appear in several places, and has the narrower headings of them all.
part proofs/subjects

import graph
import unicode
import ./line_ends
import ./words

pub data Line { indent: Int, heading: Text }

pub type Hierarchy {
  lines: List<Line> = [],                   // the outline, without its comments and blank lines
  spellings: Map<Text, Text> = Map(),       // each heading as first written, by its `key`
  narrower: Map<Text, List<Text>> = Map(),  // the headings directly below each heading
}
  claim links_all(@narrower, @lines, @lines.size) and links_only(@narrower, @lines)

pub data OutlineError { line: Int, message: Text }

OutlineError is Shown {
  fn text(self) -> Text { "{@message}, on line {@line}" }
}

// True if the lower line is in the block that's indented below the upper one, however deep.
spec fn is_under(lines: [Line], upper: Int, lower: Int) -> Bool {
  0 <= upper < lower < lines.size
    and every at in upper + 1..=lower { lines[at].indent > lines[upper].indent }
}

// True if the headings are `top` and all that the outline puts below it, and no others.
pub spec fn Hierarchy.is_family(self, top: Text, headings: [Text]) -> Bool {
  is_complete = headings.has(top) and every upper in 0..@lines.size {
    every lower in 0..@lines.size {
      if is_under(@lines, upper, lower) and headings.has(@lines[upper].heading) {
        headings.has(@lines[lower].heading)
      }
    }
  }

  is_complete and every at, heading in headings {
    heading == top or any earlier in 0..at { is_below(@lines, headings[earlier], heading) }
  }
}

// True if some line that has the narrower heading is under one that has the broader.
spec fn is_below(lines: [Line], broader: Text, narrower: Text) -> Bool {
  any upper in 0..lines.size {
    any lower in 0..lines.size {
      is_under(lines, upper, lower)
        and lines[upper].heading == broader
        and lines[lower].heading == narrower
    }
  }
}

pub fn Hierarchy.new() -> Hierarchy { Hierarchy {} }

pub fn parse(outline: Str) -> Hierarchy {
  var lines = List<Line>(), spellings = Map<Text, Text>(), indents = List<Int>()
  for index, line in line_ends.to_lf(outline).lines() {
    name = tidied(line)
    if name.is_empty() or name.starts_with("//") { continue }
    unindented = line.trim_start_chars(" ")
    indent = line.size - unindented.size
    if problem_with(name, unindented, indent, indents) is some(message) {
      fail OutlineError { line: index + 1, message }
    }

    indents.retain(above => above < indent)
    indents.push(indent)
    lines.push(Line { indent, heading: spellings.get_or_insert(key(name), name) })
  }

  narrower = link(lines)
  Hierarchy { lines, spellings, narrower }
}

// Lists each line's heading under that of the nearest line above it that's indented less.
fn link(lines: [Line]) -> Map<Text, List<Text>> {
  claim links_all(result, lines, lines.size) and links_only(result, lines)

  var narrower = Map<Text, List<Text>>()
  var branches = List<Size>()  // the lines that later ones may still be placed below
  for at, line in lines {
    invariant are_branches(branches, lines, at)
    invariant links_all(narrower, lines, at)

    branches.retain(upper => lines[upper].indent < line.indent)
    if branches.last() is some(upper) {
      prove is_under(lines, upper, at)
      narrower.get_or_insert(lines[upper].heading, []).push(line.heading)
    }

    branches.push(at)
  }

  narrower
}

// A line that's misplaced would silently drop subjects from a search, so any doubt is an error.
// `indents` are those of the line above, and of the headings that it comes under.
fn problem_with(name: Str, unindented: Str, indent: Int, indents: [Int]) -> Text? {
  if unindented.chars.first() is some(c) and c.is_space() { return "indent with plain spaces" }
  if name.chars.any(c => c is '[' | ']' or c.is_unsafe_to_print()) {
    return "a heading can't hold a square bracket or a control character"
  }

  if name.contains("//") { return "a comment needs a line of its own" }
  if stray_invisible(name) is some(c) {
    return "take out the invisible character U+{Int(c).hex(4).upper_ascii()}"
  }

  is_deeper = indents.all(above => above < indent)
  if not is_deeper and not indents.has(indent) {
    return "this heading doesn't line up with any above it"
  }

  none
}

// Such a character could hide an indent, or be sent to a catalog. Only a joiner is allowed, and
// not after ASCII, since scripts such as Persian spell with one.
fn stray_invisible(name: Str) -> Char? {
  var previous = ' '
  for c in name.chars {
    is_spelling = c is '\u{200c}' | '\u{200d}' and previous.utf8_size() > 1
    if unicode.is_default_ignorable(c) and not is_spelling { return c }
    previous = c
  }

  none
}

fn tidied(name: Str) -> Text { unicode.words(words.in_plain_letters(name)).join(" ") }

fn key(name: Str) -> Text {
  seen = unicode.split_where(name, unicode.is_default_ignorable).join("")
  unicode.name_key(tidied(seen))
}

// Returns the outline's spelling of a heading, whatever its case, spacing and invisible characters.
pub fn Hierarchy.find(self, name: Str) -> Text? { @spellings.get(key(name)) }

// The same for a record's heading, which may have stars and subheadings, as in `*Heart/surgery`.
// The outline's own headings may hold a slash or a star too, as HIV/AIDS and HLA-B*57 do.
pub fn Hierarchy.find_exported(self, name: Str) -> Text? {
  if @find(name) is some(heading) { return heading }
  var rest = name
  loop {
    if @find(rest.trim_chars(star_or_space)) is some(heading) { return heading }
    if rest.has('*') and @find(rest.replace("*", "")) is some(heading) { return heading }
    (shorter, some(_)) = rest.cut_last('/') else return none
    rest = shorter
  }
}

const star_or_space = ascii_set("* ")

// Returns a heading and all that are below it, each once, nearest first.
pub fn Hierarchy.family(self, heading: Text) -> List<Text> {
  claim @is_family(heading, result)

  family = graph.reachable([heading], broader => @narrower.get(broader) else []).keys()
  proof reaches_every_depth(@narrower, @lines, family)
  family
}
