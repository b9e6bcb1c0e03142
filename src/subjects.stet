// The subject hierarchy. It's read from an outline, with each heading indented below a broader one.
// A heading may appear in several places, and has the narrower headings of them all.
import graph
import unicode

pub type Hierarchy {
  spellings: Map<Text, Text> = Map(),       // each heading as first written, by its `key`
  narrower: Map<Text, List<Text>> = Map(),  // the headings directly below each heading
}

pub data OutlineError { line: Int, message: Text }

OutlineError is Shown {
  fn text(self) -> Text { "{@message}, on line {@line}" }
}

// A heading that later lines of the outline may still be placed below.
data Branch { indent: Int, heading: Text }

pub fn Hierarchy.new() -> Hierarchy { Hierarchy {} }

pub fn parse(outline: Str) -> Hierarchy {
  var hierarchy = Hierarchy {}, branches = List<Branch>()
  for index, line in outline.lines() {
    name = unicode.words(line).join(" ")
    if name.is_empty() or name.starts_with("//") { continue }
    unindented = line.trim_start_chars(" ")
    indent = line.size - unindented.size
    if problem_with(name, unindented, indent, branches) is some(message) {
      fail OutlineError { line: index + 1, message }
    }

    branches.retain(branch => branch.indent < indent)
    heading = copy hierarchy.spellings.get_or_insert(key(name), name)
    if branches.last() is some(broader) {
      hierarchy.narrower.get_or_insert(broader.heading, []).push(heading)
    }

    branches.push(Branch { indent, heading })
  }

  hierarchy
}

// A line that's misplaced would silently drop subjects from a search, so any doubt is an error.
fn problem_with(name: Str, unindented: Str, indent: Int, branches: [Branch]) -> Text? {
  if unindented.chars.first() is some(c) and c.is_space() { return "indent with plain spaces" }
  if name.chars.any(c => c is '[' | ']' or c.is_unsafe_to_print()) {
    return "a heading can't hold a square bracket or a control character"
  }

  is_deeper = branches.all(branch => branch.indent < indent)
  if not is_deeper and not branches.any(branch => branch.indent == indent) {
    return "this heading doesn't line up with any above it"
  }

  none
}

fn key(name: Str) -> Text { unicode.name_key(unicode.words(name).join(" ")) }

// Returns the hierarchy's own spelling of a heading, whatever its case and spacing.
pub fn Hierarchy.find(self, name: Str) -> Text? { @spellings.get(key(name)) }

// Returns a heading and all that are below it, each once, nearest first.
pub fn Hierarchy.family(self, heading: Text) -> List<Text> {
  graph.reachable([heading], broader => @narrower.get(broader) else []).keys()
}
