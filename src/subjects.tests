import ./samples { LineEnd, invisible_chars, typeset_letters, with_anywhere }

const outline = """
  // Infarction has two broader headings.
  Heart Diseases
    Ischemia
      Infarction

    Arrhythmia
  Necrosis
      infarction
        Shock
  """

test "a family has every heading below, wherever in the outline it was placed" {
  hierarchy = parse(outline)
  expect hierarchy.family("Heart Diseases")
    == ["Heart Diseases", "Ischemia", "Arrhythmia", "Infarction", "Shock"]
  expect hierarchy.family("Necrosis") == ["Necrosis", "Infarction", "Shock"]
  expect hierarchy.family("Shock") == ["Shock"]
}

test "a heading is found whatever its case and spacing" {
  expect parse(outline).find(" heart   DISEASES") == "Heart Diseases"
  expect parse(outline).find("Heart") is none
}

test "a heading that's below itself is in its family once" {
  expect parse("A\n B\n  A\n   C").family("B") == ["B", "A", "C"]
}

test "a word processor's line break comes between two headings" {
  expect parse("Heart\n  Valve\u{2028}  Rhythm\n").family("Heart") == ["Heart", "Valve", "Rhythm"]
}

test "a doubtful line is refused" {
  expect parse("A\n    B\n  C") fails OutlineError { line: 3, .. }
  expect parse("  A\nB") fails OutlineError { line: 2, .. }
  expect parse(each("A\n\tB", "A\n\u{a0}B", "A\nB [x]", "A\nB\u{1b}")) fails OutlineError {
    line: 2,
    ..,
  }
}

test "a comment after a heading isn't taken for a part of it" {
  expect parse("Heart\n  Valve // added in 2024") fails OutlineError { line: 2, .. }
}

test "an outline with an invisible character is refused, or else means what it looks like" {
  for c in invisible_chars() {
    for text in with_anywhere("É\n B c\n\n// x\n D\nÉ\n F", c) {
      hierarchy = parse(text) catch _ { continue }
      seen = ["É", "B c", "D", "F"].filter_map(name => hierarchy.find(name))
      expect seen.size == 4 and hierarchy.family(seen[0]) == seen
    }
  }
}

test "a heading is found whatever invisible characters are in its name" {
  hierarchy = parse("Café au Lait")
  for c in invisible_chars() {
    for name in with_anywhere(" cafe\u{301} au  lait", c) {
      expect hierarchy.find(name) == "Café au Lait"
    }
  }
}

test "a joiner that's part of a heading's spelling is kept" {
  diseases = "بیماری\u{200c}ها"
  expect parse(diseases).find(diseases) == diseases
}

test "a heading is spelled in plain letters, however they were typeset" {
  for c in typeset_letters() {
    plain = unicode.nfkc("A{c}b")
    expect parse("A{c}b").find(plain) == plain
    expect parse(plain).find("A{c}b") == plain
  }
}

// With so few names, a heading is often in several places, and sometimes below itself.
type Name = a | b | c | d | e | f | g | h
type Filler = nothing | blank_line | comment
type Depth = Int where 0 <= it <= 5
type Step = Int where 1 <= it <= 4
data Entry { name: Name, depth: Depth, is_capital: Bool, end: LineEnd, after: Filler }

// Writes an outline, and notes each heading that a line is meant to be below, at any depth.
fn outline_of(entries: [Entry], step: Step) -> (Text, List<(Name, Name)>) {
  var text = "", pairs = List<(Name, Name)>(), path = List<Name>()
  for entry in entries {
    path.truncate(entry.depth)
    spelling = if entry.is_capital {
      "X  " + entry.name.name.upper_ascii()
    } else {
      "x " + entry.name.name
    }

    text.add(" ".repeat(path.size * step) + spelling + entry.end.text)
    match entry.after {
      :nothing => {}
      :blank_line => text.add(" " + entry.end.text)
      :comment => text.add("// x a" + entry.end.text)
    }

    for broader in path { pairs.push((broader, entry.name)) }
    path.push(entry.name)
  }

  (text, pairs)
}

test "a family is just what any outline puts below its heading" (entries: List<Entry>, step: Step) {
  (text, pairs) = outline_of(entries, step)
  hierarchy = parse(text)
  for top in Name.all {
    heading = hierarchy.find("x {top.name}")
    expect (heading is not none) == entries.any(entry => entry.name == top)

    var expected: List<Name> = [top]
    for _ in Name.all {
      for (broader, narrower) in pairs {
        if expected.has(broader) { _ = expected.push_unique(narrower) }
      }
    }

    family = hierarchy.family(heading else continue)
    expect family.sorted() == expected.filter_map(name => hierarchy.find("x {name.name}")).sorted()
  }
}

test "a comment at the end of any line is refused, or changes nothing" (
  entries: List<Entry>,
  step: Step,
) {
  (text, _) = outline_of(entries.first_items(8), step)
  lines = line_ends.to_lf(text).lines().map(line => copy line)
  for at, line in lines {
    for comment in ["// x b", " // x b", "\t//"] {
      var changed = copy lines
      changed[at] = line + comment
      hierarchy = parse(changed.join("\n")) catch _ { continue }
      expect hierarchy.lines == parse(text).lines
    }
  }
}

test "a family may be a thousand headings deep" {
  hierarchy = parse(List.filled_by(1000, depth => " ".repeat(depth) + "H{depth}").join("\n"))
  expect hierarchy.family("H0") == List.filled_by(1000, depth => "H{depth}")
}
