const outline = """
  // Infarction has two broader headings.
  Heart Diseases
    Ischemia
      Infarction

    Arrhythmia
  Necrosis
      infarction
        Shock
  """

test "a family has every heading below, wherever in the outline it was placed" {
  hierarchy = parse(outline)
  expect hierarchy.family("Heart Diseases")
    == ["Heart Diseases", "Ischemia", "Arrhythmia", "Infarction", "Shock"]
  expect hierarchy.family("Necrosis") == ["Necrosis", "Infarction", "Shock"]
  expect hierarchy.family("Shock") == ["Shock"]
}

test "a heading is found whatever its case and spacing" {
  expect parse(outline).find(" heart   DISEASES") == "Heart Diseases"
  expect parse(outline).find("Heart") is none
}

test "a heading that's below itself is in its family once" {
  expect parse("A\n B\n  A\n   C").family("B") == ["B", "A", "C"]
}

test "a doubtful line is refused" {
  expect parse("A\n    B\n  C") fails OutlineError { line: 3, .. }
  expect parse("  A\nB") fails OutlineError { line: 2, .. }
  expect parse(each("A\n\tB", "A\n\u{a0}B", "A\nB [x]", "A\nB\u{1b}")) fails OutlineError {
    line: 2,
    ..,
  }
}
