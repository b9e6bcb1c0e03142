// Text that has invisible characters, typeset letters or markup.
import server/scenarios { run_command, write_file }
import ../main { from_trial_on, only_phrases, output_of, usual, usual_profiles, with_tool }

test "a file from Windows is read" with scenarios {
  with_tool(() => {
    write_file("subjects.txt", "\u{feff}Heart\r\n  Valve\r\n")
    expect run_command("- {usual}", input: "\u{feff}// Hearts\r\n[Heart]+\r\n").stdout
      .contains("1. [Heart] OR [Valve]\n")
  })
}

test "a soft hyphen doesn't hide a word or a heading" with scenarios {
  with_tool(() => {
    expect run_command("- {usual}", input: "\"as\u{ad}pirin\"").stdout.contains("1. aspirin\n")

    write_file("own.json", `[{"id": "1", "text": "As\u00adpirin", "subjects": ["Val\u00adve"]}]`)
    expect run_command("- {usual} --abstracts own.json --list", input: "aspirin AND [Valve]").stdout
      .contains("  kept          1: ")
  })
}

test "a word that's copied from a PDF with a ligature is still that word" with scenarios {
  with_tool(() => {
    write_file("own.json", `[{"id": "1", "text": "Atrial \ufb01brillation"}]`)
    listed = run_command("- {usual} --abstracts own.json --list", input: "fibrillation").stdout
    expect listed.lines().last() == "  kept          1: Atrial \u{fb01}brillation"
    expect run_command("- {usual}", input: "in\u{fb02}uenza").stdout.contains("1. influenza\n")
  })
}

test "a subscript digit is the plain digit, and a superscript isn't" with scenarios {
  own = `
    [{"id": "1", "text": "CO₂ and H2O in COVID-19."},
     {"id": "2", "text": "CO2 and H₂O in COVID-19+ adults."},
     {"id": "3", "text": "CO² and H2O in COVID-19."}]
    `
  expected = `
    Trial on 3 abstracts, of which the original search finds 2
                    fetched  kept  lost  extra
      Plain               2     2     0      0
      All together        2     2     0      0
      Passed: the filter keeps exactly what the original search finds.

    Abstracts
      kept          1: CO₂ and H2O in COVID-19.
      kept          2: CO2 and H₂O in COVID-19+ adults.
      not fetched   3: CO² and H2O in COVID-19.

    `
  search = "CO2 AND H₂O AND covid-19 // not just CD4+"
  output = output_of(search, only_phrases, [own], options: "--list")
  expect from_trial_on(output) == expected
  with_tool(() => {
    expect run_command("- {usual}", input: search).stdout.contains(`1. co2 AND h2o AND "covid 19"`)
  })
}

test "markup doesn't break a phrase, or keep copies apart" with scenarios {
  own = `
    [{"id": "1", "text": "<i>E. coli</i> infection in children."},
     {"id": "2", "text": "<B>Aims</B><EM>E. coli</EM> infection<sup>1</sup> is common."},
     {"id": "1", "text": "E. coli infection in children."},
     {"id": "3", "text": "Infection with <i>E. coli</i>."},
     {"id": "4", "text": "<span>E. coli</span> infection."}]
    `
  expected = `
    Original search
      "e coli infection"

    Plain: 1 search
      1. e AND coli AND infection
      Widened, because the catalog has no phrases:
        "e coli infection"  ->  e AND coli AND infection

    Local filter, for all the results together
      "e coli infection"

    Trial on 4 abstracts, of which the original search finds 2
                    fetched  kept  lost  extra
      Plain               4     2     0      0
      All together        4     2     0      0
      Passed: the filter keeps exactly what the original search finds.

    Abstracts
      kept          1: <i>E. coli</i> infection in children.
      kept          2: <B>Aims</B><EM>E. coli</EM> infection<sup>1</sup> is common.
      filtered out  3: Infection with <i>E. coli</i>.
      filtered out  4: <span>E. coli</span> infection.

    `
  expect output_of(`"e coli infection"`, `[{"name": "Plain"}]`, [own], options: "--list")
    == expected
}

test "a subscript's tags are skipped, and no tag's name is a word" with scenarios {
  own = `
    [{"id": "1", "text": "CO<sub>2</sub> rose."},
     {"id": "2", "text": "<strong>Results</strong> CO2 fell."},
     {"id": "3", "text": "CO<sup>2</sup> rose."},
     {"id": "4", "text": "At pH<7, CO2 was >45."},
     {"id": "5", "text": "A strong rise in CO<SUB>2</SUB>."}]
    `
  expected = `
    Original search
      co2 AND NOT strong

    Plain: 1 search
      1. co2 AND NOT strong
      Nothing was widened.

    Local filter, for all the results together
      *
      That keeps every result.

    Trial on 5 abstracts, of which the original search finds 3
                    fetched  kept  lost  extra
      Plain               3     3     0      0
      All together        3     3     0      0
      Passed: the filter keeps exactly what the original search finds.

    Abstracts
      kept          1: CO<sub>2</sub> rose.
      kept          2: <strong>Results</strong> CO2 fell.
      not fetched   3: CO<sup>2</sup> rose.
      kept          4: At pH<7, CO2 was >45.
      not fetched   5: A strong rise in CO<SUB>2</SUB>.

    `
  expect output_of(
    "co2 NOT strong",
    `[{"name": "Plain", "exclusions": true}]`,
    [own],
    options: "--list",
  ) == expected
}

test "a tag in a search or a heading is no markup" with scenarios {
  own = `[{"id": "1", "text": "i a i", "subjects": ["CO<sub>2</sub>"]}]`
  search = `"<i>a</i>" AND [CO<sub>2</sub>] NOT [CO2]`
  output = output_of(search, usual_profiles, [own], "CO<sub>2</sub>\nCO2", "--list")
  expect output.starts_with("Original search\n  \"i a i\" AND [CO<sub>2</sub>] AND NOT [CO2]\n")
  expect output.ends_with("kept          1: i a i [CO<sub>2</sub>]\n")
}
