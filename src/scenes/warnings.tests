// The warning about a catalog's searches, and the two that may follow the trial's verdict.
import json
import server/scenarios { run_command }
import ../abstracts { Abstract }
import ../main {
  from_trial_on, medical_outline, only_phrases, output_of, usual, usual_profiles, with_tool,
}
import ../model { Paper, is_wanted }
import ../samples { Sample }

test "it warns of a search that fetches a whole catalog" with scenarios {
  with_tool(() => {
    expect run_command("- {usual}", input: "a OR (NOT b)").stdout
      .contains("Short: 1 search\n  1. *\n  Warning: that fetches the whole catalog")
  })
}

test "it warns of records that have no headings, and then that none was found" with scenarios {
  own = `
    [{"id": "1", "text": "Valve repair."},
     {"id": "2", "text": "Mitral repair.", "subjects": []},
     {"id": "3", "text": "Hernia repair.", "subjects": ["Hernia"]}]
    `
  expected = `
    Trial on 3 abstracts, of which the original search finds 0
                    fetched  kept  lost  extra
      Plain               3     0     0      0
      All together        3     0     0      0
      Passed: the filter keeps exactly what the original search finds.
      Warning: no subject headings on 2 of these abstracts.
      Warning: the search finds none of these abstracts.

    Abstracts
      filtered out  1: Valve repair.
      filtered out  2: Mitral repair.
      filtered out  3: Hernia repair. [Hernia]

    `
  output = output_of("[Heart]+ AND repair", only_phrases, [own], medical_outline, "--list")
  expect from_trial_on(output) == expected
}

test "it warns of a trial on no abstracts" with scenarios {
  expected = `
    Trial on 0 abstracts, of which the original search finds 0
                    fetched  kept  lost  extra
      Plain               0     0     0      0
      All together        0     0     0      0
      Passed: the filter keeps exactly what the original search finds.
      Warning: the search finds none of these abstracts.

    Abstracts

    `
  output = output_of("repair", only_phrases, ["[]"], options: "--list")
  expect from_trial_on(output) == expected
}

fn lines_after_verdict(output: Str) -> List<Text> {
  (_, some(rest)) = output.cut_text("  Passed: ") else panic("there's no verdict")
  rest.cut_text("\n\n").0.lines()[1..].map(line => copy line)
}

const none_found = "  Warning: the search finds none of these abstracts."

test "made-up abstracts get a warning if none is found, but never for headings" with scenarios {
  with_tool(() => {
    expect lines_after_verdict(run_command("- {usual}", input: "[Valve]").stdout).is_empty()
    expect lines_after_verdict(run_command("- {usual}", input: "[Valve] AND a NOT a").stdout)
      == [none_found]
  })
}

type Export = List<(Paper, Bool)> where it.size <= 5

test "each warning is given just when it's true" (sample: Sample, export: Export) with scenarios {
  var records = List<Abstract>()
  for at, (paper, has_bare_copy) in export {
    bare = Abstract { id: "{at}", text: paper.words.map(word => word.name).join(" ") }
    if has_bare_copy { records.push(bare) }
    records.push(Abstract { ..bare, subjects: paper.headings.map(heading => copy heading.name) })
  }

  var expected = List<Text>()
  unindexed = export.count(((paper, _)) => paper.headings.is_empty())
  if sample.text().has('[') and unindexed > 0 {
    expected.push("  Warning: no subject headings on {unindexed} of these abstracts.")
  }

  if not export.any(((paper, _)) => is_wanted(sample, paper)) { expected.push(none_found) }
  output = output_of(sample.text(), usual_profiles, [json.encode(records)], samples.outline)
  expect lines_after_verdict(output) == expected
}
