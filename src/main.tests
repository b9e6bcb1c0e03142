// These tests run the real main on a simulated machine.
import json
import server/scenarios { CommandResult, run_command, start_command, write_file }
import ./abstracts { Abstract }
import ./model { Paper, is_wanted }
import ./samples { Record, Sample }

pub const usual_profiles = `
  [{"name": "Full", "phrases": true, "max_near": 9, "subjects": "hierarchy", "exclusions": true},
   {"name": "Short", "subjects": "headings", "max_length": 24}]
  `

pub const only_phrases = `[{"name": "Plain", "phrases": true}]`
const medical_outline = "Heart\n  Heart Valves\nAnimals\n  Mice\nHumans\nHIV\nHIV/AIDS\n"

pub const usual = "--catalogs catalogs.json --subjects subjects.txt"

pub fn with_tool(scene: fn()) {
  scenarios.run(
    main,
    autostart: false,
    files: [
      ("catalogs.json", usual_profiles),
      ("subjects.txt", "Heart\n  Valve\n"),
      ("search.txt", "a"),
    ],
    scene,
  )
}

fn refused(message: Str) -> CommandResult {
  CommandResult { exit_code: 2, stderr: "widen: {message}\n" }
}

// Runs the tool on a machine of its own, and returns all that it prints. The run has to succeed.
// `exports` has the JSON of each file of abstracts.
pub fn output_of(
  search: Str,
  profiles: Str,
  exports: [Text],
  outline: Str? = none,
  options: Str = "",
) -> Text {
  var output = ""
  scenarios.run(main, autostart: false, scene: () => {
    var arguments = "- --catalogs catalogs.json {options}"
    write_file("catalogs.json", profiles)
    if outline is some(text) {
      write_file("subjects.txt", text)
      arguments.add(" --subjects subjects.txt")
    }

    for at, records in exports {
      name = "own{exports.size - at}.json"  // They aren't given in the order of their names.
      write_file(name, records)
      arguments.add(" --abstracts {name}")
    }

    outcome = run_command(arguments, input: search)
    expect outcome.exit_code == 0 and outcome.stderr == ""
    output = outcome.stdout
  })

  output
}

pub fn from_trial_on(output: Str) -> Text {
  output[(output.find_bytes("Trial on") else panic("there's no trial"))..]
}

// Returns the JSON of records that have these texts, and ids from 1 up.
pub fn numbered(texts: [Text]) -> Text {
  json.encode(List.filled_by(texts.size, at => Abstract { id: "{at + 1}", text: texts[at] }))
}

test "it prints each catalog's searches, the widenings, the filter and the trial" with scenarios {
  expected = `
    Original search
      [Heart]+ AND "low dose" AND NOT rats

    Full: 1 search
      1. [Heart]+ AND "low dose" AND NOT rats
      Nothing was widened.

    Short: 2 searches
      1. [Heart] AND low AND dose
      2. [Valve] AND low AND dose
      Widened, because the catalog has no phrases:
        "low dose"  ->  low AND dose
      Widened, because the catalog has no NOT:
        NOT rats  ->  (left out)

    Local filter, for all the results together
      "low dose" AND NOT rats

    Trial on 200 abstracts, of which the original search finds 100
                    fetched  kept  lost  extra
      Full              100   100     0      0
      Short             161   100     0      0
      All together      161   100     0      0
      Passed: the filter keeps exactly what the original search finds.

    `
  with_tool(() => {
    expect run_command("- {usual}", input: "[heart]+ AND low-dose NOT rats")
      == CommandResult { stdout: expected }
  })
}

test "it warns of a search that fetches a whole catalog" with scenarios {
  with_tool(() => {
    expect run_command("- {usual}", input: "a OR (NOT b)").stdout
      .contains("Short: 1 search\n  1. *\n  Warning: that fetches the whole catalog")
  })
}

test "it filters the librarian's own abstracts, and lists them" with scenarios {
  own = `
    [{"id": "1", "text": "A Low-Dose\ntrial.", "subjects": ["VALVE", "Humans"]},
     {"id": "2", "text": "The dose was low.", "subjects": ["Heart"]},
     {"id": "3", "text": "Low dose\u001b"}]
    `
  expected = """
    Abstracts
      kept          1: A Low-Dose trial. [Valve] [Humans]
      filtered out  2: The dose was low. [Heart]
      not fetched   3: Low dose\u{fffd}

    """
  with_tool(() => {
    write_file("own.json", own)
    outcome = run_command("- {usual} --abstracts own.json --list", input: "[Heart]+ AND low-dose")
    expect outcome.exit_code == 0 and outcome.stdout.ends_with(expected)

    // To skip a misspelled field would lose the article.
    write_file("own.json", `[{"id": "1", "text": "", "subject": ["Heart"]}]`)
    expect run_command("search.txt {usual} --abstracts own.json").exit_code == 2
  })
}

test "each reason for a widening is given in words" with scenarios {
  expected = `
    Weak: 1 search
      1. a AND b
      Widened, because the catalog's NEAR doesn't reach that far:
        a NEAR/2 b  ->  a AND b
      Widened, because the catalog has no subjects:
        [Valve]  ->  (left out)
      Widened, because one of these choices can't be searched for, so any article might meet it:
        c OR [Valve]  ->  (left out)
      Widened, because it doesn't fit in the catalog's length limit:
        electrocardiogram  ->  (left out)

    `
  with_tool(() => {
    expect run_command("- {usual}", input: "a NEAR/2 b").stdout
      .contains("because the catalog has no NEAR:\n    a NEAR/2 b  ->  a AND b\n")

    write_file("catalogs.json", `[{"name": "Weak", "max_near": 1, "max_length": 11}]`)
    expect run_command(
      "- {usual}",
      input: "a NEAR/2 b AND (c OR [Valve]) AND electrocardiogram",
    ).stdout.contains(expected)
  })
}

test "the options reach the plan and the trial" with scenarios {
  blocks = "(a OR b OR c OR d) AND (e OR f OR g OR h)"
  with_tool(() => {
    write_file("catalogs.json", `[{"name": "Tiny", "max_length": 7}]`)
    expect run_command("- {usual}", input: blocks).stdout.contains("Tiny: 16 searches\n")
    expect run_command("- {usual} --max-combinations 15", input: blocks).stdout
      .contains("than --max-combinations allows:\n    e OR f OR g OR h  ->  (left out)\n")

    listed = run_command("search.txt {usual} --count 6 --list").stdout
    expect listed.contains("Trial on 6 abstracts, of which the original search finds 3\n")
    expect listed != run_command("search.txt {usual} --count 6 --list --seed 2").stdout
  })
}

test "two outlines from Windows in one file don't lose a heading unnoticed" with scenarios {
  with_tool(() => {
    write_file("subjects.txt", "\u{feff}Heart\r\n  Valve\r\n\u{feff}Heart\r\n  Rhythm\r\n")
    expect run_command("- {usual}", input: "[Heart]+")
      == refused("subjects.txt: take out the invisible character U+FEFF, on line 3")
  })
}

test "a sign that ends a word is refused, and not dropped" with scenarios {
  message = "-: a plus or minus sign can't be searched for, so leave it out, on line 1"
  with_tool(() => {
    expect run_command("- {usual}", input: `"breast cancer" NOT "HER2-"`)
      == refused("{message}, column 26")
    expect run_command("- {usual}", input: `"CD4⁺ cells"`) == refused("{message}, column 5")
    expect run_command("- {usual}", input: `"HER2 (+)"`) == refused("{message}, column 8")
  })
}

test "a heading as MEDLINE exports it meets the search" with scenarios {
  own = `
    [{"id": "1", "text": "Valve repair.", "subjects": ["*Heart/surgery", "Humans", "Heart/pathology"]},
     {"id": "2", "text": "Mitral repair.", "subjects": ["Heart Valves/pathology/*surgery"]},
     {"id": "3", "text": "Hernia repair.", "subjects": ["*Hernia/surgery", "HIV/AIDS/*complications"]}]
    `
  expected = `
    Trial on 3 abstracts, of which the original search finds 2
                    fetched  kept  lost  extra
      Plain               3     2     0      0
      All together        3     2     0      0
      Passed: the filter keeps exactly what the original search finds.

    Abstracts
      kept          1: Valve repair. [Heart] [Humans]
      kept          2: Mitral repair. [Heart Valves]
      filtered out  3: Hernia repair. [*Hernia/surgery] [HIV/AIDS]

    `
  output = output_of("[Heart]+ AND repair", only_phrases, [own], medical_outline, "--list")
  expect from_trial_on(output) == expected
}

test "a copy without headings doesn't bring back an article that's shut out" with scenarios {
  own = `
    [{"id": "1", "text": "Valve repair."},
     {"id": "2", "text": "Mitral repair.", "subjects": ["Humans"]},
     {"id": "1", "text": "VALVE REPAIR", "subjects": ["Mice"]},
     {"id": "2", "text": "Tendon repair.", "subjects": ["Mice"]},
     {"id": "1", "text": "Valve repair.", "subjects": ["Heart", "mice"]}]
    `
  expected = `
    Trial on 3 abstracts, of which the original search finds 1
                    fetched  kept  lost  extra
      Plain               3     1     0      0
      All together        3     1     0      0
      Passed: the filter keeps exactly what the original search finds.

    Abstracts
      filtered out  1: Valve repair. [Mice] [Heart]
      kept          2: Mitral repair. [Humans]
      filtered out  2: Tendon repair. [Mice]

    `
  output = output_of("repair NOT [Animals]+", only_phrases, [own], medical_outline, "--list")
  expect from_trial_on(output) == expected
}

test "it warns of records that have no headings, and then that none was found" with scenarios {
  own = `
    [{"id": "1", "text": "Valve repair."},
     {"id": "2", "text": "Mitral repair.", "subjects": []},
     {"id": "3", "text": "Hernia repair.", "subjects": ["Hernia"]}]
    `
  expected = `
    Trial on 3 abstracts, of which the original search finds 0
                    fetched  kept  lost  extra
      Plain               3     0     0      0
      All together        3     0     0      0
      Passed: the filter keeps exactly what the original search finds.
      Warning: no subject headings on 2 of these abstracts.
      Warning: the search finds none of these abstracts.

    Abstracts
      filtered out  1: Valve repair.
      filtered out  2: Mitral repair.
      filtered out  3: Hernia repair. [Hernia]

    `
  output = output_of("[Heart]+ AND repair", only_phrases, [own], medical_outline, "--list")
  expect from_trial_on(output) == expected
}

test "it warns of a trial on no abstracts" with scenarios {
  expected = `
    Trial on 0 abstracts, of which the original search finds 0
                    fetched  kept  lost  extra
      Plain               0     0     0      0
      All together        0     0     0      0
      Passed: the filter keeps exactly what the original search finds.
      Warning: the search finds none of these abstracts.

    Abstracts

    `
  output = output_of("repair", only_phrases, ["[]"], options: "--list")
  expect from_trial_on(output) == expected
}

fn lines_after_verdict(output: Str) -> List<Text> {
  (_, some(rest)) = output.cut_text("  Passed: ") else panic("there's no verdict")
  rest.cut_text("\n\n").0.lines()[1..].map(line => copy line)
}

const none_found = "  Warning: the search finds none of these abstracts."

type Export = List<(Paper, Bool)> where it.size <= 5

test "each warning is given just when it's true" (sample: Sample, export: Export) with scenarios {
  var records = List<Abstract>()
  for at, (paper, has_bare_copy) in export {
    bare = Abstract { id: "{at}", text: paper.words.map(word => word.name).join(" ") }
    if has_bare_copy { records.push(bare) }
    records.push(Abstract { ..bare, subjects: paper.headings.map(heading => copy heading.name) })
  }

  var expected = List<Text>()
  unindexed = export.count(((paper, _)) => paper.headings.is_empty())
  if sample.text().has('[') and unindexed > 0 {
    expected.push("  Warning: no subject headings on {unindexed} of these abstracts.")
  }

  if not export.any(((paper, _)) => is_wanted(sample, paper)) { expected.push(none_found) }
  output = output_of(sample.text(), usual_profiles, [json.encode(records)], samples.outline)
  expect lines_after_verdict(output) == expected
}

test "made-up abstracts get a warning if none is found, but never for headings" with scenarios {
  with_tool(() => {
    expect lines_after_verdict(run_command("- {usual}", input: "[Valve]").stdout).is_empty()
    expect lines_after_verdict(run_command("- {usual}", input: "[Valve] AND a NOT a").stdout)
      == [none_found]
  })
}

test "a count above a million is refused" with scenarios {
  count = each(9223372036854775807, 1_000_001)
  with_tool(() => {
    expect run_command("search.txt {usual} --count {count}")
      == refused("--count must be 1 to 1000000 (see --help)")
  })
}

test "bad input is named, and ends the tool with 2" with scenarios {
  with_tool(() => {
    expect run_command("missing {usual}") == refused("missing: no such file or folder")
    expect run_command("- {usual}", input: [0xff]) == refused("-: it isn't UTF-8 text")
    expect run_command("- --catalogs catalogs.json", input: "a OR\n[Heart]")
      == refused("-: [Heart] isn't in the outline of subjects, on line 2, column 1")
    expect run_command("search.txt {usual} --max-combinations 0").exit_code == 2

    write_file("catalogs.json", "[]")
    expect run_command("search.txt {usual}") == refused("catalogs.json: it lists no catalogs")
    write_file("subjects.txt", "A\n\tB")
    expect run_command("search.txt {usual}")
      == refused("subjects.txt: indent with plain spaces, on line 2")
  })
}

test "a reader that goes away ends the tool with 141" with scenarios {
  with_tool(() => {
    process = start_command("search.txt {usual}")
    process.close_output()
    expect process.wait_for_exit(1m) == 141
  })
}

test "a star inside a word is refused, and so is a bracketed sign beside a good star"
    with scenarios {
  with_tool(() => {
    expect run_command("- {usual}", input: "h*art") == refused(
      "-: wildcards aren't supported, except for one plain * at the end of a word, on line 1, column 1"
    )
    expect run_command("- {usual}", input: `"breast cancer*" NOT "HER2(-)"`) == refused(
      "-: a plus or minus sign can't be searched for, so leave it out, on line 1, column 28"
    )
  })
}

test "stop words that aren't a list of single words are bad input" with scenarios {
  with_tool(() => {
    write_file("catalogs.json", `[{"name": "Strict", "stop_words": ["of", "of the"]}]`)
    expect run_command("- {usual}", input: "asthma")
      == refused(`catalogs.json: "[0].stop_words[1]": must be just one word`)

    write_file("catalogs.json", `[{"name": "Strict", "stop_words": "of"}]`)
    expect run_command("- {usual}", input: "asthma")
      == refused(`catalogs.json: "[0].stop_words": must be a list`)
  })
}

test "every file of abstracts is read, and copies merge across them" with scenarios {
  one = `
    [{"id": "1", "text": "Aspirin after a stroke.", "subjects": ["Humans"]},
     {"id": "2", "text": "Aspirin and clotting."}]
    `
  two = `
    [{"id": "3", "text": "Aspirin in the elderly.", "subjects": ["Humans"]},
     {"id": "2", "text": "ASPIRIN AND CLOTTING", "subjects": ["Mice"]}]
    `
  expected = `
    Original search
      aspirin AND NOT [Mice]

    Plain: 1 search
      1. aspirin AND NOT [Mice]
      Nothing was widened.

    Local filter, for all the results together
      *
      That keeps every result.

    Trial on 3 abstracts, of which the original search finds 2
                    fetched  kept  lost  extra
      Plain               2     2     0      0
      All together        2     2     0      0
      Passed: the filter keeps exactly what the original search finds.

    Abstracts
      kept          1: Aspirin after a stroke. [Humans]
      not fetched   2: Aspirin and clotting. [Mice]
      kept          3: Aspirin in the elderly. [Humans]

    `
  profiles = `[{"name": "Plain", "exclusions": true, "subjects": "headings"}]`
  expect output_of("aspirin NOT [Mice]", profiles, [one, "[]", two], "Humans\nMice\n", "--list")
    == expected
}

test "a bad file of abstracts is named, wherever it comes" with scenarios {
  files = each("one.json --abstracts two.json", "two.json --abstracts one.json")
  with_tool(() => {
    write_file("one.json", `[{"id": "1"}]`)
    write_file("two.json", `[{"id": "2", "text": "Aspirin."}]`)
    expect run_command("search.txt {usual} --abstracts {files}")
      == refused(`one.json: "[0].text": is needed`)
  })
}

test "a second file of catalogs is refused" with scenarios {
  with_tool(() => {
    write_file("more.json", `[{"name": "Other"}]`)
    expect run_command("search.txt {usual} --catalogs more.json")
      == refused("--catalogs was given twice (see --help)")
  })
}

test "no option that the help lists with a value drops one of two" with scenarios {
  with_tool(() => {
    names = run_command("--help").stdout.lines().filter_map(line => {
      (name, some(_)) = (try line.strip_prefix("  --")).cut_text("  ").0.cut(' ') else return none
      copy name
    })

    expect names.has("subjects") and names.has("seed")
    for name in names.filter(each => each != "abstracts") {
      expect run_command("search.txt --{name} 1 --{name}={each(1, 2)} {usual}")
        == refused("--{name} was given twice (see --help)")
    }
  })
}

test "a flag may be given twice" with scenarios {
  with_tool(() => {
    expect run_command("search.txt {usual} --list --list")
      == run_command("search.txt {usual} --list")
  })
}

type Records = List<Record> where it.size <= 4
type Files = List<Records> where 1 <= it.size <= 4

test "dividing the records among files changes nothing" (sample: Sample, files: Files)
    with scenarios {
  divided = files.map(records => records.map(record => record.exported()))
  apart = divided.map(records => json.encode(records))
  together = json.encode(divided.flat_map(each => each))
  expect output_of(sample.text(), usual_profiles, apart, samples.outline, "--list")
    == output_of(sample.text(), usual_profiles, [together], samples.outline, "--list")
}

test "a blank heading isn't listed, and hides no warning" with scenarios {
  own = `
    [{"id": "1", "text": "Aspirin and the heart.", "subjects": ["", "Heart"]},
     {"id": "2", "text": "Aspirin, not yet indexed.", "subjects": [""]},
     {"id": "3", "text": "Aspirin, in press.", "subjects": [" ", "\t"]}]
    `
  expected = `
    Original search
      aspirin AND [Heart]

    Plain: 1 search
      1. aspirin AND [Heart]
      Nothing was widened.

    Local filter, for all the results together
      *
      That keeps every result.

    Trial on 3 abstracts, of which the original search finds 1
                    fetched  kept  lost  extra
      Plain               1     1     0      0
      All together        1     1     0      0
      Passed: the filter keeps exactly what the original search finds.
      Warning: no subject headings on 2 of these abstracts.

    Abstracts
      kept          1: Aspirin and the heart. [Heart]
      not fetched   2: Aspirin, not yet indexed.
      not fetched   3: Aspirin, in press.

    `
  profiles = `[{"name": "Plain", "subjects": "headings"}]`
  expect output_of("aspirin AND [Heart]", profiles, [own], "Heart\n  Valve\n", "--list") == expected
}

table Space   | text: Str {
  plain       | " "
  tab         | "\t"
  line_end    | "\r\n"
  next_line   | "\u{85}"
  no_break    | "\u{a0}"
  ideographic | "\u{3000}"
  zero_width  | "\u{200b}"
}

data Blank { spaces: List<Space>, place: u8 }
type Padded = List<(Record, List<Blank>)> where it.size <= 4

test "adding blank headings changes nothing" (sample: Sample, padded: Padded) with scenarios {
  with_blanks = padded.map(((record, blanks)) => {
    var exported = record.exported()
    for blank in blanks {
      place = Int(blank.place) % (exported.subjects.size + 1)
      exported.subjects.insert(place, blank.spaces.map(space => space.text).join(""))
    }

    exported
  })

  without_blanks = padded.map(((record, _)) => record.exported())
  search = sample.text()
  expect output_of(search, usual_profiles, [json.encode(with_blanks)], samples.outline, "--list")
    == output_of(search, usual_profiles, [json.encode(without_blanks)], samples.outline, "--list")
}
