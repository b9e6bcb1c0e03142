// These tests run the real main on a simulated machine. They cover the whole report and the
// options. Each other topic has a file in scenes/, which uses the helpers here.
import json
import server/scenarios { CommandResult, run_command, start_command, write_file }
import ./abstracts { Abstract }

pub const usual_profiles = `
  [{"name": "Full", "phrases": true, "max_near": 9, "subjects": "hierarchy", "exclusions": true},
   {"name": "Short", "subjects": "headings", "max_length": 24}]
  `

pub const only_phrases = `[{"name": "Plain", "phrases": true}]`
pub const medical_outline = "Heart\n  Heart Valves\nAnimals\n  Mice\nHumans\nHIV\nHIV/AIDS\n"

pub const usual = "--catalogs catalogs.json --subjects subjects.txt"

// Runs a scene on a machine that has the files that `usual` names, and a search.txt.
pub fn with_tool(scene: fn()) {
  scenarios.run(
    main,
    autostart: false,
    files: [
      ("catalogs.json", usual_profiles),
      ("subjects.txt", "Heart\n  Valve\n"),
      ("search.txt", "a"),
    ],
    scene,
  )
}

// Runs the tool on a machine of its own, and returns all that it prints. The run has to succeed.
// `exports` has the JSON of each file of abstracts.
pub fn output_of(
  search: Str,
  profiles: Str,
  exports: [Text],
  outline: Str? = none,
  options: Str = "",
) -> Text {
  var output = ""
  scenarios.run(main, autostart: false, scene: () => {
    var arguments = "- --catalogs catalogs.json {options}"
    write_file("catalogs.json", profiles)
    if outline is some(text) {
      write_file("subjects.txt", text)
      arguments.add(" --subjects subjects.txt")
    }

    for at, records in exports {
      name = "own{exports.size - at}.json"  // They aren't given in the order of their names.
      write_file(name, records)
      arguments.add(" --abstracts {name}")
    }

    outcome = run_command(arguments, input: search)
    expect outcome.exit_code == 0 and outcome.stderr == ""
    output = outcome.stdout
  })

  output
}

pub fn from_trial_on(output: Str) -> Text {
  output[(output.find_bytes("Trial on") else panic("there's no trial"))..]
}

// Returns the JSON of records that have these texts, and ids from 1 up.
pub fn numbered(texts: [Text]) -> Text {
  json.encode(List.filled_by(texts.size, at => Abstract { id: "{at + 1}", text: texts[at] }))
}

test "it prints each catalog's searches, the widenings, the filter and the trial" with scenarios {
  expected = `
    Original search
      [Heart]+ AND "low dose" AND NOT rats

    Full: 1 search
      1. [Heart]+ AND "low dose" AND NOT rats
      Nothing was widened.

    Short: 2 searches
      1. [Heart] AND low AND dose
      2. [Valve] AND low AND dose
      Widened, because the catalog has no phrases:
        "low dose"  ->  low AND dose
      Widened, because the catalog has no NOT:
        NOT rats  ->  (left out)

    Local filter, for all the results together
      "low dose" AND NOT rats

    Trial on 200 abstracts, of which the original search finds 100
                    fetched  kept  lost  extra
      Full              100   100     0      0
      Short             161   100     0      0
      All together      161   100     0      0
      Passed: the filter keeps exactly what the original search finds.

    `
  with_tool(() => {
    expect run_command("- {usual}", input: "[heart]+ AND low-dose NOT rats")
      == CommandResult { stdout: expected }
  })
}

test "it filters the librarian's own abstracts, and lists them" with scenarios {
  own = `
    [{"id": "1", "text": "A Low-Dose\ntrial.", "subjects": ["VALVE", "Humans"]},
     {"id": "2", "text": "The dose was low.", "subjects": ["Heart"]},
     {"id": "3", "text": "Low dose\u001b"}]
    `
  expected = """
    Abstracts
      kept          1: A Low-Dose trial. [Valve] [Humans]
      filtered out  2: The dose was low. [Heart]
      not fetched   3: Low dose\u{fffd}

    """
  with_tool(() => {
    write_file("own.json", own)
    outcome = run_command("- {usual} --abstracts own.json --list", input: "[Heart]+ AND low-dose")
    expect outcome.exit_code == 0 and outcome.stdout.ends_with(expected)

    // To skip a misspelled field would lose the article.
    write_file("own.json", `[{"id": "1", "text": "", "subject": ["Heart"]}]`)
    expect run_command("search.txt {usual} --abstracts own.json").exit_code == 2
  })
}

test "each reason for a widening is given in words" with scenarios {
  expected = `
    Weak: 1 search
      1. a AND b
      Widened, because the catalog's NEAR doesn't reach that far:
        a NEAR/2 b  ->  a AND b
      Widened, because the catalog has no subjects:
        [Valve]  ->  (left out)
      Widened, because one of these choices can't be searched for, so any article might meet it:
        c OR [Valve]  ->  (left out)
      Widened, because it doesn't fit in the catalog's length limit:
        electrocardiogram  ->  (left out)

    `
  with_tool(() => {
    expect run_command("- {usual}", input: "a NEAR/2 b").stdout
      .contains("because the catalog has no NEAR:\n    a NEAR/2 b  ->  a AND b\n")

    write_file("catalogs.json", `[{"name": "Weak", "max_near": 1, "max_length": 11}]`)
    expect run_command(
      "- {usual}",
      input: "a NEAR/2 b AND (c OR [Valve]) AND electrocardiogram",
    ).stdout.contains(expected)
  })
}

test "the options reach the plan and the trial" with scenarios {
  blocks = "(a OR b OR c OR d) AND (e OR f OR g OR h)"
  with_tool(() => {
    write_file("catalogs.json", `[{"name": "Tiny", "max_length": 7}]`)
    expect run_command("- {usual}", input: blocks).stdout.contains("Tiny: 16 searches\n")
    expect run_command("- {usual} --max-combinations 15", input: blocks).stdout
      .contains("than --max-combinations allows:\n    e OR f OR g OR h  ->  (left out)\n")

    listed = run_command("search.txt {usual} --count 6 --list").stdout
    expect listed.contains("Trial on 6 abstracts, of which the original search finds 3\n")
    expect listed != run_command("search.txt {usual} --count 6 --list --seed 2").stdout
  })
}

test "a reader that goes away ends the tool with 141" with scenarios {
  with_tool(() => {
    process = start_command("search.txt {usual}")
    process.close_output()
    expect process.wait_for_exit(1m) == 141
  })
}

test "a flag may be given twice" with scenarios {
  with_tool(() => {
    expect run_command("search.txt {usual} --list --list")
      == run_command("search.txt {usual} --list")
  })
}
