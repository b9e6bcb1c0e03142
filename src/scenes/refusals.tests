// Bad input, in the order that it's read: the options, the outline, the profiles, the search and
// the abstracts.
import server/scenarios { CommandResult, run_command, write_file }
import ../main { usual, with_tool }

fn refused(message: Str) -> CommandResult {
  CommandResult { exit_code: 2, stderr: "widen: {message}\n" }
}

test "bad input is named, and ends the tool with 2" with scenarios {
  with_tool(() => {
    expect run_command("missing {usual}") == refused("missing: no such file or folder")
    expect run_command("- {usual}", input: [0xff]) == refused("-: it isn't UTF-8 text")
    expect run_command("- --catalogs catalogs.json", input: "a OR\n[Heart]")
      == refused("-: [Heart] isn't in the outline of subjects, on line 2, column 1")
    expect run_command("search.txt {usual} --max-combinations 0").exit_code == 2

    write_file("catalogs.json", "[]")
    expect run_command("search.txt {usual}") == refused("catalogs.json: it lists no catalogs")
    write_file("subjects.txt", "A\n\tB")
    expect run_command("search.txt {usual}")
      == refused("subjects.txt: indent with plain spaces, on line 2")
  })
}

test "a count above a million is refused" with scenarios {
  count = each(9223372036854775807, 1_000_001)
  with_tool(() => {
    expect run_command("search.txt {usual} --count {count}")
      == refused("--count must be 1 to 1000000 (see --help)")
  })
}

test "a second file of catalogs is refused" with scenarios {
  with_tool(() => {
    write_file("more.json", `[{"name": "Other"}]`)
    expect run_command("search.txt {usual} --catalogs more.json")
      == refused("--catalogs was given twice (see --help)")
  })
}

test "no option that the help lists with a value drops one of two" with scenarios {
  with_tool(() => {
    names = run_command("--help").stdout.lines().filter_map(line => {
      (name, some(_)) = (try line.strip_prefix("  --")).cut_text("  ").0.cut(' ') else return none
      copy name
    })

    expect names.has("subjects") and names.has("seed")
    for name in names.filter(each => each != "abstracts") {
      expect run_command("search.txt --{name} 1 --{name}={each(1, 2)} {usual}")
        == refused("--{name} was given twice (see --help)")
    }
  })
}

test "two outlines from Windows in one file don't lose a heading unnoticed" with scenarios {
  with_tool(() => {
    write_file("subjects.txt", "\u{feff}Heart\r\n  Valve\r\n\u{feff}Heart\r\n  Rhythm\r\n")
    expect run_command("- {usual}", input: "[Heart]+")
      == refused("subjects.txt: take out the invisible character U+FEFF, on line 3")
  })
}

test "stop words that aren't a list of single words are bad input" with scenarios {
  with_tool(() => {
    write_file("catalogs.json", `[{"name": "Strict", "stop_words": ["of", "of the"]}]`)
    expect run_command("- {usual}", input: "asthma")
      == refused(`catalogs.json: "[0].stop_words[1]": must be just one word`)

    write_file("catalogs.json", `[{"name": "Strict", "stop_words": "of"}]`)
    expect run_command("- {usual}", input: "asthma")
      == refused(`catalogs.json: "[0].stop_words": must be a list`)
  })
}

test "a search that mixes OR and AND without brackets is refused" with scenarios {
  message = "-: use brackets to mix OR with AND or NOT, since catalogs read that differently"
  with_tool(() => {
    expect run_command("- {usual}", input: "aspirin OR heparin AND stroke")
      == refused("{message}, on line 1, column 20")
  })
}

test "a sign that ends a word is refused, and not dropped" with scenarios {
  message = "-: a plus or minus sign can't be searched for, so leave it out, on line 1"
  with_tool(() => {
    expect run_command("- {usual}", input: `"breast cancer" NOT "HER2-"`)
      == refused("{message}, column 26")
    expect run_command("- {usual}", input: `"CD4⁺ cells"`) == refused("{message}, column 5")
    expect run_command("- {usual}", input: `"HER2 (+)"`) == refused("{message}, column 8")
  })
}

test "a star inside a word is refused, and so is a bracketed sign beside a good star"
    with scenarios {
  with_tool(() => {
    expect run_command("- {usual}", input: "h*art") == refused(
      "-: wildcards aren't supported, except for one plain * at the end of a word, on line 1, column 1"
    )
    expect run_command("- {usual}", input: `"breast cancer*" NOT "HER2(-)"`) == refused(
      "-: a plus or minus sign can't be searched for, so leave it out, on line 1, column 28"
    )
  })
}

test "a bad file of abstracts is named, wherever it comes" with scenarios {
  files = each("one.json --abstracts two.json", "two.json --abstracts one.json")
  with_tool(() => {
    write_file("one.json", `[{"id": "1"}]`)
    write_file("two.json", `[{"id": "2", "text": "Aspirin."}]`)
    expect run_command("search.txt {usual} --abstracts {files}")
      == refused(`one.json: "[0].text": is needed`)
  })
}
