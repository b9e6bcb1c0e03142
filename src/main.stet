// The command line, and all the reading and writing.
import cli
import io
import system
import ./catalogs
import ./parsing
import ./planning
import ./report
import ./subjects { Hierarchy }

type Positive = Int where it >= 1

// Rewrites a literature search for catalogs with different abilities.
data Options {
  search: cli.FileOrDash,  // the search, or - for standard input
  catalogs: cli.File,      // what each catalog supports, in JSON
  subjects: cli.File?,     // the outline of subject headings
  // the most searches to make by splitting several parts of an AND
  max_combinations: Positive = 50,
}

Options is cli.Cli { search as "SEARCH" }

data BadInput { message: Text }

const bad_input_code: u8 = 2
const lost_output_code: u8 = 3

// Reads a file, or standard input if there's no path, and names it in any complaint.
fn load<T: Owned, E: Shown>(name: Str, path: Path?, parse: fn(Str) -> T fails E) -> T {
  bytes = io.reader_or_stdin(path).read_all() catch e { fail BadInput { message: e.unquoted() } }
  text = bytes.utf8() else fail BadInput { message: "{name}: it isn't UTF-8 text" }
  parse(text.trim_prefix("\u{feff}")) catch e { fail BadInput { message: "{name}: {e}" } }
}

fn run(options: Options) -> Text {
  hierarchy = match options.subjects {
    some(file) => load(file.text(), file.path(), text => subjects.parse(text))
    none => Hierarchy.new()
  }

  profiles = load(options.catalogs.text(), options.catalogs.path(), text => catalogs.parse(text))
  original =
    load(options.search.text(), options.search.path(), text => parsing.parse(text, hierarchy))
  report.plan_text(original, planning.plan(original, profiles, options.max_combinations))
}

fn complain(exit_code: u8, message: Str) -> u8 {
  io.report(exit_code, "widen: {system.unquoted_line(message)}")
}

fn main() -> u8 {
  options = cli.read<Options>("widen") catch e { return cli.report(e) }
  output = run(options) catch e { return complain(bad_input_code, e.message) }
  io.with_stdout(add => add(output)) catch e {
    return complain(lost_output_code, "the output is incomplete: {e.text()}")
  }

  0
}
