// The command line, and all the reading and writing.
import cli
import io
import system
import ./abstracts
import ./catalogs
import ./parsing
import ./planning
import ./report
import ./subjects { Hierarchy }
import ./trial
import ./inventing

type Positive = Int where it >= 1

// Rewrites a literature search for catalogs with different abilities.
data Options {
  search: cli.FileOrDash,           // the search, or - for standard input
  catalogs: cli.File,               // what each catalog supports, in JSON
  subjects: cli.File?,              // the outline of subject headings
  max_combinations: Positive = 50,  // the most searches for an AND with several split parts
  count: inventing.Count = 200,     // how many abstracts to make up
  seed: Int = 1,                    // another seed makes up other abstracts
  abstracts: List<cli.File>,        // try these abstracts, in JSON, and make none up
  list: Bool,                       // print each abstract, and what became of it
}

Options is cli.Cli { search as "SEARCH" }

data Outcome { output: Text, has_passed: Bool }
data BadInput { message: Text }

const failed_trial_code: u8 = 1
const bad_input_code: u8 = 2
const lost_output_code: u8 = 3

// Reads a file, or standard input if there's no path, and names it in any complaint.
fn load<T: Owned, E: Shown>(name: Str, path: Path?, parse: fn(Str) -> T fails E) -> T {
  bytes = io.reader_or_stdin(path).read_all() catch e { fail BadInput { message: e.unquoted() } }
  text = bytes.utf8() else fail BadInput { message: "{name}: it isn't UTF-8 text" }
  parse(text.trim_prefix("\u{feff}")) catch e { fail BadInput { message: "{name}: {e}" } }
}

fn load_abstracts(files: [cli.File], hierarchy: Hierarchy) -> List<abstracts.Abstract> {
  records =
    files.flat_map(file => load(file.text(), file.path(), text => abstracts.parse(text, hierarchy)))
  abstracts.merge_copies(records)
}

fn run(options: Options) -> Outcome {
  hierarchy = match options.subjects {
    some(file) => load(file.text(), file.path(), text => subjects.parse(text))
    none => Hierarchy.new()
  }

  profiles = load(options.catalogs.text(), options.catalogs.path(), text => catalogs.parse(text))
  original =
    load(options.search.text(), options.search.path(), text => parsing.parse(text, hierarchy))
  origin: abstracts.Origin = if options.abstracts.is_empty() { :made_up } else { :own }
  samples = match origin {
    :made_up => inventing.invent(original, hierarchy, options.count, options.seed)
    :own => load_abstracts(options.abstracts, hierarchy)
  }

  plan = planning.plan(original, profiles, options.max_combinations)
  results = trial.run(original, plan, hierarchy, samples)
  var output = report.plan_text(original, plan) + report.trial_text(results)
  output.add(report.trial_warnings(original, samples, origin, results))
  if options.list { output.add(report.listing(samples, results)) }
  Outcome { output, has_passed: results.has_passed() }
}

fn complain(exit_code: u8, message: Str) -> u8 {
  io.report(exit_code, "widen: {system.unquoted_line(message)}")
}

fn main() -> u8 {
  options = cli.read<Options>("widen", reject_repeats: true) catch e { return cli.report(e) }
  outcome = run(options) catch e { return complain(bad_input_code, e.message) }
  io.with_stdout(add => add(outcome.output)) catch e {
    return complain(lost_output_code, "the output is incomplete: {e.text()}")
  }

  if outcome.has_passed { 0 } else { failed_trial_code }
}
