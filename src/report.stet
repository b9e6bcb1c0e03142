// What the librarian reads.
import printf
import unicode
import ./abstracts { Abstract, Origin }
import ./logic { is_everything }
import ./planning { Plan, Translation }
import ./printing
import ./query { Query }
import ./trial { Fate, Trial }
import ./widening { Reason, Widening }

pub fn plan_text(original: Query, plan: Plan) -> Text {
  var text = "Original search\n  {printing.text(original)}\n\n"
  for translation in plan.translations { text.add(translation_text(translation) + "\n") }
  text.add("Local filter, for all the results together\n  {printing.text(plan.filter)}\n")
  if is_everything(plan.filter) { text.add("  That keeps every result.\n") }
  text
}

fn translation_text(translation: Translation) -> Text {
  searches = translation.searches
  var text = "{translation.catalog.name}: {searches.size.with_noun("search", "searches")}\n"
  for index, search in searches { text.add("  {index + 1}. {printing.text(search)}\n") }
  if searches.any(search => search.only_excludes()) {
    text.add("  Warning: that fetches the whole catalog, apart from any exclusions.\n")
  }

  if translation.widenings.is_empty() { text.add("  Nothing was widened.\n") }
  for reason in Reason.all {
    lines = Set.of(translation.widenings.filter(each => each.reason == reason).map(widening_text))
    if not lines.is_empty() { text.add("  Widened, because {reason.explanation}:\n") }
    for line in lines { text.add("    {line}\n") }
  }

  text
}

fn widening_text(widening: Widening) -> Text {
  replacement = if is_everything(widening.replacement) {
    "(left out)"
  } else {
    printing.text(widening.replacement)
  }

  "{printing.text(widening.original)}  ->  {replacement}"
}

pub fn trial_text(trial: Trial) -> Text {
  var rows: List<List<Text>> = [["", "fetched", "kept", "lost", "extra"]]
  for (name, fates) in trial.by_catalog { rows.push(score_row(name, fates)) }
  rows.push(score_row("All together", trial.combined))

  wanted = trial.combined.count(fate => fate.is_wanted)
  var text = "\nTrial on {trial.combined.size.with_noun("abstract", "abstracts")}, "
  text.add("of which the original search finds {wanted}\n")
  for line in unicode.format_table(rows, [:left, :right, :right, :right, :right]).lines() {
    text.add("  {line}\n")
  }

  for name in trial.misfits { text.add("  {name} can't run one of its searches.\n") }
  if trial.has_passed() {
    text + "  Passed: the filter keeps exactly what the original search finds.\n"
  } else {
    text + "  FAILED: don't use these searches. This is a bug in widen.\n"
  }
}

// These follow the verdict, and say why a trial may show less than it seems to.
pub fn trial_warnings(
  original: Query,
  abstracts: [Abstract],
  origin: Origin,
  trial: Trial,
) -> Text {
  var text = ""

  // Some made-up abstracts lack headings on purpose.
  unindexed = abstracts.count(each => each.subjects.is_empty())
  if origin == :own and unindexed > 0 and original.names_subject() {
    text.add("  Warning: no subject headings on {unindexed} of these abstracts.\n")
  }

  if not trial.combined.any(fate => fate.is_wanted) {
    text.add("  Warning: the search finds none of these abstracts.\n")
  }

  text
}

fn score_row(name: Str, fates: [Fate]) -> List<Text> {
  [
    name,
    "{fates.count(fate => fate.is_fetched)}",
    "{fates.count(fate => fate.is_kept())}",
    "{fates.count(fate => fate.is_lost())}",
    "{fates.count(fate => fate.is_extra())}",
  ]
}

// Says what became of each abstract, once all the catalogs' results were put together.
pub fn listing(abstracts: [Abstract], trial: Trial) -> Text {
  var text = "\nAbstracts\n"
  for at, each in abstracts {
    subjects = each.subjects.map(heading => " [{heading}]").join("")
    line = "{fate_text(trial.combined[at]).pad_end(12)}  {each.id}: {unicode.words(each.text).join(" ")}{subjects}"
    text.add("  {printf.replace_control_chars(line)}\n")
  }

  text
}

fn fate_text(fate: Fate) -> Str {
  if fate.is_kept() { "kept" } else if fate.is_fetched { "filtered out" } else { "not fetched" }
}
