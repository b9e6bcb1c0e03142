// What the librarian reads.
import ./logic { is_everything }
import ./planning { Plan, Translation }
import ./printing
import ./query { Query }
import ./widening { Reason, Widening }

pub fn plan_text(original: Query, plan: Plan) -> Text {
  var text = "Original search\n  {printing.text(original)}\n\n"
  for translation in plan.translations { text.add(translation_text(translation) + "\n") }
  text.add("Local filter, for all the results together\n  {printing.text(plan.filter)}\n")
  if is_everything(plan.filter) { text.add("  That keeps every result.\n") }
  text
}

fn translation_text(translation: Translation) -> Text {
  searches = translation.searches
  var text = "{translation.catalog.name}: {searches.size.with_noun("search", "searches")}\n"
  for index, search in searches { text.add("  {index + 1}. {printing.text(search)}\n") }
  if searches.any(search => search.only_excludes()) {
    text.add("  Warning: that fetches the whole catalog, apart from any exclusions.\n")
  }

  if translation.widenings.is_empty() { text.add("  Nothing was widened.\n") }
  for reason in Reason.all {
    lines = Set.of(translation.widenings.filter(each => each.reason == reason).map(widening_text))
    if not lines.is_empty() { text.add("  Widened, because {reason.explanation}:\n") }
    for line in lines { text.add("    {line}\n") }
  }

  text
}

fn widening_text(widening: Widening) -> Text {
  replacement = if is_everything(widening.replacement) {
    "(left out)"
  } else {
    printing.text(widening.replacement)
  }

  "{printing.text(widening.original)}  ->  {replacement}"
}
