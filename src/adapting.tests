import ./printing
import ./samples { search }

const bare = Catalog { name: "Bare" }
const with_not = Catalog { ..bare, exclusions: true }
const with_phrases = Catalog { ..with_not, phrases: true }
const with_near = Catalog { ..with_not, max_near: 2 }
const with_headings = Catalog { ..with_not, subjects: :headings }

fn adapted(text: Str, catalog: Catalog) -> (Text, List<Reason>) {
  outcome = adapt(search(text), catalog)
  (printing.text(outcome.query), outcome.widenings.map(widening => widening.reason))
}

test "a phrase becomes neighbors, or else words" {
  expect adapted(`"a b c"`, with_near) == ("(a NEAR/0 b) AND (b NEAR/0 c)", [:no_phrases])
  expect adapted(`"a b c"`, bare) == ("a AND b AND c", [:no_phrases])
}

test "a NEAR that's out of reach becomes AND" {
  expect adapted("a NEAR/3 b", with_near) == ("a AND b", [:gap_too_wide])
  expect adapted(`a NEAR/3 "b c"`, with_phrases) == (`a AND "b c"`, [:no_proximity])
  expect adapted(`a NEAR/1 "b c"`, with_near) == ("a AND (b NEAR/0 c)", [:no_phrases])
}

test "under a NOT, a test is narrowed or left out" {
  expect adapted("x NOT a NEAR/3 b", with_near) == ("x AND NOT (a NEAR/2 b)", [:gap_too_wide])
  expect adapted("x NOT a NEAR/3 b", with_phrases)
    == (`x AND NOT ("a b" OR "b a")`, [:no_proximity])
  expect adapted(`x NOT "a b"`, each(with_not, with_near)) == ("x", [:no_phrases])
  expect adapted(`x NOT ("a b" OR c)`, with_not) == ("x AND NOT c", [:no_phrases])
}

test "under two NOTs, a test is widened again" {
  expect adapted(`x NOT (y NOT "a b")`, with_not) == ("x AND ((NOT y) OR (a AND b))", [:no_phrases])
  expect adapted("x NOT (y OR (NOT z))", bare) == ("x AND z", [:no_exclusions])
}

test "an exact rewriting is no widening" {
  expect adapted("[Valve]+ NOT [Lung]+", with_headings)
    == ("([Valve] OR [Mitral]) AND NOT [Lung]", [])
  expect adapted("NOT [Valve]+", with_headings) == ("NOT ([Valve] OR [Mitral])", [])
  expect adapted("a NEAR/0 b", with_phrases) == (`"a b" OR "b a"`, [])
}

test "a choice that can't be searched for takes its whole OR with it" {
  expect adapted("x AND (lung OR [Lung])", bare) == ("x", [:no_subjects, :open_choice])
}
