import ./catalogs { StopWords }
import ./printing
import ./samples { search }

const bare = Catalog { name: "Bare" }
const with_not = Catalog { ..bare, exclusions: true }
const with_phrases = Catalog { ..with_not, phrases: true }
const with_near = Catalog { ..with_not, max_near: 2 }
const with_headings = Catalog { ..with_not, subjects: :headings }

fn adapted(text: Str, catalog: Catalog) -> (Text, List<Reason>) {
  outcome = adapt(search(text), catalog)
  (printing.text(outcome.query), outcome.widenings.map(widening => widening.reason))
}

test "a phrase becomes neighbors, or else words" {
  expect adapted(`"a b c"`, with_near) == ("(a NEAR/0 b) AND (b NEAR/0 c)", [:no_phrases])
  expect adapted(`"a b c"`, bare) == ("a AND b AND c", [:no_phrases])
}

test "a NEAR that's out of reach becomes AND" {
  expect adapted("a NEAR/3 b", with_near) == ("a AND b", [:gap_too_wide])
  expect adapted(`a NEAR/3 "b c"`, with_phrases) == (`a AND "b c"`, [:no_proximity])
  expect adapted(`a NEAR/1 "b c"`, with_near) == ("a AND (b NEAR/0 c)", [:no_phrases])
}

test "under a NOT, a test is narrowed or left out" {
  expect adapted("x NOT a NEAR/3 b", with_near) == ("x AND NOT (a NEAR/2 b)", [:gap_too_wide])
  expect adapted("x NOT a NEAR/3 b", with_phrases)
    == (`x AND NOT ("a b" OR "b a")`, [:no_proximity])
  expect adapted(`x NOT "a b"`, each(with_not, with_near)) == ("x", [:no_phrases])
  expect adapted(`x NOT ("a b" OR c)`, with_not) == ("x AND NOT c", [:no_phrases])
}

test "under two NOTs, a test is widened again" {
  expect adapted(`x NOT (y NOT "a b")`, with_not) == ("x AND ((NOT y) OR (a AND b))", [:no_phrases])
  expect adapted("x NOT (y OR (NOT z))", bare) == ("x AND z", [:no_exclusions])
}

test "an exact rewriting is no widening" {
  expect adapted("[Valve]+ NOT [Lung]+", with_headings)
    == ("([Valve] OR [Mitral]) AND NOT [Lung]", [])
  expect adapted("NOT [Valve]+", with_headings) == ("NOT ([Valve] OR [Mitral])", [])
  expect adapted("a NEAR/0 b", with_phrases) == (`"a b" OR "b a"`, [])
}

test "a choice that can't be searched for takes its whole OR with it" {
  expect adapted("x AND (lung OR [Lung])", bare) == ("x", [:no_subjects, :open_choice])
}

const lone_stars = Catalog { ..with_phrases, max_near: 2, truncation: :words, min_stem: 2 }
const any_stars = Catalog { ..lone_stars, truncation: :anywhere }

test "a lone word is left out if its star can't be taken" {
  expect adapted("x AND a*", bare) == ("x", [:no_truncation])
  expect adapted("xy* AND a*", each(lone_stars, any_stars)) == ("xy*", [:stem_too_short])
  expect adapted("x AND (a* OR b)", bare) == ("x", [:no_truncation, :open_choice])
}

test "a phrase is cut at each star that can't be taken, and each piece is treated by itself" {
  text = `"a b cd* e f g* hi* j"`
  expect adapted(text, any_stars) == (`"a b cd* e f" AND "hi* j"`, [:stem_too_short])
  expect adapted(text, lone_stars) == (`"a b" AND cd* AND "e f" AND hi* AND j`, [:stem_too_short])
  expect adapted(text, with_near) == ("(a NEAR/0 b) AND (e NEAR/0 f) AND j", [:no_truncation])
  expect adapted(`"a* b*"`, with_phrases) == ("*", [:no_truncation])
}

test "a NEAR with a star that can't be taken becomes the AND of its sides" {
  expect adapted(`"a b" NEAR/1 "c de*"`, lone_stars) == (`"a b" AND c AND de*`, [:star_not_alone])
  expect adapted(`a* NEAR/1 "c de*"`, any_stars) == (`"c de*"`, [:stem_too_short])
}

test "NEAR/0 is spelled as two phrases only if they can hold its stars" {
  expect adapted("a NEAR/0 bc*", Catalog { ..any_stars, max_near: none })
    == (`"a bc*" OR "bc* a"`, [])
  expect adapted("a NEAR/0 bc*", Catalog { ..lone_stars, max_near: none })
    == ("a AND bc*", [:star_not_alone])
}

test "under a NOT, just the star is dropped, and the other rules go on from there" {
  expect adapted("x NOT rat*", with_not) == ("x AND NOT rat", [:no_truncation])
  expect adapted(`NOT "a* bc*"`, any_stars) == (`NOT "a bc*"`, [:stem_too_short])
  expect adapted("NOT ab* NEAR/3 c", lone_stars) == ("NOT (ab NEAR/2 c)", [:star_not_alone])
  expect adapted("NOT a* NEAR/0 b", with_phrases) == (`NOT ("a b" OR "b a")`, [:no_truncation])
  expect adapted(`x NOT "a b*"`, with_not) == ("x", [:no_truncation])
  expect adapted("x NOT rat*", bare) == ("x", [:no_exclusions])
}

test "under two NOTs, a star isn't dropped" {
  expect adapted("NOT (x OR (NOT rat*))", with_not) == ("NOT x", [:no_truncation])
}

test "a catalog with just the reach gets the pairs of two groups, which is no widening" {
  expect adapted("(a OR b) NEAR/2 (c OR d)", with_near)
    == ("(a NEAR/2 c) OR (a NEAR/2 d) OR (b NEAR/2 c) OR (b NEAR/2 d)", [])
  expect adapted("NOT (a OR b) NEAR/2 c", with_near) == ("NOT ((a NEAR/2 c) OR (b NEAR/2 c))", [])
}

test "under a NOT, each pair follows the rules for a single NEAR" {
  expect adapted(`NOT (a OR b* OR "c d") NEAR/3 e`, with_near)
    == ("NOT (a NEAR/2 e) AND NOT (b NEAR/2 e)", [:gap_too_wide, :no_truncation, :no_phrases])
}

const with_groups = Catalog { ..with_near, near_groups: true }

test "groups are sent as written only if the catalog can take every choice" {
  text = each("(a OR b) NEAR/2 c", "NOT ((a OR b) NEAR/2 c)")
  expect adapted(text, with_groups) == (text, [])
  expect adapted(`(a OR "b c") NEAR/2 d`, with_groups)
    == ("(a NEAR/2 d) OR ((b NEAR/0 c) AND d)", [:no_phrases])
  expect adapted("a NEAR/2 (b OR c*)", with_groups) == ("(a NEAR/2 b) OR a", [:no_truncation])
}

test "groups that are out of reach become an AND, in one widening" {
  expect adapted("(a OR b) NEAR/3 (c OR d)", with_groups)
    == ("(a OR b) AND (c OR d)", [:gap_too_wide])
  expect adapted(`(a OR "b c") NEAR/3 (d OR e*)`, bare) == ("a OR (b AND c)", [:no_proximity])
  expect adapted("(a OR bc*) NEAR/3 d", lone_stars) == ("(a OR bc*) AND d", [:gap_too_wide])
}

test "pairs that can be spelled out as phrases are, since an AND would fetch more" {
  expect adapted("(a OR b) NEAR/0 c", with_phrases) == (`"a c" OR "c a" OR "b c" OR "c b"`, [])
  expect adapted("(a OR b) NEAR/0 c*", with_phrases) == ("a OR b", [:no_proximity])
}

fn stopping(catalog: Catalog) -> Catalog {
  Catalog { ..catalog, stop_words: StopWords { words: Set.of(["of", "in", "and"]) } }
}

test "a lone stop word is left out, and takes its whole OR with it" {
  expect adapted(`x AND of AND "and"`, stopping(bare)) == ("x", [:stop_word, :stop_word])
  expect adapted("x AND (of OR y)", stopping(bare)) == ("x", [:stop_word, :open_choice])
}

test "a phrase is cut at each stop word, and the other lacks apply to its pieces" {
  text = `"in a b of in cd* of e fg* of"`
  expect adapted(text, stopping(any_stars)) == (`"a b" AND cd* AND "e fg*"`, [:stop_word])
  expect adapted(text, stopping(lone_stars)) == (`"a b" AND cd* AND e AND fg*`, [:stop_word])
  expect adapted(text, stopping(with_near)) == ("(a NEAR/0 b) AND e", [:stop_word])
  expect adapted(text, stopping(bare)) == ("a AND b AND e", [:stop_word])
}

test "a NEAR with a stop word becomes the AND of its sides, and is never spelled as phrases" {
  catalog = stopping(each(any_stars, with_phrases))
  expect adapted(`"a b" NEAR/1 "c of d"`, catalog) == (`"a b" AND c AND d`, [:stop_word])
  expect adapted(each("a NEAR/0 of", "of NEAR/0 a"), catalog) == ("a", [:stop_word])
}

test "a word with a star is no stop word" {
  text = each("in*", `"a in*"`, "NOT in*", "a NEAR/1 in*")
  expect adapted(text, stopping(any_stars)) == (text, [])
}

test "under a NOT, whatever has a stop word is left out whole" {
  catalog = stopping(each(any_stars, with_phrases, with_near))
  excluded = each("of", `"a of b"`, `"in a"`, "a NEAR/0 of", `"a of b" NEAR/3 c`, `"ab* of c"`)
  expect adapted("x NOT {excluded}", catalog) == ("x", [:stop_word])
  expect adapted("x NOT (of OR y)", catalog) == ("x AND NOT y", [:stop_word])
  expect adapted("x NOT (of AND y)", catalog) == ("x", [:stop_word, :open_choice])
}

test "under two NOTs, a phrase is cut at its stop words again" {
  expect adapted(`NOT (x OR (NOT "a of b"))`, stopping(with_phrases))
    == ("NOT x AND a AND b", [:stop_word])
}

test "under a NOT, a star isn't dropped to leave a stop word" {
  excluded = each("in*", `"a in*"`, "a NEAR/0 in*", "in* NEAR/3 a")
  expect adapted("x NOT {excluded}", stopping(with_phrases)) == ("x", [:no_truncation])
}

test "groups keep the pairs that have no stop word, since an AND would fetch more" {
  catalog = stopping(each(with_groups, with_near))
  expect adapted(`(a OR "b of c") NEAR/2 d`, catalog)
    == ("(a NEAR/2 d) OR (b AND c AND d)", [:stop_word])
  expect adapted("NOT (a OR of) NEAR/2 d", catalog) == ("NOT (a NEAR/2 d)", [:stop_word])
  expect adapted("(a OR of) NEAR/0 d", stopping(with_phrases))
    == (`"a d" OR "d a" OR d`, [:stop_word])
}

test "groups with a stop word become an AND if no pair can be kept" {
  catalog = stopping(each(with_groups, with_phrases, bare))
  gap = each(0, 3)
  expect adapted("(a OR b) NEAR/{gap} \"c of d\"", catalog)
    == ("(a OR b) AND c AND d", [:stop_word])
  expect adapted("(of OR in-c) NEAR/{gap} (a OR b)", catalog) == ("a OR b", [:stop_word])
  expect adapted(`("a b" OR in-c) NEAR/2 d`, stopping(with_groups))
    == ("((a NEAR/0 b) OR c) AND d", [:stop_word])
}

test "groups that have no stop word get their pairs, even if none can be kept" {
  expect adapted("(a OR b) NEAR/2 c*", each(with_groups, stopping(with_groups)))
    == ("a OR b", [:no_truncation, :no_truncation])
}
