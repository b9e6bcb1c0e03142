import ./samples { hierarchy, search }

fn invented(text: Str, seed: Int = 1) -> List<Abstract> {
  invent(search(text), hierarchy(), 100, seed)
}

// Counts the abstracts made for one search that another finds.
fn count_found(made_for: Str, other: Str) -> Int {
  query = search(other)
  invented(made_for).count(each => query.matches(each.article()))
}

test "half of the abstracts meet the search" {
  text = each(
    `("a b" OR [Valve]+) AND c NEAR/2 d NOT (e OR (NOT f))`,
    "(NOT a) OR (NOT b)",
    "a NEAR/999999999999 b",
  )
  expect count_found(text, text) == 50
}

test "some abstracts are at each side of every edge" {
  expect count_found("a NEAR/4 b", "a NEAR/4 b NOT a NEAR/3 b") > 0
  expect count_found("a NEAR/4 b", "a NEAR/5 b NOT a NEAR/4 b") > 0
  expect count_found(`"a b"`, `"b a"`) > 0
  expect count_found(`x NOT "a b"`, `x AND a AND b NOT "a b"`) > 0
  expect count_found("[Heart]+", "[Mitral]") > 0
  expect count_found("[Heart]", "[Heart]+ NOT [Heart]") > 0
  expect count_found("[Lung]+", "lung NOT [Lung]") > 0
}

test "a stem is tried with and without an ending, and is just missed at either end" {
  text = each("vaccin*", `"a vaccin* trial"`, "child NEAR/2 vaccin*", "child NOT vaccin*")
  expect count_found(text, text) == 50
  expect count_found(text, each("vaccin", "vaccin* NOT vaccin", "unvaccin* NOT unvaccin", "vacci"))
    > 0
}

test "a stem is just missed where the rest of its phrase or NEAR is met" {
  expect count_found(`"a vaccin* b"`, `"a unvaccin* b"`) > 0
  expect count_found(
    "child* NEAR/2 vaccin*",
    each("unchild* NEAR/2 vaccin*", "child* NEAR/2 unvaccin*"),
  ) > 0
}

test "each pair of two groups is tried at each side of the edge" {
  text = "(heart OR cardi*) NEAR/2 (fail* OR arrest)"
  left = each("heart", "cardi*")
  right = each("fail*", "arrest")
  expect count_found(text, text) == 50
  expect count_found(text, "{left} NEAR/2 {right} NOT {left} NEAR/1 {right}") > 0
  expect count_found(text, "{left} NEAR/3 {right} NOT {left} NEAR/2 {right}") > 0
}

test "a seed repeats its abstracts" {
  expect invented("a OR b", 7) == invented("a OR b", 7)
  expect invented("a OR b", 7) != invented("a OR b", 8)
}
