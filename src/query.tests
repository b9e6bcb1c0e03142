import ./words

fn about(text: Str, subjects: [Text] = []) -> Article {
  Article { words: words.of(text), subjects }
}

fn terms(text: Str) -> Phrase {
  text.words().map(word => Term { word: word.trim_suffix("*"), is_stem: word.ends_with("*") })
}

fn phrase(text: Str) -> Query { :test(:phrase(terms(text))) }

fn near(left: Str, right: Str, gap: Gap) -> Query { :test(:near(terms(left), terms(right), gap)) }

test "a phrase needs its words side by side, in order" {
  expect phrase("heart attack").matches(about("After a Heart-attack."))
  expect not phrase("heart attack")
    .matches(about(each("attack heart", "heart in attack", "heart", "")))
  expect not phrase("heart").matches(about("hearts"))
}

test "a stem finds any word that begins with it, itself included" {
  expect phrase("vaccin*").matches(about(each("vaccin", "Vaccination", "anti-vaccine")))
  expect not phrase("vaccin*").matches(about(each("unvaccinated", "vacci", "vacci nation")))
  expect phrase("heart* attack").matches(about("hearts attack"))
  expect not phrase("heart* attack").matches(about("heart attacks"))
}

test "NEAR counts the words between, in either order" {
  expect near("a", "b c", 2)
    .matches(about(each("a b c", "a x x b c", "b c x x a", "a x x x a b c")))
  expect not near("a", "b c", 2).matches(about(each("a x x x b c", "b c x x x a", "a c b")))
  expect near("a", "b", Int.max_value()).matches(about("a x b"))
}

test "the two sides of NEAR can't share a word" {
  expect not near("a", "a", 1).matches(about("a"))
  expect not near("a b", "b c", 1).matches(about("a b c"))
  expect not near("a*", "ab*", 1).matches(about("abc"))
  expect near("a", "a", 1).matches(about("a x a"))
}

test "a NEAR between groups finds what any of its pairs does" {
  search = Query.near_groups(Groups {
    lefts: [terms("a"), terms("b c")],
    rights: [terms("d*"), terms("a")],
    gap: 1,
  })

  expect search.matches(about(each("a x do", "d x b c", "a a", "b c a")))
  expect not search.matches(about(each("a", "b c b c", "d d", "a x x d")))
}

test "a subject is found by its heading, and a tree by any of its family" {
  article = about("heart", ["Angina"])
  expect Query.test(:subject("Angina")).matches(article)
  expect not Query.test(:subject("Heart")).matches(article)
  expect Query.test(:subject_tree("Heart", ["Heart", "Angina"])).matches(article)
}

test "AND, OR and NOT" {
  search = Query.all_of([:one_of([phrase("a"), phrase("b")]), :without(phrase("c"))])
  expect search.matches(about(each("a", "b", "a b")))
  expect not search.matches(about(each("", "c", "a c")))
}
