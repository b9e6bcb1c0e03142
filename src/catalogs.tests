import ./samples { search }

fn refusal(profiles: Str) -> Text {
  _ = parse(profiles) catch e { return e.message }
  "accepted"
}

test "a profile is read, and what it leaves out is lacking" {
  profiles = `
    [{"name": "A"},
     {"name": "B", "phrases": true, "max_near": 0, "subjects": "headings", "exclusions": true,
      "max_length": 80}]
    `
  expect parse(profiles) == [
    Catalog {
      name: "A",
      phrases: false,
      max_near: none,
      subjects: :unindexed,
      exclusions: false,
      max_length: none,
    },
    Catalog {
      name: "B",
      phrases: true,
      max_near: 0,
      subjects: :headings,
      exclusions: true,
      max_length: 80,
    },
  ]
}

test "a mistake in a profile is refused" {
  expect refusal("[]") == "it lists no catalogs"
  expect refusal(`[{"name": "A"}, {"name": "A"}]`) == "two catalogs are named A"
  expect refusal(`[{"name": "A", "max_lenght": 9}]`).contains("max_lenght")
  expect refusal(`[{"name": "A", "max_length": 0}]`).contains("max_length")
  expect refusal(`[{"name": "A", "max_near": -1}]`).contains("max_near")
  expect refusal(each(`[{"name": " "}]`, `[{"name": "A\nB"}]`)).contains("must be a line of text")
}

test "truncation has two values, and min_stem needs it" {
  expect parse(`[{"name": "A", "truncation": "words"}]`)
    == [Catalog { name: "A", truncation: :words, min_stem: 1 }]
  expect parse(`[{"name": "A", "truncation": "anywhere", "min_stem": 4}]`)
    == [Catalog { name: "A", truncation: :anywhere, min_stem: 4 }]
  expect refusal(`[{"name": "A", "min_stem": 1}]`) == `"[0].min_stem": needs truncation`

  value = each(`"none"`, "true", "0", "1.5", "null")
  expect refusal(`[{"name": "A", "truncation": ` + value + `}]`).contains("truncation")
  expect refusal(`[{"name": "A", "truncation": "words", "min_stem": ` + value + `}]`)
    .contains("min_stem")
}

test "near_groups is true or false, and needs max_near" {
  expect parse(`[{"name": "A", "max_near": 0, "near_groups": true}]`)[0].near_groups
  expect not parse(`[{"name": "A", "max_near": 0, "near_groups": false}]`)[0].near_groups
  expect refusal(
    each(
      `[{"name": "A", "near_groups": true}]`,
      `[{"name": "A", "near_groups": false}]`,
      `[{"name": "A", "near_groups": true, "max_near": null}]`,
    )
  ) == `"[0].near_groups": needs max_near`
  expect refusal(
    `[{"name": "A", "max_near": 0, "near_groups": ` + each(`"yes"`, "1", "null") + `}]`
  ).contains("near_groups")
}

fn with_stop_words(value: Str) -> Text { `[{"name": "A", "stop_words": ` + value + `}]` }

test "stop words are spelled as a search's words are, and may be listed twice" {
  listed = `["of", "Of", "of", "WHO", "U\u0308ber", "\ufb01ve", "with\u00adin", "AND", "2"]`
  expect parse(with_stop_words(listed))[0].stop_words.words.keys()
    == ["of", "who", "über", "five", "within", "and", "2"]
  expect parse(with_stop_words("[]")) == parse(`[{"name": "A"}]`)
}

test "each catalog has its own stop words" {
  profiles = `
    [{"name": "A", "stop_words": ["Of"]}, {"name": "B"}, {"name": "C", "stop_words": ["In"]}]
    `
  expect parse(profiles).map(catalog => catalog.stop_words.words.keys()) == [["of"], [], ["in"]]
}

test "stop words have to be a list of single words" {
  value = each(`"of"`, "null", "true", "1", `{"of": true}`, "[1]", "[null]", `[["of"]]`)
  expect refusal(with_stop_words(value)).contains("stop_words")

  entry = each("of the", "the*", "", "*", " ", "in-vitro", "don't", "of,", " of", "\u{ad}")
  expect refusal(with_stop_words(`["in", "` + entry + `"]`))
    == `"[0].stop_words[1]": must be just one word`
}

test "a catalog takes a star just where its profile says, after enough characters" {
  lone = Catalog { name: "Lone", phrases: true, max_near: 1, truncation: :words, min_stem: 2 }
  anywhere = Catalog { ..lone, truncation: :anywhere }
  expect not Catalog { name: "Bare" }.supports(search("ab*"))
  expect lone.supports(search("ab* AND a")) and not lone.supports(search("é*"))
  expect not anywhere.supports(search("covid-1*"))

  inside = search(each(`"ab* c"`, "ab* NEAR/1 c", "c NEAR/1 ab*"))
  expect anywhere.supports(inside) and not lone.supports(inside)
}

test "a catalog supports just what its profile lists" {
  bare = Catalog { name: "Bare" }
  expect bare.supports(search("a AND (b OR c)"))
  expect not bare.supports(search(each(`"a b"`, "a NEAR/0 b", "[Lung]", "[Lung]+", "a NOT b")))

  middling = Catalog { name: "Middling", max_near: 2, subjects: :headings, exclusions: true }
  expect middling.supports(search("a NEAR/2 b NOT [Lung]"))
  expect not middling.supports(
    search(each("a NEAR/3 b", "a-b NEAR/1 c", "c NEAR/1 a-b", "NOT [Lung]+"))
  )

  full = Catalog { ..middling, phrases: true, subjects: :hierarchy }
  expect full.supports(search("a-b NEAR/2 c-d OR [Lung] OR [Lung]+"))
}
