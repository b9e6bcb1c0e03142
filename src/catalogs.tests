import ./samples { search }

fn refusal(profiles: Str) -> Text {
  _ = parse(profiles) catch e { return e.message }
  "accepted"
}

test "a profile is read, and what it leaves out is lacking" {
  profiles = `
    [{"name": "A"},
     {"name": "B", "phrases": true, "max_near": 0, "subjects": "headings", "exclusions": true,
      "max_length": 80}]
    `
  expect parse(profiles) == [
    Catalog {
      name: "A",
      phrases: false,
      max_near: none,
      subjects: :unindexed,
      exclusions: false,
      max_length: none,
    },
    Catalog {
      name: "B",
      phrases: true,
      max_near: 0,
      subjects: :headings,
      exclusions: true,
      max_length: 80,
    },
  ]
}

test "a mistake in a profile is refused" {
  expect refusal("[]") == "it lists no catalogs"
  expect refusal(`[{"name": "A"}, {"name": "A"}]`) == "two catalogs are named A"
  expect refusal(`[{"name": "A", "max_lenght": 9}]`).contains("max_lenght")
  expect refusal(`[{"name": "A", "max_length": 0}]`).contains("max_length")
  expect refusal(`[{"name": "A", "max_near": -1}]`).contains("max_near")
  expect refusal(each(`[{"name": " "}]`, `[{"name": "A\nB"}]`)).contains("must be a line of text")
}

test "a catalog supports just what its profile lists" {
  bare = Catalog { name: "Bare" }
  expect bare.supports(search("a AND (b OR c)"))
  expect not bare.supports(search(each(`"a b"`, "a NEAR/0 b", "[Lung]", "[Lung]+", "a NOT b")))

  middling = Catalog { name: "Middling", max_near: 2, subjects: :headings, exclusions: true }
  expect middling.supports(search("a NEAR/2 b NOT [Lung]"))
  expect not middling.supports(
    search(each("a NEAR/3 b", "a-b NEAR/1 c", "c NEAR/1 a-b", "NOT [Lung]+"))
  )

  full = Catalog { ..middling, phrases: true, subjects: :hierarchy }
  expect full.supports(search("a-b NEAR/2 c-d OR [Lung] OR [Lung]+"))
}
