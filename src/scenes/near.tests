// NEAR and its groups, as each kind of catalog is sent them.
import server/scenarios
import ../main { numbered, output_of }

test "a catalog gets the groups, their pairs or their AND" with scenarios {
  profiles = `
    [{"name": "Groups", "max_near": 5, "near_groups": true, "truncation": "anywhere"},
     {"name": "Pairs", "max_near": 2, "truncation": "anywhere"},
     {"name": "Plain", "truncation": "anywhere"}]
    `
  texts: List<Text> = [
    "Cardiac arrest.",
    "Failure of the heart.",
    "Heart surgery after acute kidney failure.",
    "The heart was arrested.",
  ]
  expected = `
    Original search
      (heart OR cardi*) NEAR/2 (fail* OR arrest)

    Groups: 1 search
      1. (heart OR cardi*) NEAR/2 (fail* OR arrest)
      Nothing was widened.

    Pairs: 1 search
      1. (heart NEAR/2 fail*) OR (heart NEAR/2 arrest) OR (cardi* NEAR/2 fail*) OR (cardi* NEAR/2 arrest)
      Nothing was widened.

    Plain: 1 search
      1. (heart OR cardi*) AND (fail* OR arrest)
      Widened, because the catalog has no NEAR:
        (heart OR cardi*) NEAR/2 (fail* OR arrest)  ->  (heart OR cardi*) AND (fail* OR arrest)

    Local filter, for all the results together
      (heart OR cardi*) NEAR/2 (fail* OR arrest)

    Trial on 4 abstracts, of which the original search finds 2
                    fetched  kept  lost  extra
      Groups              2     2     0      0
      Pairs               2     2     0      0
      Plain               3     2     0      0
      All together        3     2     0      0
      Passed: the filter keeps exactly what the original search finds.

    Abstracts
      kept          1: Cardiac arrest.
      kept          2: Failure of the heart.
      filtered out  3: Heart surgery after acute kidney failure.
      not fetched   4: The heart was arrested.

    `
  expect output_of(
    "(heart OR cardi*) NEAR/2 (fail* OR arrest)",
    profiles,
    [numbered(texts)],
    options: "--list",
  ) == expected
}
