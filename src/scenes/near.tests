// NEAR and its groups, as each kind of catalog is sent them.
import server/scenarios
import ../main { numbered, output_of }

test "a catalog gets the groups, their pairs or their AND" with scenarios {
  profiles = `
    [{"name": "Groups", "max_near": 5, "near_groups": true, "truncation": "anywhere"},
     {"name": "Pairs", "max_near": 2, "truncation": "anywhere"},
     {"name": "Plain", "truncation": "anywhere"}]
    `
  texts: List<Text> = [
    "Cardiac arrest.",
    "Failure of the heart.",
    "Heart surgery after acute kidney failure.",
    "The heart was arrested.",
  ]
  expected = `
    Original search
      (heart OR cardi*) NEAR/2 (fail* OR arrest)

    Groups: 1 search
      1. (heart OR cardi*) NEAR/2 (fail* OR arrest)
      Nothing was widened.

    Pairs: 1 search
      1. (heart NEAR/2 fail*) OR (heart NEAR/2 arrest) OR (cardi* NEAR/2 fail*) OR (cardi* NEAR/2 arrest)
      Nothing was widened.

    Plain: 1 search
      1. (heart OR cardi*) AND (fail* OR arrest)
      Widened, because the catalog has no NEAR:
        (heart OR cardi*) NEAR/2 (fail* OR arrest)  ->  (heart OR cardi*) AND (fail* OR arrest)

    Local filter, for all the results together
      (heart OR cardi*) NEAR/2 (fail* OR arrest)

    Trial on 4 abstracts, of which the original search finds 2
                    fetched  kept  lost  extra
      Groups              2     2     0      0
      Pairs               2     2     0      0
      Plain               3     2     0      0
      All together        3     2     0      0
      Passed: the filter keeps exactly what the original search finds.

    Abstracts
      kept          1: Cardiac arrest.
      kept          2: Failure of the heart.
      filtered out  3: Heart surgery after acute kidney failure.
      not fetched   4: The heart was arrested.

    `
  expect output_of(
    "(heart OR cardi*) NEAR/2 (fail* OR arrest)",
    profiles,
    [numbered(texts)],
    options: "--list",
  ) == expected
}

test "under a NOT, a NEAR that's out of reach is narrowed or left out" with scenarios {
  search = "aspirin NOT knockout NEAR/4 mice"
  profiles = `
    [{"name": "Near", "max_near": 1, "exclusions": true},
     {"name": "Phrases", "phrases": true, "exclusions": true},
     {"name": "Plain"}]
    `
  own = `
    [{"id": "1", "text": "Aspirin in adults."},
     {"id": "2", "text": "Aspirin in knockout mice."},
     {"id": "3", "text": "Aspirin in knockout female mice."},
     {"id": "4", "text": "Aspirin in mice with a gene knockout."},
     {"id": "5", "text": "Aspirin was a knockout in adults, as it was in mice."},
     {"id": "6", "text": "Statins in adults."}]
    `
  expected = `
    Original search
      aspirin AND NOT (knockout NEAR/4 mice)

    Near: 1 search
      1. aspirin AND NOT (knockout NEAR/1 mice)
      Widened, because the catalog's NEAR doesn't reach that far:
        NOT (knockout NEAR/4 mice)  ->  NOT (knockout NEAR/1 mice)

    Phrases: 1 search
      1. aspirin AND NOT ("knockout mice" OR "mice knockout")
      Widened, because the catalog has no NEAR:
        NOT (knockout NEAR/4 mice)  ->  NOT ("knockout mice" OR "mice knockout")

    Plain: 1 search
      1. aspirin
      Widened, because the catalog has no NOT:
        NOT (knockout NEAR/4 mice)  ->  (left out)

    Local filter, for all the results together
      NOT (knockout NEAR/4 mice)

    Trial on 6 abstracts, of which the original search finds 2
                    fetched  kept  lost  extra
      Near                3     2     0      0
      Phrases             4     2     0      0
      Plain               5     2     0      0
      All together        5     2     0      0
      Passed: the filter keeps exactly what the original search finds.

    Abstracts
      kept          1: Aspirin in adults.
      filtered out  2: Aspirin in knockout mice.
      filtered out  3: Aspirin in knockout female mice.
      filtered out  4: Aspirin in mice with a gene knockout.
      kept          5: Aspirin was a knockout in adults, as it was in mice.
      not fetched   6: Statins in adults.

    `
  expect output_of(search, profiles, [own], options: "--list") == expected
}

test "NEAR binds before OR" with scenarios {
  search = "heart OR cardiac NEAR/3 failure"
  profiles = `[{"name": "Near", "max_near": 3}]`
  own = `
    [{"id": "1", "text": "Heart surgery."},
     {"id": "2", "text": "Failure of the left cardiac pump."},
     {"id": "3", "text": "Cardiac surgery after acute kidney failure."}]
    `
  expected = `
    Original search
      heart OR (cardiac NEAR/3 failure)

    Near: 1 search
      1. heart OR (cardiac NEAR/3 failure)
      Nothing was widened.

    Local filter, for all the results together
      *
      That keeps every result.

    Trial on 3 abstracts, of which the original search finds 2
                    fetched  kept  lost  extra
      Near                2     2     0      0
      All together        2     2     0      0
      Passed: the filter keeps exactly what the original search finds.

    Abstracts
      kept          1: Heart surgery.
      kept          2: Failure of the left cardiac pump.
      not fetched   3: Cardiac surgery after acute kidney failure.

    `
  expect output_of(search, profiles, [own], options: "--list") == expected
}
