// Searches that are too long for their catalog.
import server/scenarios
import ../main { numbered, output_of }

test "groups that are too long are dealt out, which is no widening" with scenarios {
  profiles = `
    [{"name": "Short", "max_near": 5, "near_groups": true, "max_length": 25}]
    `
  texts: List<Text> = ["Heart failure.", "Cardiac pump failure.", "Kidney failure."]
  expected = `
    Original search
      (heart OR cardiac) NEAR/2 failure

    Short: 2 searches
      1. heart NEAR/2 failure
      2. cardiac NEAR/2 failure
      Nothing was widened.

    Local filter, for all the results together
      *
      That keeps every result.

    Trial on 3 abstracts, of which the original search finds 2
                    fetched  kept  lost  extra
      Short               2     2     0      0
      All together        2     2     0      0
      Passed: the filter keeps exactly what the original search finds.

    Abstracts
      kept          1: Heart failure.
      kept          2: Cardiac pump failure.
      not fetched   3: Kidney failure.

    `
  expect output_of(
    "(heart OR cardiac) NEAR/2 failure",
    profiles,
    [numbered(texts)],
    options: "--list",
  ) == expected
}

test "an OR is kept if its combinations are just within the limit" with scenarios {
  own = `
    [{"id": "1", "text": "a b f"},
     {"id": "2", "text": "c d"},
     {"id": "3", "text": "a d e"}]
    `
  expected = `
    Original search
      ((a AND b) OR (c AND d)) AND (e OR f)

    Short: 4 searches
      1. a AND b AND e
      2. a AND b AND f
      3. c AND d AND e
      4. c AND d AND f
      Nothing was widened.

    Local filter, for all the results together
      *
      That keeps every result.

    Trial on 3 abstracts, of which the original search finds 1
                    fetched  kept  lost  extra
      Short               1     1     0      0
      All together        1     1     0      0
      Passed: the filter keeps exactly what the original search finds.

    `
  search = "((a AND b) OR (c AND d)) AND (e OR f)"
  profiles = `[{"name": "Short", "max_length": 13}]`
  expect output_of(search, profiles, [own], options: "--max-combinations 4") == expected
}

test "an OR is left out if its combinations are just over the limit" with scenarios {
  search = "(cough OR fever) AND (child OR adult)"
  profiles = `[{"name": "Short", "max_length": 15}]`
  own = `
    [{"id": "1", "text": "Cough in a child."},
     {"id": "2", "text": "Fever in a horse."},
     {"id": "3", "text": "Rash in an adult."}]
    `
  expected = `
    Original search
      (cough OR fever) AND (child OR adult)

    Short: 1 search
      1. cough OR fever
      Widened, because splitting it too would take more searches than --max-combinations allows:
        child OR adult  ->  (left out)

    Local filter, for all the results together
      child OR adult

    Trial on 3 abstracts, of which the original search finds 1
                    fetched  kept  lost  extra
      Short               2     1     0      0
      All together        2     1     0      0
      Passed: the filter keeps exactly what the original search finds.

    Abstracts
      kept          1: Cough in a child.
      filtered out  2: Fever in a horse.
      not fetched   3: Rash in an adult.

    `
  expect output_of(search, profiles, [own], options: "--list --max-combinations 3") == expected
}

test "phrases that are cut at a stop word don't cost a later OR" with scenarios {
  profiles = `[{"name": "C", "phrases": true, "stop_words": ["of"], "max_length": 60}]`
  search = `
    (asthma OR "shortness of breath") AND (glaucoma OR cataract OR "loss of vision")
    AND (eczema OR pruritus OR urticaria OR psoriasis OR "loss of hair")
    `
  output = output_of(search, profiles, ["[]"])
  expect output.contains("C: 30 searches\n") and not output.contains("(left out)")
}

test "an exclusion is the first part to be left out, even if it's written first" with scenarios {
  search = "NOT rats AND aspirin AND stroke"
  profiles = `[{"name": "Short", "exclusions": true, "max_length": 20}]`
  own = `
    [{"id": "1", "text": "Aspirin after a stroke."},
     {"id": "2", "text": "Aspirin after a stroke in rats."},
     {"id": "3", "text": "Aspirin for a headache."}]
    `
  expected = `
    Original search
      NOT rats AND aspirin AND stroke

    Short: 1 search
      1. aspirin AND stroke
      Widened, because it doesn't fit in the catalog's length limit:
        NOT rats  ->  (left out)

    Local filter, for all the results together
      NOT rats

    Trial on 3 abstracts, of which the original search finds 1
                    fetched  kept  lost  extra
      Short               2     1     0      0
      All together        2     1     0      0
      Passed: the filter keeps exactly what the original search finds.

    Abstracts
      kept          1: Aspirin after a stroke.
      filtered out  2: Aspirin after a stroke in rats.
      not fetched   3: Aspirin for a headache.

    `
  expect output_of(search, profiles, [own], options: "--list") == expected
}
