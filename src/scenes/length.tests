// Searches that are too long for their catalog.
import server/scenarios
import ../main { numbered, output_of }

test "groups that are too long are dealt out, which is no widening" with scenarios {
  profiles = `
    [{"name": "Short", "max_near": 5, "near_groups": true, "max_length": 25}]
    `
  texts: List<Text> = ["Heart failure.", "Cardiac pump failure.", "Kidney failure."]
  expected = `
    Original search
      (heart OR cardiac) NEAR/2 failure

    Short: 2 searches
      1. heart NEAR/2 failure
      2. cardiac NEAR/2 failure
      Nothing was widened.

    Local filter, for all the results together
      *
      That keeps every result.

    Trial on 3 abstracts, of which the original search finds 2
                    fetched  kept  lost  extra
      Short               2     2     0      0
      All together        2     2     0      0
      Passed: the filter keeps exactly what the original search finds.

    Abstracts
      kept          1: Heart failure.
      kept          2: Cardiac pump failure.
      not fetched   3: Kidney failure.

    `
  expect output_of(
    "(heart OR cardiac) NEAR/2 failure",
    profiles,
    [numbered(texts)],
    options: "--list",
  ) == expected
}

test "an OR is kept if its combinations are just within the limit" with scenarios {
  own = `
    [{"id": "1", "text": "a b f"},
     {"id": "2", "text": "c d"},
     {"id": "3", "text": "a d e"}]
    `
  expected = `
    Original search
      ((a AND b) OR (c AND d)) AND (e OR f)

    Short: 4 searches
      1. a AND b AND e
      2. a AND b AND f
      3. c AND d AND e
      4. c AND d AND f
      Nothing was widened.

    Local filter, for all the results together
      *
      That keeps every result.

    Trial on 3 abstracts, of which the original search finds 1
                    fetched  kept  lost  extra
      Short               1     1     0      0
      All together        1     1     0      0
      Passed: the filter keeps exactly what the original search finds.

    `
  search = "((a AND b) OR (c AND d)) AND (e OR f)"
  profiles = `[{"name": "Short", "max_length": 13}]`
  expect output_of(search, profiles, [own], options: "--max-combinations 4") == expected
}

test "phrases that are cut at a stop word don't cost a later OR" with scenarios {
  profiles = `[{"name": "C", "phrases": true, "stop_words": ["of"], "max_length": 60}]`
  search = `
    (asthma OR "shortness of breath") AND (glaucoma OR cataract OR "loss of vision")
    AND (eczema OR pruritus OR urticaria OR psoriasis OR "loss of hair")
    `
  output = output_of(search, profiles, ["[]"])
  expect output.contains("C: 30 searches\n") and not output.contains("(left out)")
}
