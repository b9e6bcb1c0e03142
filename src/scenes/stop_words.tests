// Searches that have a word which their catalog refuses.
import server/scenarios
import ../main { output_of }

test "a lone stop word is dropped, whatever its case" with scenarios {
  profiles = `
    [{"name": "Strict", "stop_words": ["Who"]}]
    `
  own = `
    [{"id": "1", "text": "A WHO guideline on malaria."},
     {"id": "2", "text": "A national guideline."},
     {"id": "3", "text": "A WHO report."}]
    `
  expected = `
    Original search
      who AND guideline

    Strict: 1 search
      1. guideline
      Widened, because the catalog refuses a stop word:
        who  ->  (left out)

    Local filter, for all the results together
      who

    Trial on 3 abstracts, of which the original search finds 1
                    fetched  kept  lost  extra
      Strict              2     1     0      0
      All together        2     1     0      0
      Passed: the filter keeps exactly what the original search finds.

    `
  expect output_of("WHO AND guideline", profiles, [own]) == expected
}

test "only a catalog with stop words has its phrase cut" with scenarios {
  profiles = `
    [{"name": "Strict", "phrases": true, "stop_words": ["of", "the"]},
     {"name": "Open", "phrases": true, "stop_words": []}]
    `
  own = `
    [{"id": "1", "text": "Quality of life in asthma."},
     {"id": "2", "text": "Air quality and asthma in early life."},
     {"id": "3", "text": "Quality of life after a stroke."}]
    `
  expected = `
    Original search
      "quality of life" AND asthma

    Strict: 1 search
      1. quality AND life AND asthma
      Widened, because the catalog refuses a stop word:
        "quality of life"  ->  quality AND life

    Open: 1 search
      1. "quality of life" AND asthma
      Nothing was widened.

    Local filter, for all the results together
      "quality of life"

    Trial on 3 abstracts, of which the original search finds 1
                    fetched  kept  lost  extra
      Strict              2     1     0      0
      Open                1     1     0      0
      All together        2     1     0      0
      Passed: the filter keeps exactly what the original search finds.

    `
  expect output_of(`"quality of life" AND asthma`, profiles, [own]) == expected
}

test "the pieces between stop words stay phrases, in order" with scenarios {
  profiles = `
    [{"name": "Strict", "phrases": true, "stop_words": ["in"]}]
    `
  own = `
    [{"id": "1", "text": "In vitro fertilization in older women."},
     {"id": "2", "text": "Older women who seek in vitro fertilization."},
     {"id": "3", "text": "In vitro fertilization in mice."}]
    `
  expected = `
    Original search
      "in vitro fertilization in older women"

    Strict: 1 search
      1. "vitro fertilization" AND "older women"
      Widened, because the catalog refuses a stop word:
        "in vitro fertilization in older women"  ->  "vitro fertilization" AND "older women"

    Local filter, for all the results together
      "in vitro fertilization in older women"

    Trial on 3 abstracts, of which the original search finds 1
                    fetched  kept  lost  extra
      Strict              2     1     0      0
      All together        2     1     0      0
      Passed: the filter keeps exactly what the original search finds.

    `
  expect output_of(`"in vitro fertilization in older women"`, profiles, [own]) == expected
}

test "a phrase that's all stop words is left out, with a warning" with scenarios {
  profiles = `
    [{"name": "Strict", "phrases": true, "stop_words": ["as", "is"]}]
    `
  own = `
    [{"id": "1", "text": "The data were used as is."},
     {"id": "2", "text": "It is as expected."},
     {"id": "3", "text": "No change."}]
    `
  expected = `
    Original search
      "as is"

    Strict: 1 search
      1. *
      Warning: that fetches the whole catalog, apart from any exclusions.
      Widened, because the catalog refuses a stop word:
        "as is"  ->  (left out)

    Local filter, for all the results together
      "as is"

    Trial on 3 abstracts, of which the original search finds 1
                    fetched  kept  lost  extra
      Strict              3     1     0      0
      All together        3     1     0      0
      Passed: the filter keeps exactly what the original search finds.

    `
  expect output_of(`"as is"`, profiles, [own]) == expected
}

test "a NEAR with a stop word becomes an AND" with scenarios {
  profiles = `
    [{"name": "Strict", "phrases": true, "max_near": 5, "stop_words": ["of"]}]
    `
  own = `
    [{"id": "1", "text": "Sudden painless loss of vision."},
     {"id": "2", "text": "Loss of vision was sudden."},
     {"id": "3", "text": "Sudden hearing loss with normal vision."},
     {"id": "4", "text": "Gradual loss of vision."}]
    `
  expected = `
    Original search
      sudden NEAR/2 "loss of vision"

    Strict: 1 search
      1. sudden AND loss AND vision
      Widened, because the catalog refuses a stop word:
        sudden NEAR/2 "loss of vision"  ->  sudden AND loss AND vision

    Local filter, for all the results together
      sudden NEAR/2 "loss of vision"

    Trial on 4 abstracts, of which the original search finds 2
                    fetched  kept  lost  extra
      Strict              3     2     0      0
      All together        3     2     0      0
      Passed: the filter keeps exactly what the original search finds.

    `
  expect output_of(`sudden NEAR/2 "loss of vision"`, profiles, [own]) == expected
}

test "headings and stems aren't stop words" with scenarios {
  profiles = `
    [{"name": "Strict", "subjects": "headings", "truncation": "words", "stop_words": ["of", "in"]}]
    `
  own = `
    [{"id": "1", "text": "Infections among offspring.", "subjects": ["Quality of Life"]},
     {"id": "2", "text": "Healthy offspring.", "subjects": ["Quality of Life"]},
     {"id": "3", "text": "Injured offspring.", "subjects": ["Humans"]}]
    `
  expected = `
    Original search
      [Quality of Life] AND in* AND offspring

    Strict: 1 search
      1. [Quality of Life] AND in* AND offspring
      Nothing was widened.

    Local filter, for all the results together
      *
      That keeps every result.

    Trial on 3 abstracts, of which the original search finds 1
                    fetched  kept  lost  extra
      Strict              1     1     0      0
      All together        1     1     0      0
      Passed: the filter keeps exactly what the original search finds.

    `
  expect output_of(
    "[Quality of Life] AND in* AND offspring",
    profiles,
    [own],
    "Quality of Life\nHumans\n",
  ) == expected
}
