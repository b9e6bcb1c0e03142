// Copies of one article, in one file of abstracts or in several.
import json
import server/scenarios
import ../main { from_trial_on, medical_outline, only_phrases, output_of, usual_profiles }
import ../samples { Record, Sample }

test "a copy without headings doesn't bring back an article that's shut out" with scenarios {
  own = `
    [{"id": "1", "text": "Valve repair."},
     {"id": "2", "text": "Mitral repair.", "subjects": ["Humans"]},
     {"id": "1", "text": "VALVE REPAIR", "subjects": ["Mice"]},
     {"id": "2", "text": "Tendon repair.", "subjects": ["Mice"]},
     {"id": "1", "text": "Valve repair.", "subjects": ["Heart", "mice"]}]
    `
  expected = `
    Trial on 3 abstracts, of which the original search finds 1
                    fetched  kept  lost  extra
      Plain               3     1     0      0
      All together        3     1     0      0
      Passed: the filter keeps exactly what the original search finds.

    Abstracts
      filtered out  1: Valve repair. [Mice] [Heart]
      kept          2: Mitral repair. [Humans]
      filtered out  2: Tendon repair. [Mice]

    `
  output = output_of("repair NOT [Animals]+", only_phrases, [own], medical_outline, "--list")
  expect from_trial_on(output) == expected
}

test "every file of abstracts is read, and copies merge across them" with scenarios {
  one = `
    [{"id": "1", "text": "Aspirin after a stroke.", "subjects": ["Humans"]},
     {"id": "2", "text": "Aspirin and clotting."}]
    `
  two = `
    [{"id": "3", "text": "Aspirin in the elderly.", "subjects": ["Humans"]},
     {"id": "2", "text": "ASPIRIN AND CLOTTING", "subjects": ["Mice"]}]
    `
  expected = `
    Original search
      aspirin AND NOT [Mice]

    Plain: 1 search
      1. aspirin AND NOT [Mice]
      Nothing was widened.

    Local filter, for all the results together
      *
      That keeps every result.

    Trial on 3 abstracts, of which the original search finds 2
                    fetched  kept  lost  extra
      Plain               2     2     0      0
      All together        2     2     0      0
      Passed: the filter keeps exactly what the original search finds.

    Abstracts
      kept          1: Aspirin after a stroke. [Humans]
      not fetched   2: Aspirin and clotting. [Mice]
      kept          3: Aspirin in the elderly. [Humans]

    `
  profiles = `[{"name": "Plain", "exclusions": true, "subjects": "headings"}]`
  expect output_of("aspirin NOT [Mice]", profiles, [one, "[]", two], "Humans\nMice\n", "--list")
    == expected
}

type Records = List<Record> where it.size <= 4
type Files = List<Records> where 1 <= it.size <= 4

test "dividing the records among files changes nothing" (sample: Sample, files: Files)
    with scenarios {
  divided = files.map(records => records.map(record => record.exported()))
  apart = divided.map(records => json.encode(records))
  together = json.encode(divided.flat_map(each => each))
  expect output_of(sample.text(), usual_profiles, apart, samples.outline, "--list")
    == output_of(sample.text(), usual_profiles, [together], samples.outline, "--list")
}
