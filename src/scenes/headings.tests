// Subject headings, in a search and in the records that it's tried on.
import json
import server/scenarios
import ../main { from_trial_on, medical_outline, only_phrases, output_of, usual_profiles }
import ../samples { Record, Sample }

test "a heading that's in two places brings along what's below it in both" with scenarios {
  search = "[Heart]+ AND repair"
  profiles = `[{"name": "Headings", "subjects": "headings", "max_length": 31}]`
  outline = "Heart\n  Valve\nImplants\n  Valve\n    Mitral\n"
  own = `
    [{"id": "1", "text": "Leaflet repair.", "subjects": ["Mitral"]},
     {"id": "2", "text": "Valve repair.", "subjects": ["Valve"]},
     {"id": "3", "text": "Implant repair.", "subjects": ["Implants"]},
     {"id": "4", "text": "Heart block.", "subjects": ["Heart"]}]
    `
  expected = `
    Original search
      [Heart]+ AND repair

    Headings: 2 searches
      1. ([Heart] OR [Valve]) AND repair
      2. [Mitral] AND repair
      Nothing was widened.

    Local filter, for all the results together
      *
      That keeps every result.

    Trial on 4 abstracts, of which the original search finds 2
                    fetched  kept  lost  extra
      Headings            2     2     0      0
      All together        2     2     0      0
      Passed: the filter keeps exactly what the original search finds.

    Abstracts
      kept          1: Leaflet repair. [Mitral]
      kept          2: Valve repair. [Valve]
      not fetched   3: Implant repair. [Implants]
      not fetched   4: Heart block. [Heart]

    `
  expect output_of(search, profiles, [own], outline, "--list") == expected
}

test "a heading under two NOTs is wanted again" with scenarios {
  search = "trial NOT ([Animals]+ NOT [Humans])"
  profiles = `
    [{"name": "Full", "subjects": "hierarchy", "exclusions": true},
     {"name": "Headings", "subjects": "headings", "exclusions": true}]
    `
  outline = "Animals\n  Mice\nHumans\n"
  own = `
    [{"id": "1", "text": "A trial in adults.", "subjects": ["Humans"]},
     {"id": "2", "text": "A trial in mice.", "subjects": ["Mice"]},
     {"id": "3", "text": "A trial in both.", "subjects": ["Mice", "Humans"]},
     {"id": "4", "text": "A trial, in press."}]
    `
  expected = `
    Original search
      trial AND NOT ([Animals]+ AND NOT [Humans])

    Full: 1 search
      1. trial AND NOT ([Animals]+ AND NOT [Humans])
      Nothing was widened.

    Headings: 1 search
      1. trial AND ((NOT ([Animals] OR [Mice])) OR [Humans])
      Nothing was widened.

    Local filter, for all the results together
      *
      That keeps every result.

    Trial on 4 abstracts, of which the original search finds 3
                    fetched  kept  lost  extra
      Full                3     3     0      0
      Headings            3     3     0      0
      All together        3     3     0      0
      Passed: the filter keeps exactly what the original search finds.
      Warning: no subject headings on 1 of these abstracts.

    Abstracts
      kept          1: A trial in adults. [Humans]
      not fetched   2: A trial in mice. [Mice]
      kept          3: A trial in both. [Mice] [Humans]
      kept          4: A trial, in press.

    `
  expect output_of(search, profiles, [own], outline, "--list") == expected
}

test "a heading that can't be searched for takes its whole OR with it" with scenarios {
  search = "(asthma OR [Asthma]) AND steroid"
  profiles = `[{"name": "Plain"}]`
  outline = "Asthma\nEczema\n"
  own = `
    [{"id": "1", "text": "A steroid for wheeze.", "subjects": ["Asthma"]},
     {"id": "2", "text": "A steroid for asthma.", "subjects": ["\u200b"]},
     {"id": "3", "text": "A steroid for eczema.", "subjects": ["Eczema"]},
     {"id": "4", "text": "Asthma at school.", "subjects": ["Asthma"]}]
    `
  expected = `
    Original search
      (asthma OR [Asthma]) AND steroid

    Plain: 1 search
      1. steroid
      Widened, because the catalog has no subjects:
        [Asthma]  ->  (left out)
      Widened, because one of these choices can't be searched for, so any article might meet it:
        asthma OR [Asthma]  ->  (left out)

    Local filter, for all the results together
      asthma OR [Asthma]

    Trial on 4 abstracts, of which the original search finds 2
                    fetched  kept  lost  extra
      Plain               3     2     0      0
      All together        3     2     0      0
      Passed: the filter keeps exactly what the original search finds.
      Warning: no subject headings on 1 of these abstracts.

    Abstracts
      kept          1: A steroid for wheeze. [Asthma]
      kept          2: A steroid for asthma.
      filtered out  3: A steroid for eczema. [Eczema]
      not fetched   4: Asthma at school. [Asthma]

    `
  expect output_of(search, profiles, [own], outline, "--list") == expected
}

test "a heading as MEDLINE exports it meets the search" with scenarios {
  own = `
    [{"id": "1", "text": "Valve repair.", "subjects": ["*Heart/surgery", "Humans", "Heart/pathology"]},
     {"id": "2", "text": "Mitral repair.", "subjects": ["Heart Valves/pathology/*surgery"]},
     {"id": "3", "text": "Hernia repair.", "subjects": ["*Hernia/surgery", "HIV/AIDS/*complications"]}]
    `
  expected = `
    Trial on 3 abstracts, of which the original search finds 2
                    fetched  kept  lost  extra
      Plain               3     2     0      0
      All together        3     2     0      0
      Passed: the filter keeps exactly what the original search finds.

    Abstracts
      kept          1: Valve repair. [Heart] [Humans]
      kept          2: Mitral repair. [Heart Valves]
      filtered out  3: Hernia repair. [*Hernia/surgery] [HIV/AIDS]

    `
  output = output_of("[Heart]+ AND repair", only_phrases, [own], medical_outline, "--list")
  expect from_trial_on(output) == expected
}

test "a blank heading isn't listed, and hides no warning" with scenarios {
  own = `
    [{"id": "1", "text": "Aspirin and the heart.", "subjects": ["", "Heart"]},
     {"id": "2", "text": "Aspirin, not yet indexed.", "subjects": [""]},
     {"id": "3", "text": "Aspirin, in press.", "subjects": [" ", "\t"]}]
    `
  expected = `
    Original search
      aspirin AND [Heart]

    Plain: 1 search
      1. aspirin AND [Heart]
      Nothing was widened.

    Local filter, for all the results together
      *
      That keeps every result.

    Trial on 3 abstracts, of which the original search finds 1
                    fetched  kept  lost  extra
      Plain               1     1     0      0
      All together        1     1     0      0
      Passed: the filter keeps exactly what the original search finds.
      Warning: no subject headings on 2 of these abstracts.

    Abstracts
      kept          1: Aspirin and the heart. [Heart]
      not fetched   2: Aspirin, not yet indexed.
      not fetched   3: Aspirin, in press.

    `
  profiles = `[{"name": "Plain", "subjects": "headings"}]`
  expect output_of("aspirin AND [Heart]", profiles, [own], "Heart\n  Valve\n", "--list") == expected
}

table Space   | text: Str {
  plain       | " "
  tab         | "\t"
  line_end    | "\r\n"
  next_line   | "\u{85}"
  no_break    | "\u{a0}"
  ideographic | "\u{3000}"
  zero_width  | "\u{200b}"
}

data Blank { spaces: List<Space>, place: u8 }
type Padded = List<(Record, List<Blank>)> where it.size <= 4

test "adding blank headings changes nothing" (sample: Sample, padded: Padded) with scenarios {
  with_blanks = padded.map(((record, blanks)) => {
    var exported = record.exported()
    for blank in blanks {
      place = Int(blank.place) % (exported.subjects.size + 1)
      exported.subjects.insert(place, blank.spaces.map(space => space.text).join(""))
    }

    exported
  })

  without_blanks = padded.map(((record, _)) => record.exported())
  search = sample.text()
  expect output_of(search, usual_profiles, [json.encode(with_blanks)], samples.outline, "--list")
    == output_of(search, usual_profiles, [json.encode(without_blanks)], samples.outline, "--list")
}
