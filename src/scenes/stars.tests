// A word with a star, as each kind of catalog is sent it.
import server/scenarios
import ../main { numbered, output_of }

test "a truncated word is sent, or else left to the filter" with scenarios {
  profiles = `
    [{"name": "Words", "truncation": "words"},
     {"name": "Plain"}]
    `
  texts: List<Text> = [
    "Vaccination of a child.",
    "A vaccin for one child.",
    "An unvaccinated child.",
    "Vaccines for children.",
  ]
  expected = `
    Original search
      vaccin* AND child

    Words: 1 search
      1. vaccin* AND child
      Nothing was widened.

    Plain: 1 search
      1. child
      Widened, because the catalog has no truncation:
        vaccin*  ->  (left out)

    Local filter, for all the results together
      vaccin*

    Trial on 4 abstracts, of which the original search finds 2
                    fetched  kept  lost  extra
      Words               2     2     0      0
      Plain               3     2     0      0
      All together        3     2     0      0
      Passed: the filter keeps exactly what the original search finds.

    Abstracts
      kept          1: Vaccination of a child.
      kept          2: A vaccin for one child.
      filtered out  3: An unvaccinated child.
      not fetched   4: Vaccines for children.

    `
  expect output_of("Vaccin* AND child", profiles, [numbered(texts)], options: "--list") == expected
}

test "a phrase with a star is cut only as far as each catalog needs" with scenarios {
  profiles = `
    [{"name": "Anywhere", "phrases": true, "truncation": "anywhere"},
     {"name": "Words", "phrases": true, "truncation": "words"},
     {"name": "Plain", "phrases": true},
     {"name": "Pairs", "max_near": 3, "truncation": "anywhere"}]
    `
  texts: List<Text> = [
    "Acute heart attacks at night.",
    "Panic attacks in acute heart failure.",
    "Acute heart block.",
    "A heart attack.",
  ]
  expected = `
    Original search
      "acute heart attack*"

    Anywhere: 1 search
      1. "acute heart attack*"
      Nothing was widened.

    Words: 1 search
      1. "acute heart" AND attack*
      Widened, because the catalog can't truncate in a phrase or NEAR:
        "acute heart attack*"  ->  "acute heart" AND attack*

    Plain: 1 search
      1. "acute heart"
      Widened, because the catalog has no truncation:
        "acute heart attack*"  ->  "acute heart"

    Pairs: 1 search
      1. (acute NEAR/0 heart) AND (heart NEAR/0 attack*)
      Widened, because the catalog has no phrases:
        "acute heart attack*"  ->  (acute NEAR/0 heart) AND (heart NEAR/0 attack*)

    Local filter, for all the results together
      "acute heart attack*"

    Trial on 4 abstracts, of which the original search finds 1
                    fetched  kept  lost  extra
      Anywhere            1     1     0      0
      Words               2     1     0      0
      Plain               3     1     0      0
      Pairs               1     1     0      0
      All together        3     1     0      0
      Passed: the filter keeps exactly what the original search finds.

    Abstracts
      kept          1: Acute heart attacks at night.
      filtered out  2: Panic attacks in acute heart failure.
      filtered out  3: Acute heart block.
      not fetched   4: A heart attack.

    `
  expect output_of(`"acute heart attack*"`, profiles, [numbered(texts)], options: "--list")
    == expected
}

test "an excluded stem that's too short loses its star" with scenarios {
  profiles = `
    [{"name": "Three", "exclusions": true, "truncation": "words", "min_stem": 3},
     {"name": "Four", "exclusions": true, "truncation": "words", "min_stem": 4}]
    `
  texts: List<Text> = [
    "Doses for adults.", "A dose for rats.", "A dose for a rat.", "Dosing in adults.",
    "An accurate dose.",
  ]
  expected = `
    Original search
      dose* AND NOT rat*

    Three: 1 search
      1. dose* AND NOT rat*
      Nothing was widened.

    Four: 1 search
      1. dose* AND NOT rat
      Widened, because the stem is too short for the catalog:
        NOT rat*  ->  NOT rat

    Local filter, for all the results together
      NOT rat*

    Trial on 5 abstracts, of which the original search finds 2
                    fetched  kept  lost  extra
      Three               2     2     0      0
      Four                3     2     0      0
      All together        3     2     0      0
      Passed: the filter keeps exactly what the original search finds.

    Abstracts
      kept          1: Doses for adults.
      filtered out  2: A dose for rats.
      not fetched   3: A dose for a rat.
      not fetched   4: Dosing in adults.
      kept          5: An accurate dose.

    `
  expect output_of("dose* NOT rat*", profiles, [numbered(texts)], options: "--list") == expected
}

test "a catalog that truncates only lone words gets no star in a NEAR or a phrase" with scenarios {
  profiles = `
    [{"name": "Words", "phrases": true, "max_near": 5, "exclusions": true, "truncation": "words"}]
    `
  texts: List<Text> = [
    "Dosing was kept low.",
    "Low doses in animal models.",
    "Low doses in an animal model.",
    "Low risk at any dosage.",
  ]
  expected = `
    Original search
      (low NEAR/2 dos*) AND NOT "animal model*"

    Words: 1 search
      1. low AND dos* AND NOT "animal model"
      Widened, because the catalog can't truncate in a phrase or NEAR:
        low NEAR/2 dos*  ->  low AND dos*
        NOT "animal model*"  ->  NOT "animal model"

    Local filter, for all the results together
      (low NEAR/2 dos*) AND NOT "animal model*"

    Trial on 4 abstracts, of which the original search finds 1
                    fetched  kept  lost  extra
      Words               3     1     0      0
      All together        3     1     0      0
      Passed: the filter keeps exactly what the original search finds.

    Abstracts
      kept          1: Dosing was kept low.
      filtered out  2: Low doses in animal models.
      not fetched   3: Low doses in an animal model.
      filtered out  4: Low risk at any dosage.

    `
  expect output_of(
    `low NEAR/2 dos* NOT "animal model*"`,
    profiles,
    [numbered(texts)],
    options: "--list",
  ) == expected
}
