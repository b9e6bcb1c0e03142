import ./report
import ./samples { hierarchy, search }
import ./inventing

const weak = Catalog { name: "Weak", exclusions: true, max_length: 30 }
const wish = `x NOT "a b"`

fn good_plan() -> Plan {
  planning.plan(search(wish), [weak, Catalog { ..weak, name: "Other" }], 50)
}

fn tried(plan: Plan) -> Trial {
  run(search(wish), plan, hierarchy(), inventing.invent(search(wish), hierarchy(), 100, 1))
}

test "a good plan passes" {
  trial = tried(good_plan())
  expect trial.has_passed()
  expect trial.combined.count(fate => fate.is_kept()) == 50
  expect trial.combined.count(fate => fate.is_fetched) > 50
}

test "widening under a NOT is caught, even if another catalog makes up for it" {
  var plan = good_plan()
  plan.translations[0].searches = [search("x NOT (a AND b)")]
  trial = tried(plan)
  expect trial.by_catalog[0].1.any(fate => fate.is_lost())
  expect is_right(trial.combined) and not trial.has_passed()
  expect report.trial_text(trial).contains("FAILED")
}

test "a filter that's too weak is caught" {
  trial = tried(Plan { ..good_plan(), filter: search("*") })
  expect trial.combined.any(fate => fate.is_extra()) and not trial.has_passed()
}

test "a search that its catalog can't run is caught" {
  var plan = good_plan()
  plan.translations[1].searches = [search(each(wish, "x OR electrocardiogram OR echocardiogram"))]
  trial = tried(plan)
  expect trial.misfits == ["Other"] and not trial.has_passed()
  expect report.trial_text(trial).contains("Other can't run one of its searches")
}

test "a search with one of its catalog's stop words is caught" {
  var plan = good_plan()
  plan.translations[1].catalog.stop_words.words.add("x")
  expect tried(plan).misfits == ["Other"]
}

test "a search may be as long as its catalog allows, and no longer" {
  var plan = good_plan()
  plan.translations[1].searches = [search("x OR {"é".repeat(25)}")]
  expect tried(plan).has_passed()
  plan.translations[1].searches.push(search("x OR {"é".repeat(26)}"))
  expect tried(plan).misfits == ["Other"]
}
