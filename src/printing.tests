import ./logic { all_of, everything, one_of, opposite, without }
import ./samples { plain }

fn word(spelling: Str) -> Query { :test(:phrase(plain([spelling]))) }

test "each kind of test has its spelling" {
  expect text(:test(:near(plain(["a"]), plain(["b", "c"]), 3))) == `a NEAR/3 "b c"`
  expect text(:test(:subject("Heart Diseases"))) == "[Heart Diseases]"
  expect text(:test(:subject_tree("Heart", ["Heart", "Valve"]))) == "[Heart]+"
  expect text(word("not")) == `"not"`
}

test "brackets appear only between different operators" {
  a = word("a")
  b = word("b")
  expect text(all_of([a, all_of([b, one_of([a, one_of([b, a])])])])) == "a AND b AND (a OR b OR a)"
  expect text(without(:test(:near(plain(["a"]), plain(["b"]), 0)))) == "NOT (a NEAR/0 b)"
  expect text(opposite(all_of([a, without(b)]))) == "(NOT a) OR b"
}

test "`*` vanishes from an AND, and swallows an OR" {
  expect text(all_of([everything(), word("a")])) == "a"
  expect text(one_of([word("a"), everything()])) == "*"
}

expect length(word("sjögren")) == 7
