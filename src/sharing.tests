import ./samples { search }

type Outcome = room(Int) | left_out(Reason)

fn shared(text: Str, length: Int, max_combinations: Int = 100) -> List<Outcome> {
  shares(logic.parts_of(search(text)), Limits { length, max_combinations })
    .map(share => match share {
      :room(limits) => Outcome.room(limits.length)
      :left_out(reason) => Outcome.left_out(reason)
    })
}

const two_blocks = "(a OR b OR c OR d) AND (e OR f OR g OR h)"

test "a search that just fits is left whole" {
  expect shared(two_blocks, two_blocks.size) == [:room(18), :room(18)]
}

test "one part is split if that's enough, and otherwise both are" {
  expect shared("x AND (a OR b OR c OR d)", 14) == [:room(1), :room(8)]
  expect shared(two_blocks, 21) == [:room(8), :room(8)]
}

test "a part is left out if it would take too many searches" {
  expect shared(two_blocks, 21, max_combinations: 4) == [:room(8), :room(8)]
  expect shared(two_blocks, 21, max_combinations: 3) == [:room(21), :left_out(:too_many_searches)]
}

test "exclusions are the first parts to be left out, and then the last ones" {
  expect shared("NOT a AND b AND c", 8) == [:left_out(:too_long), :room(1), :room(1)]
  expect shared("a AND b AND c", 8) == [:room(1), :room(1), :left_out(:too_long)]
}

test "a part that's too long gets the room that's left" {
  expect shared("x NOT (a OR b OR c OR d OR e)", 25) == [:room(1), :room(19)]
  expect shared(`"a b c d e f" AND "g h i j k l"`, 9) == [:room(9), :left_out(:too_long)]
}

test "only multiplying counts against the limit" {
  limits = Limits { length: 1, max_combinations: 6 }
  expect limits.allows([1, 1000, 1]) and limits.allows([2, 3])
  expect not limits.allows([2, 2, 2]) and not limits.allows(List.filled(64, 2))
}
