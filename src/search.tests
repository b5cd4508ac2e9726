import ./helpers { need, set_of }

fn between(low: u64, high: u64) -> LostGear {
  range = Range { low: Nat.from_u64(low), high: Nat.from_u64(high) }
  LostGear { name: "{low}..{high}", arbor: 0, range }
}

fn unbounded() -> LostGear { LostGear { name: "?", arbor: 0, range: none } }

test "both ends of each range are tried" {
  expect sets_that_meet([need("/*", 7)], [between(6, 8), between(42, 56)])
    == [set_of([6, 42]), set_of([7, 49]), set_of([8, 56])]
  expect sets_that_meet([need("/*", 7)], [between(6, 8), between(43, 55)]) == [set_of([7, 49])]
  expect sets_that_meet([need("/*", 7)], [between(8, 8), between(56, 56)]) == [set_of([8, 56])]
}

test "a set has to meet every need" {
  gears = [between(6, 12), between(40, 80)]
  expect sets_that_meet([need("/*", 7), need("**", 448)], gears) == [set_of([8, 56])]
  expect sets_that_meet([need("/*", 7), need("**", 449)], gears) == []
  expect sets_that_meet([need("/*", 7), need("..", 2)], gears) == []
}

test "a count with no bounds is worked out, and sorted like any other" {
  expect sets_that_meet([need("**", 1000)], [unbounded(), between(1, 4)])
    == [set_of([250, 4]), set_of([500, 2]), set_of([1000, 1])]
}

test "a gear that no need depends on gets no count" {
  gears = [unbounded(), between(20, 50), between(6, 12)]
  expect sets_that_meet([need("..*", 8)], gears) == [set_of([0, 0, 8])]
}
