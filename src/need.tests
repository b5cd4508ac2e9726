import big { Nat }
import ./helpers { need, set_of }

test "a need is met only by counts that make exactly its value" {
  expect need("/*.", 15, 2).is_met(set_of([8, 60, 0]))
  expect not need("/*.", 15, 2).is_met(set_of([8, 61, 0]))
  expect not need("/*.", 15, 2).is_met(set_of([60, 8, 0]))
  expect need("..", 1).is_met(set_of([0, 0]))
  expect not need("..", 2).is_met(set_of([0, 0]))
}

test "one count is solved from the others, if it comes out whole" {
  expect need("/*", 15, 2).solve(1, set_of([8, 0])) == Nat.from_u64(60)
  expect need("/*", 15, 2).solve(0, set_of([0, 60])) == Nat.from_u64(8)
  expect need("/*", 15, 2).solve(1, set_of([7, 0])) is none
  expect need("/*", 15, 2).solve(0, set_of([0, 7])) is none
}

test "a need is turned over only if it has no count on top" {
  expect need("/./", 1, 56).upright() == need("*.*", 56)
  expect need("/.*", 1, 56).upright() == need("/.*", 1, 56)
}

test "a need that's known cancels its first gear out of another" {
  expect need("*/*", 6).given(need("*/.", 2)) == need("..*", 3)
  expect need("/**", 6).given(need("*/.", 2)) == need("..*", 12)
  expect need(".**", 6).given(need("*/.", 2)) == need(".**", 6)
  expect need("**.", 6).given(need("*/.", 2)) is none
}
