import big { Nat }

fn known(number: u64) -> Teeth {
  require number > 0

  :known(Nat.from_u64(number))
}

fn steady(number: u64) -> Rate {
  require number > 0

  Rate { scale: Fraction.of(number) }
}

test "a lost wheel multiplies a rate, and a lost pinion divides it" {
  by_wheel = steady(3).times(:lost).over(known(8))
  expect by_wheel.value(Fraction.of(64)) == Fraction.of(24)
  expect by_wheel.value(none) is none
  expect by_wheel.solve(Fraction.of(24)) == :whole(Nat.from_u64(64))

  by_pinion = steady(3).times(known(64)).over(:lost)
  expect by_pinion.value(Fraction.of(8)) == Fraction.of(24)
  expect by_pinion.solve(Fraction.of(24)) == :whole(Nat.from_u64(8))
}

test "a count that isn't whole is kept as a fraction" {
  expect steady(2).times(:lost).solve(Fraction.of(121)) is :fractional(teeth)
    and "{teeth}" == "121/2"
  expect steady(2).over(:lost).solve(Fraction.of(6)) is :fractional(part) and "{part}" == "1/3"
}

test "a gear that's driven and then drives cancels out" {
  rate = steady(5).over(:lost).times(:lost)
  expect rate.value(none) == Fraction.of(5)
  expect steady(5).times(:lost).over(:lost) == rate
  expect rate.solve(Fraction.of(5)) == :no_effect
  expect rate.solve(Fraction.of(6)) == :no_effect
}
