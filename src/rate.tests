import ./helpers { need, product, set_of }

fn known(number: u64) -> Teeth {
  require number > 0

  :known(Nat.from_u64(number))
}

fn steady(number: u64, gear_count: Size = 1) -> Rate {
  require number > 0

  Rate { scale: Fraction.of(number), product: Product.one(gear_count) }
}

// The count that one lost gear needs.
fn Rate.solve(self, wanted: u64) -> Text { "{@need(Fraction.of(wanted)).upright().value}" }

test "a lost wheel multiplies a rate, and a lost pinion divides it" {
  by_wheel = steady(3).times(:lost(0)).over(known(8))
  expect by_wheel.value(set_of([64])) == Fraction.of(24)
  expect by_wheel.is_unsolved(set_of([0]))
  expect by_wheel.solve(24) == "64"

  by_pinion = steady(3).times(known(64)).over(:lost(0))
  expect by_pinion.value(set_of([8])) == Fraction.of(24)
  expect by_pinion.solve(24) == "8"
}

test "a count that isn't whole is kept as a fraction" {
  expect steady(2).times(:lost(0)).solve(121) == "121/2"
  expect steady(2).over(:lost(0)).solve(6) == "1/3"
}

test "a gear that's driven and then drives cancels out" {
  rate = steady(5).over(:lost(0)).times(:lost(0))
  expect not rate.is_unsolved(set_of([0])) and rate.value(set_of([0])) == Fraction.of(5)
  expect steady(5).times(:lost(0)).over(:lost(0)) == rate
  expect rate.need(Fraction.of(5)).product.is_one()
  expect rate.need(Fraction.of(6)).product.is_one()
}

test "each lost gear has its own effect on a rate" {
  rate = steady(3, 3).over(:lost(0)).times(:lost(2))
  expect rate.product == product("/.*")
  expect rate.value(set_of([8, 0, 64])) == Fraction.of(24)
  expect rate.is_unsolved(set_of([0, 5, 64]))
  expect rate.need_to_match(steady(2, 3).over(:lost(1))) == need("/**", 2, 3)
}
