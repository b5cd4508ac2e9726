// A product goes furthest when each of its factors does.
part of limit

// The set's counts are within the ranges, and each takes its own factor furthest.
spec fn is_furthest(
  set: [Positive?],
  product: Product,
  gears: [LostGear],
  extreme: Extreme,
) -> Bool {
  set.size <= gears.size == product.gear_count() and every gear, count in set {
    match gears[gear].range {
      some(range) => count == furthest_count(range, product.dependences[gear], extreme)
      none => count is none and not product.has(gear)
    }
  }
}

proof fn settles_limit(set: [Positive?], need: Need, gears: [LostGear], extreme: Extreme) {
  require set.size == gears.size, is_furthest(set, need.product, gears, extreme)

  spec furthest = need.product.at(counts_in(set))
  claim is_beyond(need, gears, extreme) == extreme.is_further(need.value.exact(), furthest)
  claim every limit: Ratio {
    if limit.equals(furthest) { is_limit(limit, need.product, gears, extreme) }
  }

  prove are_in_range(gears, counts_in(set))
  prove every counts: Counts {
    if are_in_range(gears, counts) { not extreme.is_further(need.product.at(counts), furthest) }
  } by {
    goes_no_further(counts, set, need.product, gears, extreme, gears.size)
  }
}

proof fn goes_no_further(
  counts: Counts,
  set: [Positive?],
  product: Product,
  gears: [LostGear],
  extreme: Extreme,
  end: Int,
) {
  require 0 <= end <= set.size,
    is_furthest(set, product, gears, extreme),
    are_in_range(gears, counts)
  claim not extreme.is_further(product.up_to(end, counts), product.up_to(end, counts_in(set)))

  if end > 0 {
    (last, furthest) = (end - 1, counts_in(set))
    goes_no_further(counts, set, product, gears, extreme, last)
    extreme.multiplies(
      product.up_to(last, counts),
      product.up_to(last, furthest),
      product.factor(last, counts),
      product.factor(last, furthest),
    )
  }
}

proof fn Extreme.multiplies(self, one: Ratio, its_limit: Ratio, other: Ratio, other_limit: Ratio) {
  require not @is_further(one, its_limit), not @is_further(other, other_limit)
  claim not @is_further(one.times(other), its_limit.times(other_limit))
}
