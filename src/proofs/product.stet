// How a product's value follows from its factors.
part of product

pub proof fn Product.is_always_one(self, counts: Counts) {
  require @is_one()
  claim @at(counts) == Ratio.whole(1)

  @is_one_up_to(@gear_count(), counts)
}

proof fn Product.is_one_up_to(self, end: Int, counts: Counts) {
  require @is_one(), 0 <= end <= @gear_count()
  claim @up_to(end, counts) == Ratio.whole(1)

  if end > 0 { @is_one_up_to(end - 1, counts) }
}

// Counts that the product doesn't have make no difference to it.
pub proof fn Product.same_with(self, one: Counts, other: Counts) {
  require @sees_alike(one, other, none)
  claim @at(one).equals(@at(other))

  have_same_factors(self, one, self, other, @gear_count())
}

// If just one count changes, the product changes by just that factor.
pub proof fn Product.changes_by(self, one: Counts, other: Counts, gear: Size) {
  require gear < @gear_count(), @sees_alike(one, other, gear)
  claim @at(one).times(@factor(gear, other)).equals(@at(other).times(@factor(gear, one)))
  claim @at(one).equals(@at(other)) == (not @has(gear) or one.at(gear).equals(other.at(gear)))

  differ_by_factor(self, one, self, other, gear, @gear_count())
  equal_together(@at(one), @at(other), @factor(gear, one), @factor(gear, other))
}

proof fn Product.term_grows(self, side: Dependence, set: [Positive?], gear: Size) {
  require gear < set.size == @gear_count(), side is not :fixed
  claim term(@up_to(gear + 1, counts_in(set)), side)
    == term(@up_to(gear, counts_in(set)), side)
      * if @dependences[gear] == side { teeth_or_one(set[gear]) } else { 1 }
}

proof fn have_same_factors(one: Product, first: Counts, other: Product, second: Counts, end: Int) {
  require 0 <= end <= one.gear_count() == other.gear_count()
  require every gear in 0..end { one.factor(gear, first).equals(other.factor(gear, second)) }
  claim one.up_to(end, first).equals(other.up_to(end, second))

  if end > 0 {
    last = end - 1
    have_same_factors(one, first, other, second, last)
  }
}

proof fn differ_by_factor(
  one: Product,
  first: Counts,
  other: Product,
  second: Counts,
  gear: Size,
  end: Int,
) {
  require gear < end <= one.gear_count() == other.gear_count()
  require every rest in 0..end {
    rest == gear or one.factor(rest, first).equals(other.factor(rest, second))
  }

  claim one.up_to(end, first)
    .times(other.factor(gear, second))
    .equals(other.up_to(end, second).times(one.factor(gear, first)))

  last = end - 1
  (left, right) = (one.up_to(last, first), other.up_to(last, second))
  (mine, theirs) = (one.factor(gear, first), other.factor(gear, second))
  if last == gear {
    have_same_factors(one, first, other, second, last)
    multiply_crosswise(left, right, mine, theirs)
  } else {
    differ_by_factor(one, first, other, second, gear, last)
    multiply_within(left, theirs, right, mine, one.factor(last, first), other.factor(last, second))
  }
}

proof fn Product.is_quotient_up_to(self, top: Product, bottom: Product, end: Int, counts: Counts) {
  require @is_quotient(top, bottom), 0 <= end <= @gear_count()
  claim @up_to(end, counts).equals(top.up_to(end, counts).over(bottom.up_to(end, counts)))

  if end > 0 {
    last = end - 1
    @is_quotient_up_to(top, bottom, last, counts)
    (above, below) = (top.factor(last, counts), bottom.factor(last, counts))
    multiply_quotients(
      @up_to(last, counts),
      top.up_to(last, counts),
      bottom.up_to(last, counts),
      @factor(last, counts),
      above,
      below,
    )
  }
}

proof fn multiply_factor(
  after: Ratio,
  before: Ratio,
  new_factor: Ratio,
  factor: Ratio,
  extra: Ratio,
) {
  require after.times(factor).equals(before.times(new_factor)),
    new_factor.equals(factor.times(extra))
  claim after.equals(before.times(extra))

  multiply_sides(before, before, new_factor, factor.times(extra))
  multiply_sides(after, before.times(extra), factor, factor)
}
