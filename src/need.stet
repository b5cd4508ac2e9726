// What a rate wanted or a ring needs the lost counts to make, such as wheel / pinion = 7.
import ./counts { Counts, allows, counts_in }
import ./fraction { Fraction, Positive }
import ./product { Product }
import ./ratio { Ratio, divide_sides, substitute }

pub data Need { product: Product, value: Fraction }

pub fn Need.gear_count(self) -> Size { @product.gear_count() }

pub spec fn Need.holds(self, counts: Counts) -> Bool {
  opaque
  @product.at(counts).equals(@value.exact())
}

pub spec fn all_hold(needs: [Need], counts: Counts) -> Bool {
  every need in needs { need.holds(counts) }
}

// Each need has a place for each of this many lost gears.
pub spec fn are_sized(needs: [Need], gear_count: Int) -> Bool {
  every need in needs { need.gear_count() == gear_count }
}

pub spec fn depend_on(needs: [Need], gear: Int) -> Bool {
  any need in needs { need.product.has(gear) }
}

pub proof fn Need.same_with(self, one: Counts, other: Counts) {
  require @product.sees_alike(one, other, none)
  claim @holds(one) == @holds(other)

  @product.same_with(one, other)
}

// It doesn't matter what the gears that no need depends on have.
pub proof fn hold_alike(needs: [Need], set: [Positive?], counts: Counts) {
  require are_sized(needs, set.size), allows(set, counts)
  require every gear, count in set { count is not none or not depend_on(needs, gear) }
  claim every need in needs { need.holds(counts) == need.holds(counts_in(set)) } by {
    need.same_with(counts, counts_in(set))
  }
}

// Changing just one of the counts that a need has breaks it.
pub proof fn Need.fixes(self, one: Counts, other: Counts, gear: Size) {
  require @product.has(gear), @product.sees_alike(one, other, gear), @holds(one)
  claim @holds(other) == one.at(gear).equals(other.at(gear))

  @product.changes_by(one, other, gear)
}

// The equation's two sides, multiplied out. That's quicker than cancelling them.
pub fn Need.sides(self, set: [Positive?]) -> (Positive, Positive) {
  proved require set.size == @gear_count()
  claim result.0.value() == @value.bottom.value() * @product.at(counts_in(set)).top
  claim result.1.value() == @value.top.value() * @product.at(counts_in(set)).bottom

  (
    @product.multiply(:proportional, set, @value.bottom),
    @product.multiply(:inverse, set, @value.top),
  )
}

pub fn Need.is_met(self, set: [Positive?]) -> Bool {
  proved require set.size == @gear_count()
  claim result == @holds(counts_in(set))

  (left, right) = @sides(set)
  left.compare(right) == 0
}

// A need that has no counts in it is met by all of them, or by none.
pub fn Need.is_always_met(self) -> Bool {
  proved require @product.is_one()
  claim every counts: Counts { result == @holds(counts) } by { @product.is_always_one(counts) }

  @value.equals(Fraction.of(1))
}

// Returns the count for the gear that meets the need, given the other gears' counts, or none if no
// whole number does.
pub fn Need.solve(self, gear: Size, set: [Positive?]) -> Positive? {
  proved require set.size == @gear_count(), @product.has(gear), set[gear] is none
  claim every counts: Counts {
    if @holds(counts)
        and @product.sees_alike(counts, counts_in(set), gear)
        and counts.at(gear).is_whole() {
      result is some(count) and counts.at(gear).equals(Ratio.whole(count.value()))
    }
  }

  (left, right) = @sides(set)
  is_on_left = @product.dependences[gear] is :proportional
  division = (if is_on_left { right.div_rem(left) } else { left.div_rem(right) }) else never
  spec quotient = if is_on_left {
    Ratio { top: right.value(), bottom: left.value() }
  } else {
    Ratio { top: left.value(), bottom: right.value() }
  }

  prove every counts: Counts {
    if @holds(counts) and @product.sees_alike(counts, counts_in(set), gear) {
      counts.at(gear).equals(quotient)
    }
  } by {
    @product.changes_by(counts, counts_in(set), gear)
    prove counts_in(set).at(gear) == Ratio.whole(1)
    (rest, factor) = (@product.at(counts_in(set)), @product.factor(gear, counts))
    prove @product.at(counts).equals(rest.times(factor))
    substitute(@product.at(counts), @value.exact(), rest.times(factor))
  }

  prove every teeth: Ratio {
    if teeth.equals(quotient) and teeth.is_whole() {
      division.remainder.value() == 0 and teeth.equals(Ratio.whole(division.quotient.value()))
    }
  } by {
    prove quotient.is_whole()
    substitute(teeth, quotient, Ratio.whole(division.quotient.value()))
  }

  if division.remainder.is_zero() { division.quotient } else { none }
}

// The same need, upside down.
fn Need.inverse(self) -> Need {
  claim result.gear_count() == @gear_count()
  claim every gear, dependence in @product.dependences {
    result.product.dependences[gear].power() == -dependence.power()
  }

  claim every counts: Counts { result.holds(counts) == @holds(counts) }

  product = Product.one(@gear_count()).over(@product) else never
  inverse = Need { product, value: @value.inverse() }
  prove every counts: Counts { inverse.holds(counts) == @holds(counts) } by {
    substitute(
      inverse.product.at(counts),
      Ratio.whole(1).over(@product.at(counts)),
      inverse.value.exact(),
    )
  }

  inverse
}

// The same need, with at least one of its counts on top: pinion = 8, and not 1 / pinion = 1/8.
pub fn Need.upright(self) -> Need {
  claim result.gear_count() == @gear_count()
  claim @product.is_one() == result.product.is_one()
  claim @product.is_one() or result.product.dependences.has(:proportional)
  claim every counts: Counts { result.holds(counts) == @holds(counts) }

  if @product.dependences.has(:proportional) { self } else { @inverse() }
}

// Uses a need that's known to be met to cancel that one's first gear out of this one. Returns none
// if that would square some other count.
pub fn Need.given(self, known: Need) -> Need? {
  proved require known.gear_count() == @gear_count()
  claim if result is some(rest) and known.product.first_gear() is some(first) {
    not rest.product.has(first)
  }

  claim if result is some(rest) { rest.gear_count() == @gear_count() }
  claim every counts: Counts {
    if result is some(rest) and known.holds(counts) { rest.holds(counts) == @holds(counts) }
  }

  gear = known.product.first_gear() else return self
  if not @product.has(gear) { return self }
  is_same_way = @product.dependences[gear] == known.product.dependences[gear]
  if is_same_way { @over(known) } else { @over(known.inverse()) }
}

fn Need.over(self, known: Need) -> Need? {
  proved require known.gear_count() == @gear_count()
  claim if result is some(rest) { rest.product.is_quotient(@product, known.product) }
  claim every counts: Counts {
    if result is some(rest) and known.holds(counts) { rest.holds(counts) == @holds(counts) }
  }

  quotient = Need { product: try @product.over(known.product), value: @value.over(known.value) }
  prove every counts: Counts {
    if known.holds(counts) { quotient.holds(counts) == @holds(counts) }
  } by {
    (mine, theirs) = (@product.at(counts), known.product.at(counts))
    divide_sides(mine, @value.exact(), theirs, known.value.exact())
  }

  quotient
}
