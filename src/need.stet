// What a rate wanted or a ring needs the lost counts to make, such as wheel / pinion = 7.
import ./counts { Counts, counts_in }
import ./fraction { Fraction, Positive }
import ./product { Product }
import ./ratio { Ratio }

pub data Need { product: Product, value: Fraction }

pub spec fn Need.holds(self, counts: Counts) -> Bool {
  opaque
  @product.at(counts).equals(@value.exact())
}

pub spec fn all_hold(needs: [Need], counts: Counts) -> Bool {
  every need in needs { need.holds(counts) }
}

// Each need has a place for each of this many lost gears.
pub spec fn are_sized(needs: [Need], gear_count: Int) -> Bool {
  every need in needs { need.product.dependences.size == gear_count }
}

pub fn depend_on(needs: [Need], gear: Int) -> Bool { needs.any(need => need.product.has(gear)) }

// The equation's two sides, multiplied out. That's quicker than cancelling them.
fn Need.sides(self, set: [Positive?]) -> (Positive, Positive) {
  proved require set.size == @product.dependences.size

  (
    @product.multiply(:proportional, set, @value.bottom),
    @product.multiply(:inverse, set, @value.top),
  )
}

pub fn Need.is_met(self, set: [Positive?]) -> Bool {
  proved require set.size == @product.dependences.size
  claim result == @holds(counts_in(set))

  (left, right) = @sides(set)
  left.compare(right) == 0
}

// Returns the count for the gear that meets the need, given the other gears' counts, or none if no
// whole number does.
pub fn Need.solve(self, gear: Size, set: [Positive?]) -> Positive? {
  proved require set.size == @product.dependences.size, @product.has(gear), set[gear] is none

  (left, right) = @sides(set)
  is_on_left = @product.dependences[gear] is :proportional
  division = (if is_on_left { right.div_rem(left) } else { left.div_rem(right) }) else never
  if division.remainder.is_zero() { division.quotient } else { none }
}

// The same need, upside down.
fn Need.inverse(self) -> Need {
  claim every counts: Counts { result.holds(counts) == @holds(counts) }

  product = Product.one(@product.dependences.size).over(@product) else never
  Need { product, value: @value.inverse() }
}

// The same need, with at least one of its counts on top: pinion = 8, and not 1 / pinion = 1/8.
pub fn Need.upright(self) -> Need {
  claim every counts: Counts { result.holds(counts) == @holds(counts) }

  if @product.dependences.has(:proportional) { self } else { @inverse() }
}

// Uses a need that's known to be met to cancel that one's first gear out of this one. Returns none
// if that would square some other count.
pub fn Need.given(self, known: Need) -> Need? {
  proved require known.product.dependences.size == @product.dependences.size
  claim every counts: Counts {
    if result is some(rest) and known.holds(counts) { rest.holds(counts) == @holds(counts) }
  }

  gear =
    known.product.dependences.find_where(dependence => dependence is not :fixed) else return self
  if not @product.has(gear) { return self }
  is_same_way = @product.dependences[gear] == known.product.dependences[gear]
  if is_same_way { @over(known) } else { @over(known.inverse()) }
}

fn Need.over(self, known: Need) -> Need? {
  proved require known.product.dependences.size == @product.dependences.size
  claim every counts: Counts {
    if result is some(rest) and known.holds(counts) { rest.holds(counts) == @holds(counts) }
  }

  Need { product: try @product.over(known.product), value: @value.over(known.value) }
}
