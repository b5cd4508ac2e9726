// Positive numbers as claims see them. Unlike a Fraction, a Ratio is never cancelled, so its
// arithmetic is plainly right. And `every count: Ratio` has no limit, where `every count: Int`
// would stop at 64 bits.
pub spec data Ratio { top: Int, bottom: Int } where top > 0 and bottom > 0

pub spec fn Ratio.whole(number: Int) -> Ratio {
  require number > 0

  Ratio { top: number, bottom: 1 }
}

pub spec fn Ratio.plus(self, other: Ratio) -> Ratio {
  Ratio { top: @top * other.bottom + other.top * @bottom, bottom: @bottom * other.bottom }
}

pub spec fn Ratio.times(self, other: Ratio) -> Ratio {
  Ratio { top: @top * other.top, bottom: @bottom * other.bottom }
}

pub spec fn Ratio.over(self, other: Ratio) -> Ratio {
  Ratio { top: @top * other.bottom, bottom: @bottom * other.top }
}

pub spec fn Ratio.equals(self, other: Ratio) -> Bool { @top * other.bottom == other.top * @bottom }

pub spec fn Ratio.is_below(self, other: Ratio) -> Bool { @top * other.bottom < other.top * @bottom }

pub spec fn Ratio.is_whole(self) -> Bool { @top % @bottom == 0 }

pub spec fn Ratio.whole_part(self) -> Int { @top / @bottom }

// Equal numbers are equal to the same others.
pub proof fn substitute(one: Ratio, same: Ratio, other: Ratio) {
  require one.equals(same)
  claim one.equals(other) == same.equals(other)
}

pub proof fn substitute_both(left: Ratio, right: Ratio, new_left: Ratio, new_right: Ratio) {
  require left.equals(new_left), right.equals(new_right)
  claim left.equals(right) == new_left.equals(new_right)
}

// Multiplying both sides by equal numbers keeps an equation true, or keeps it false.
pub proof fn multiply_sides(left: Ratio, right: Ratio, factor: Ratio, same: Ratio) {
  require factor.equals(same)
  claim left.equals(right) == left.times(factor).equals(right.times(same))

  cancel(left.top * right.bottom, right.top * left.bottom, factor.top * same.bottom)
}

// The same, with a factor that goes in the middle of each side.
pub proof fn multiply_within(a: Ratio, b: Ratio, c: Ratio, d: Ratio, factor: Ratio, same: Ratio) {
  require a.times(b).equals(c.times(d)), factor.equals(same)
  claim a.times(factor).times(b).equals(c.times(same).times(d))
}

pub proof fn multiply_crosswise(left: Ratio, right: Ratio, one: Ratio, other: Ratio) {
  require left.equals(right)
  claim left.times(one).times(other).equals(right.times(other).times(one))
}

pub proof fn multiply_quotients(one: Ratio, a: Ratio, b: Ratio, other: Ratio, c: Ratio, d: Ratio) {
  require one.equals(a.over(b)), other.equals(c.over(d))
  claim one.times(other).equals(a.times(c).over(b.times(d)))
}

// Dividing both sides by equal numbers keeps an equation true, or keeps it false.
pub proof fn divide_sides(left: Ratio, right: Ratio, divisor: Ratio, same: Ratio) {
  require divisor.equals(same)
  claim left.equals(right) == left.over(divisor).equals(right.over(same))

  cancel(left.top * right.bottom, right.top * left.bottom, divisor.bottom * same.top)
}

// If a is to b as c is to d, then one pair is equal just when the other is.
pub proof fn equal_together(a: Ratio, b: Ratio, c: Ratio, d: Ratio) {
  require a.times(d).equals(b.times(c))
  claim a.equals(b) == c.equals(d)

  if a.equals(b) { multiply_sides(d, c, a, b) }
}

proof fn cancel(left: Int, right: Int, factor: Int) {
  require factor > 0
  claim (left * factor == right * factor) == (left == right)
}

pub proof fn equally_whole(one: Ratio, same: Ratio) {
  require one.equals(same)

  about one.equals(same), one.is_whole(), same.is_whole()
  claim one.is_whole() == same.is_whole()
}
