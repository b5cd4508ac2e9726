// Positive numbers as claims see them. Unlike a Fraction, a Ratio is never cancelled, so its
// arithmetic is plainly right. And `every count: Ratio` has no limit, where `every count: Int`
// would stop at 64 bits.
pub spec data Ratio { top: Int, bottom: Int } where top > 0 and bottom > 0

pub spec fn Ratio.whole(number: Int) -> Ratio {
  require number > 0

  Ratio { top: number, bottom: 1 }
}

pub spec fn Ratio.times(self, other: Ratio) -> Ratio {
  Ratio { top: @top * other.top, bottom: @bottom * other.bottom }
}

pub spec fn Ratio.over(self, other: Ratio) -> Ratio {
  Ratio { top: @top * other.bottom, bottom: @bottom * other.top }
}

pub spec fn Ratio.equals(self, other: Ratio) -> Bool { @top * other.bottom == other.top * @bottom }

pub spec fn Ratio.is_whole(self) -> Bool { @top % @bottom == 0 }

// Equal numbers are equal to the same others.
pub proof fn substitute(one: Ratio, same: Ratio, other: Ratio) {
  require one.equals(same)
  claim one.equals(other) == same.equals(other)
}

pub proof fn substitute_both(left: Ratio, right: Ratio, new_left: Ratio, new_right: Ratio) {
  require left.equals(new_left), right.equals(new_right)
  claim left.equals(right) == new_left.equals(new_right)
}

// Multiplying both sides by equal numbers keeps an equation true, or keeps it false.
pub proof fn multiply_sides(left: Ratio, right: Ratio, factor: Ratio, same: Ratio) {
  require factor.equals(same)
  claim left.equals(right) == left.times(factor).equals(right.times(same))

  cancel(left.top * right.bottom, right.top * left.bottom, factor.top * same.bottom)
}

proof fn cancel(left: Int, right: Int, factor: Int) {
  require factor > 0
  claim (left * factor == right * factor) == (left == right)
}

pub proof fn equally_whole(one: Ratio, same: Ratio) {
  require one.equals(same)

  about one.equals(same), one.is_whole(), same.is_whole()
  claim one.is_whole() == same.is_whole()
}
