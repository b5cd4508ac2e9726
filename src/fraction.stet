// Exact positive fractions of any size. Directions are kept apart, so nothing here has a sign.
import big { Nat }

pub type Positive = Nat where not it.is_zero()

// Always in lowest terms. The claims below don't rely on that.
pub type Fraction { pub readonly top: Positive, pub readonly bottom: Positive }

// Whether the fraction's value is top/bottom.
pub spec fn Fraction.is_ratio(self, top: Int, bottom: Int) -> Bool {
  @top.value() * bottom == top * @bottom.value()
}

// If a/b is c/d, and c/d is e/f, then a/b is e/f.
pub proof fn ratios_chain(a: Int, b: Int, c: Int, d: Int, e: Int, f: Int) {
  require d > 0, a * d == c * b, c * f == e * d
  claim a * f == e * b
}

// Two ways of writing a fraction agree on which whole number it is.
pub proof fn Fraction.ratios_agree(self, top: Int, bottom: Int, number: Int) {
  require bottom > 0, @is_ratio(top, bottom)
  claim @is_ratio(number, 1) == (top == number * bottom)
}

pub fn Fraction.new(top: Positive, bottom: Positive) -> Fraction {
  claim result.is_ratio(top.value(), bottom.value())

  factor = top.gcd(bottom)
  Fraction { top: divide_exactly(top, factor), bottom: divide_exactly(bottom, factor) }
}

pub fn Fraction.whole(take number: Positive) -> Fraction {
  claim result.top.value() == (old number).value() and result.bottom.value() == 1

  Fraction { top: number, bottom: Nat.from_u64(1) }
}

pub fn Fraction.of(number: u64) -> Fraction {
  require number > 0
  claim result.top.value() == number and result.bottom.value() == 1

  Fraction.whole(Nat.from_u64(number))
}

// The library's gcd isn't proved, so this makes sure that cancelling by it loses nothing.
fn divide_exactly(number: Positive, factor: Nat) -> Positive {
  claim factor.value() > 0 and result.value() * factor.value() == number.value()

  division = number.div_rem(factor) else panic("a common factor isn't zero")
  if not division.remainder.is_zero() { panic("a common factor leaves no remainder") }
  division.quotient
}

pub fn Fraction.times(self, other: Fraction) -> Fraction {
  claim result.is_ratio(@top.value() * other.top.value(), @bottom.value() * other.bottom.value())

  // Cancelling crosswise first is quick when one side is small, as a tooth count is.
  left = Fraction(@top, other.bottom)
  right = Fraction(other.top, @bottom)
  Fraction { top: left.top.mul(right.top), bottom: left.bottom.mul(right.bottom) }
}

pub fn Fraction.inverse(self) -> Fraction {
  claim result.top == @bottom and result.bottom == @top

  Fraction { top: @bottom, bottom: @top }
}

pub fn Fraction.over(self, other: Fraction) -> Fraction {
  claim result.is_ratio(@top.value() * other.bottom.value(), @bottom.value() * other.top.value())

  @times(other.inverse())
}

pub fn Fraction.equals(self, other: Fraction) -> Bool {
  claim result == @is_ratio(other.top.value(), other.bottom.value())

  @top.mul(other.bottom).compare(other.top.mul(@bottom)) == 0
}

pub fn Fraction.is_below_one(self) -> Bool { @top.compare(@bottom) < 0 }

fn Fraction.divided_out(self) -> big.NatDivision {
  @top.div_rem(@bottom) else panic("the bottom is positive")
}

// Returns none if the fraction isn't a whole number.
pub fn Fraction.to_whole(self) -> Positive? {
  claim if result is some(number) { @is_ratio(number.value(), 1) }
  claim every other: Int {
    if @is_ratio(other, 1) { result is some(number) and number.value() == other }
  }

  division = @divided_out()
  if division.remainder.is_zero() { division.quotient } else { none }
}

// Writes "7" or "15/2".
Fraction is Shown {
  fn text(self) -> Text {
    if @to_whole() is some(number) { "{number}" } else { "{@top}/{@bottom}" }
  }
}

// Writes 15/2 as "7 1/2". Returns none for a whole number, or one that has no whole part.
pub fn Fraction.mixed_text(self) -> Text? {
  division = @divided_out()
  if division.quotient.is_zero() or division.remainder.is_zero() { return none }
  "{division.quotient} {division.remainder}/{@bottom}"
}
