// Exact positive fractions of any size. Directions are kept apart, so nothing here has a sign.
import big { Nat }
import ./ratio { Ratio }

pub type Positive = Nat where not it.is_zero()

// Always in lowest terms. The claims below don't rely on that.
pub type Fraction { pub readonly top: Positive, pub readonly bottom: Positive }

pub spec fn Fraction.exact(self) -> Ratio { Ratio { top: @top.value(), bottom: @bottom.value() } }

pub fn Fraction.new(top: Positive, bottom: Positive) -> Fraction {
  claim result.exact().equals(Ratio { top: top.value(), bottom: bottom.value() })

  factor = top.gcd(bottom)
  Fraction { top: divide_exactly(top, factor), bottom: divide_exactly(bottom, factor) }
}

pub fn Fraction.whole(take number: Positive) -> Fraction {
  claim result.exact() == Ratio.whole((old number).value())

  Fraction { top: number, bottom: Nat.from_u64(1) }
}

pub fn Fraction.of(number: u64) -> Fraction {
  require number > 0
  claim result.exact() == Ratio.whole(number)

  Fraction.whole(Nat.from_u64(number))
}

// The library's gcd isn't proved, so this makes sure that cancelling by it loses nothing.
fn divide_exactly(number: Positive, factor: Nat) -> Positive {
  claim factor.value() > 0 and result.value() * factor.value() == number.value()

  division = number.div_rem(factor) else panic("a common factor isn't zero")
  if not division.remainder.is_zero() { panic("a common factor leaves no remainder") }
  division.quotient
}

pub fn Fraction.times(self, other: Fraction) -> Fraction {
  claim result.exact().equals(@exact().times(other.exact()))

  // Cancelling crosswise first is quick when one side is small, as a tooth count is.
  left = Fraction(@top, other.bottom)
  right = Fraction(other.top, @bottom)
  Fraction { top: left.top.mul(right.top), bottom: left.bottom.mul(right.bottom) }
}

pub fn Fraction.inverse(self) -> Fraction {
  claim result.top == @bottom and result.bottom == @top

  Fraction { top: @bottom, bottom: @top }
}

pub fn Fraction.over(self, other: Fraction) -> Fraction {
  claim result.exact().equals(@exact().over(other.exact()))

  @times(other.inverse())
}

pub fn Fraction.equals(self, other: Fraction) -> Bool {
  claim result == @exact().equals(other.exact())

  @top.mul(other.bottom).compare(other.top.mul(@bottom)) == 0
}

pub fn Fraction.is_below_one(self) -> Bool {
  claim result == (@top.value() < @bottom.value())

  @top.compare(@bottom) < 0
}

// How far it is above or below one. Returns none if it's exactly one.
pub fn Fraction.distance_from_one(self) -> Fraction? {
  difference = @top.checked_sub(@bottom) else @bottom.checked_sub(@top) else never
  Fraction { top: try Positive.of(difference), bottom: @bottom }
}

fn Fraction.divided_out(self) -> big.NatDivision { @top.div_rem(@bottom) else never }

// Returns none if the fraction isn't a whole number.
pub fn Fraction.to_whole(self) -> Positive? {
  claim (result is not none) == @exact().is_whole()
  claim if result is some(number) { @exact().equals(Ratio.whole(number.value())) }

  division = @divided_out()
  if division.remainder.is_zero() { division.quotient } else { none }
}

// "7" or "15/2".
pub spec fn Fraction.written(self) -> [u8] {
  Ratio { top, bottom } = @exact()
  if top % bottom == 0 { decimal(top / bottom) } else { decimal(top) + "/" + decimal(bottom) }
}

// 15/2 as "7 1/2".
pub spec fn Fraction.written_mixed(self) -> [u8] {
  Ratio { top, bottom } = @exact()
  decimal(top / bottom) + " " + decimal(top % bottom) + "/" + decimal(bottom)
}

// It has both a whole part and a remainder.
pub spec fn Fraction.is_mixed(self) -> Bool {
  @top.value() > @bottom.value() and not @exact().is_whole()
}

Fraction is Shown {
  fn text(self) -> Text {
    claim result == @written()

    if @to_whole() is some(number) { "{number}" } else { "{@top}/{@bottom}" }
  }
}

pub fn Fraction.mixed_text(self) -> Text? {
  claim (result is not none) == @is_mixed()
  claim if result is some(text) { text == @written_mixed() }

  division = @divided_out()
  if division.quotient.is_zero() or division.remainder.is_zero() { return none }
  "{division.quotient} {division.remainder}/{@bottom}"
}

// 216/5 as "43.2", and 60 as "60". Returns none if the decimal would never end.
pub fn Fraction.decimal_text(self) -> Text? {
  division = @divided_out()
  if division.remainder.is_zero() { return "{division.quotient}" }

  // Each place cancels a 2 and a 5 from the bottom, which has fewer of either than it has bits.
  places = @bottom.bit_length()
  shifted = division.remainder.mul(Nat.from_u64(10).pow(places)).div_rem(@bottom) else never
  if not shifted.remainder.is_zero() { return none }
  digits = "{shifted.quotient}".pad_start(places, '0')
  "{division.quotient}.{digits.trim_end_chars("0")}"
}
