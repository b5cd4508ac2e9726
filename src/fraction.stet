// Exact positive fractions of any size. Directions are kept apart, so nothing here has a sign.
part proofs/fraction

import big { Nat, power }
import ./ratio { Ratio }

pub type Positive = Nat where not it.is_zero()

// Always in lowest terms. The claims below don't rely on that.
pub type Fraction { pub readonly top: Positive, pub readonly bottom: Positive }

pub spec fn Fraction.exact(self) -> Ratio { Ratio { top: @top.value(), bottom: @bottom.value() } }

pub fn Fraction.new(top: Positive, bottom: Positive) -> Fraction {
  claim result.exact().equals(Ratio { top: top.value(), bottom: bottom.value() })

  factor = top.gcd(bottom)
  Fraction { top: divide_exactly(top, factor), bottom: divide_exactly(bottom, factor) }
}

pub fn Fraction.whole(take number: Positive) -> Fraction {
  claim result.exact() == Ratio.whole((old number).value())

  Fraction { top: number, bottom: Nat.from_u64(1) }
}

pub fn Fraction.of(number: u64) -> Fraction {
  require number > 0
  claim result.exact() == Ratio.whole(number)

  Fraction.whole(Nat.from_u64(number))
}

// The library's gcd isn't proved, so this makes sure that cancelling by it loses nothing.
fn divide_exactly(number: Positive, factor: Nat) -> Positive {
  claim factor.value() > 0 and result.value() * factor.value() == number.value()

  division = number.div_rem(factor) else panic("a common factor isn't zero")
  if not division.remainder.is_zero() { panic("a common factor leaves no remainder") }
  division.quotient
}

pub fn Fraction.times(self, other: Fraction) -> Fraction {
  claim result.exact().equals(@exact().times(other.exact()))

  // Cancelling crosswise first is quick when one side is small, as a tooth count is.
  left = Fraction(@top, other.bottom)
  right = Fraction(other.top, @bottom)
  Fraction { top: left.top.mul(right.top), bottom: left.bottom.mul(right.bottom) }
}

pub fn Fraction.inverse(self) -> Fraction {
  claim result.top == @bottom and result.bottom == @top

  Fraction { top: @bottom, bottom: @top }
}

pub fn Fraction.over(self, other: Fraction) -> Fraction {
  claim result.exact().equals(@exact().over(other.exact()))

  @times(other.inverse())
}

pub fn Fraction.equals(self, other: Fraction) -> Bool {
  claim result == @exact().equals(other.exact())

  @top.mul(other.bottom).compare(other.top.mul(@bottom)) == 0
}

pub fn Fraction.is_below_one(self) -> Bool {
  claim result == (@top.value() < @bottom.value())

  @top.compare(@bottom) < 0
}

// How far it is above or below one. Returns none if it's exactly one.
pub fn Fraction.distance_from_one(self) -> Fraction? {
  claim (result is none) == (@top.value() == @bottom.value())
  claim if result is some(distance) {
    distance.top.value() == (@top.value() - @bottom.value()).abs() and distance.bottom == @bottom
  }

  difference = @top.checked_sub(@bottom) else @bottom.checked_sub(@top) else never
  Fraction { top: try Positive.of(difference), bottom: @bottom }
}

fn Fraction.divided_out(self) -> big.NatDivision { @top.div_rem(@bottom) else never }

// Returns none if the fraction isn't a whole number.
pub fn Fraction.to_whole(self) -> Positive? {
  claim (result is not none) == @exact().is_whole()
  claim if result is some(number) { @exact().equals(Ratio.whole(number.value())) }

  division = @divided_out()
  if division.remainder.is_zero() { division.quotient } else { none }
}

// "7" or "15/2".
pub spec fn Fraction.written(self) -> [u8] {
  Ratio { top, bottom } = @exact()
  if top % bottom == 0 { decimal(top / bottom) } else { decimal(top) + "/" + decimal(bottom) }
}

// 15/2 as "7 1/2".
pub spec fn Fraction.written_mixed(self) -> [u8] {
  Ratio { top, bottom } = @exact()
  decimal(top / bottom) + " " + decimal(top % bottom) + "/" + decimal(bottom)
}

// It has both a whole part and a remainder.
pub spec fn Fraction.is_mixed(self) -> Bool {
  @top.value() > @bottom.value() and not @exact().is_whole()
}

Fraction is Shown {
  fn text(self) -> Text {
    claim result == @written()

    if @to_whole() is some(number) { "{number}" } else { "{@top}/{@bottom}" }
  }
}

pub fn Fraction.mixed_text(self) -> Text? {
  claim (result is not none) == @is_mixed()
  claim if result is some(text) { text == @written_mixed() }

  division = @divided_out()
  if division.quotient.is_zero() or division.remainder.is_zero() { return none }
  "{division.quotient} {division.remainder}/{@bottom}"
}

// Its decimal ends.
pub spec fn Fraction.has_decimal(self) -> Bool {
  opaque
  any places: Size { ends_within(@top.value(), @bottom.value(), places) }
}

spec fn ends_within(top: Int, bottom: Int, places: Int) -> Bool {
  bottom > 0 and top * power(10, places) % bottom == 0
}

// The text is exactly this number. It has a point only if it needs one, and no zeros to spare.
pub spec fn Fraction.is_decimal(self, text: [u8]) -> Bool {
  opaque
  Ratio { top, bottom } = @exact()
  if top % bottom == 0 { return text == decimal(top / bottom) }
  any digits: Text {
    text == decimal(top / bottom) + "." + digits
      and are_places_of(digits, top % bottom, bottom)
      and digits.bytes.last() != '0'
  }
}

// After a point, these digits make exactly top/bottom.
spec fn are_places_of(digits: [u8], top: Int, bottom: Int) -> Bool {
  are_digits(digits) and value_of_digits(digits, 10) * bottom == top * power(10, digits.size)
}

spec fn are_digits(text: [u8]) -> Bool {
  every byte in text { '0' <= byte <= '9' }
}

// 216/5 as "43.2", and 60 as "60". Returns none if the decimal would never end.
pub fn Fraction.decimal_text(self) -> Text? {
  claim (result is not none) == @has_decimal()
  claim if result is some(text) { @is_decimal(text) }

  division = @divided_out()
  prove if division.remainder.value() == 0 { ends_within(@top.value(), @bottom.value(), 0) }
  if division.remainder.is_zero() { return "{division.quotient}" }

  // Each place cancels a 2 and a 5 from the bottom, which has fewer of either than it has bits.
  places = @bottom.bit_length()
  proof @ends_if_remainder_does(places)
  digits = try digits_after_point(division.remainder, @bottom, places)
  text = "{division.quotient}.{digits}"
  proof @has_places(text, digits)
  text
}

// Returns none if top/bottom needs more places than these. It leaves off any zeros at the end.
fn digits_after_point(top: Nat, bottom: Positive, places: Size) -> Text? {
  proved require top.value() < bottom.value(), places > 0
  claim (result is not none) == ends_within(top.value(), bottom.value(), places)
  claim if result is some(digits) {
    are_places_of(digits, top.value(), bottom.value()) and digits.bytes.last() != '0'
  }

  shifted = top.mul(Nat.from_u64(10).pow(places)).div_rem(bottom) else never
  if not shifted.remainder.is_zero() { return none }
  padded = "{shifted.quotient}".pad_start(places, '0')
  digits = padded.trim_end_chars("0")
  proof {
    pads_to_places(shifted.quotient.value(), places, top.value(), bottom.value())
    ignores_trailing_zeros(padded, digits.size, top.value(), bottom.value())
  }

  digits
}
