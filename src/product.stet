// Some of the lost counts multiplied together and divided by others, as in wheel / pinion.
part proofs/product

import big { Nat }
import ./counts { Counts, counts_in, teeth_or_one }
import ./fraction { Fraction, Positive }
import ./ratio {
  Ratio, equal_together, multiply_crosswise, multiply_quotients, multiply_sides, multiply_within,
}

// How a rate changes with one lost gear's count. A path through a train crosses that gear's arbor
// at most once, so the count can multiply a rate, divide it, or do both and cancel out.
pub type Dependence = fixed | proportional | inverse

// The power of the count in a rate.
pub spec fn Dependence.power(self) -> Int {
  match self {
    :fixed => 0
    :proportional => 1
    :inverse => -1
  }
}

// What a count of this many teeth multiplies a rate by.
pub spec fn Dependence.at(self, teeth: Ratio) -> Ratio {
  match self {
    :fixed => Ratio.whole(1)
    :proportional => teeth
    :inverse => Ratio { top: teeth.bottom, bottom: teeth.top }
  }
}

// Returns none if the product would have the count squared.
fn Dependence.times(self, other: Dependence) -> Dependence? {
  claim (result is none) == (@power() * other.power() > 0)
  claim if result is some(product) { product.power() == @power() + other.power() }

  match (self, other) {
    (_, :fixed) => self
    (:fixed, _) => other
    (:proportional, :inverse) | (:inverse, :proportional) => :fixed
    (:proportional, :proportional) | (:inverse, :inverse) => none
  }
}

// Returns none if the quotient would have the count squared.
pub fn Dependence.over(self, other: Dependence) -> Dependence? {
  claim (result is none) == (@power() * other.power() < 0)
  claim if result is some(quotient) { quotient.power() == @power() - other.power() }

  match (self, other) {
    (_, :fixed) => self
    (:fixed, :proportional) => :inverse
    (:fixed, :inverse) => :proportional
    (:proportional, :proportional) | (:inverse, :inverse) => :fixed
    (:proportional, :inverse) | (:inverse, :proportional) => none
  }
}

// It has a dependence for each lost gear.
pub data Product { dependences: List<Dependence> }

// The number of lost gears, including those that the product doesn't have.
pub fn Product.gear_count(self) -> Size { @dependences.size }

pub spec fn Product.at(self, counts: Counts) -> Ratio {
  opaque
  @up_to(@gear_count(), counts)
}

// The product over just the gears before `end`.
pub spec fn Product.up_to(self, end: Int, counts: Counts) -> Ratio {
  require 0 <= end <= @gear_count()

  if end == 0 { return Ratio.whole(1) }
  @up_to(end - 1, counts).times(@factor(end - 1, counts))
}

pub spec fn Product.factor(self, gear: Int, counts: Counts) -> Ratio {
  require 0 <= gear < @gear_count()

  @dependences[gear].at(counts.at(gear))
}

// The counts are equal for each gear that the product has, apart from `except`.
pub spec fn Product.sees_alike(self, one: Counts, other: Counts, except: Size?) -> Bool {
  every gear, dependence in @dependences {
    dependence is :fixed or except == gear or one.at(gear).equals(other.at(gear))
  }
}

// The product of none of the counts.
pub fn Product.one(gear_count: Size) -> Product {
  claim result.gear_count() == gear_count and result.is_one()
  claim every counts: Counts { result.at(counts) == Ratio.whole(1) } by {
    result.is_always_one(counts)
  }

  Product { dependences: List.filled(gear_count, Dependence.fixed) }
}

pub fn Product.is_one(self) -> Bool { @dependences.all(dependence => dependence is :fixed) }

pub fn Product.has(self, gear: Int) -> Bool {
  @dependences.get(gear) is some(:proportional) | some(:inverse)
}

// The first gear whose count is in the product, or none if it has no counts.
pub fn Product.first_gear(self) -> Size? {
  claim (result is none) == @is_one()
  claim if result is some(first) {
    @has(first) and every gear in 0..first { not @has(gear) }
  }

  @dependences.find_where(dependence => dependence is not :fixed)
}

// Multiplies by one gear's count if `extra` is :proportional, and divides by it if that's :inverse.
pub fn Product.with_factor(self, gear: Size, extra: Dependence) -> Product {
  proved require gear < @gear_count(), @dependences[gear].power() * extra.power() <= 0
  claim result.gear_count() == @gear_count()
  claim every other, dependence in result.dependences {
    dependence.power()
      == @dependences[other].power() + if other == gear { extra.power() } else { 0 }
  }

  claim every counts: Counts {
    result.at(counts).equals(@at(counts).times(extra.at(counts.at(gear))))
  }

  var product = self
  product.dependences[gear] = @dependences[gear].times(extra) else never
  prove every counts: Counts {
    product.at(counts).equals(@at(counts).times(extra.at(counts.at(gear))))
  } by {
    differ_by_factor(product, counts, self, counts, gear, @gear_count())
    multiply_factor(
      product.at(counts),
      @at(counts),
      product.factor(gear, counts),
      @factor(gear, counts),
      extra.at(counts.at(gear)),
    )
  }

  product
}

// Returns none if the quotient would have some count squared.
pub fn Product.over(self, other: Product) -> Product? {
  proved require other.gear_count() == @gear_count()
  claim (result is none)
    == any gear, mine in @dependences { mine.power() * other.dependences[gear].power() < 0 }

  claim if result is some(quotient) { quotient.is_quotient(self, other) }
  claim every counts: Counts {
    if result is some(quotient) {
      quotient.at(counts).equals(@at(counts).over(other.at(counts)))
    }
  } by {
    if result is some(quotient) {
      quotient.is_quotient_up_to(self, other, @gear_count(), counts)
    }
  }

  var dependences = List<Dependence>()
  for gear, mine in @dependences { dependences.push(try mine.over(other.dependences[gear])) }

  Product { dependences }
}

pub spec fn Product.is_quotient(self, top: Product, bottom: Product) -> Bool {
  @gear_count() == top.gear_count() == bottom.gear_count()
    and every gear, dependence in @dependences {
      dependence.power() == top.dependences[gear].power() - bottom.dependences[gear].power()
    }
}

// The top, for the counts that multiply, or the bottom, for those that divide.
pub spec fn term(ratio: Ratio, side: Dependence) -> Int {
  if side is :proportional { ratio.top } else { ratio.bottom }
}

// Multiplies `factor` by the counts on one side of the product. It skips a gear that has none.
pub fn Product.multiply(self, side: Dependence, set: [Positive?], factor: Positive) -> Positive {
  proved require set.size == @gear_count(), side is not :fixed
  claim result.value() == factor.value() * term(@at(counts_in(set)), side)

  // This is the search's inner loop, so counts are gathered in `small` for as long as they fit.
  var large = copy factor, small: u64 = 1
  for gear, dependence in @dependences {
    invariant large.value() * small == factor.value() * term(@up_to(gear, counts_in(set)), side)

    proof @term_grows(side, set, gear)
    if dependence == side and set[gear] is some(count) {
      if count.to_u64() is some(number) and small.checked_mul(number) is some(gathered) {
        small = gathered
      } else {
        large = large.mul(count)
      }
    }
  }

  large.mul(Nat.from_u64(small))
}

// What the set's counts make. It skips a gear that has none.
pub fn Product.value(self, set: [Positive?]) -> Fraction {
  proved require set.size == @gear_count()
  claim result.exact().equals(@at(counts_in(set)))

  one = Nat.from_u64(1)
  Fraction(@multiply(:proportional, set, one), @multiply(:inverse, set, one))
}
