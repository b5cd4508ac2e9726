// Rates that may depend on the lost gears' tooth counts.
import big { Nat }
import ./counts { Counts, allows, counts_in }
import ./fraction { Fraction, Positive }
import ./need { Need }
import ./product { Product }
import ./ratio { Ratio, multiply_sides, substitute, substitute_both }

// A lost count is known by its gear's position among the lost gears.
pub type Teeth = known(Positive) | lost(Size)

// `scale` is what the rate would be if each lost gear had one tooth.
pub data Rate { scale: Fraction, product: Product }

// The rate's value, if the lost gears have these counts.
pub spec fn Rate.at(self, counts: Counts) -> Ratio { @scale.exact().times(@product.at(counts)) }

pub spec fn Teeth.at(self, counts: Counts) -> Ratio {
  match self {
    :known(number) => Ratio.whole(number.value())
    :lost(gear) => counts.at(gear)
  }
}

// The power of one lost gear's count in these teeth.
pub spec fn Teeth.power(self, gear: Int) -> Int {
  if self is :lost(own) and own == gear { 1 } else { 0 }
}

pub spec fn Rate.gear_count(self) -> Int { @product.gear_count() }

pub spec fn Rate.power(self, gear: Int) -> Int {
  if @product.dependences.get(gear) is some(dependence) { dependence.power() } else { 0 }
}

// Turns an arbor's speed into the number of a gear's teeth that pass in the same time.
pub fn Rate.times(self, teeth: Teeth) -> Rate {
  proved require if teeth is :lost(gear) { gear < @gear_count() and @power(gear) <= 0 }
  claim result.gear_count() == @gear_count()
  claim every gear in 0..@gear_count() { result.power(gear) == @power(gear) + teeth.power(gear) }
  claim every counts: Counts {
    result.at(counts).equals(@at(counts).times(teeth.at(counts)))
  }

  match teeth {
    :known(number) => Rate { ..self, scale: @scale.times(Fraction.whole(number)) }
    :lost(gear) => Rate { ..self, product: @product.with_factor(gear, :proportional) }
  }
}

// The opposite of `times`.
pub fn Rate.over(self, teeth: Teeth) -> Rate {
  proved require if teeth is :lost(gear) { gear < @gear_count() and @power(gear) >= 0 }
  claim result.gear_count() == @gear_count()
  claim every gear in 0..@gear_count() { result.power(gear) == @power(gear) - teeth.power(gear) }
  claim every counts: Counts { result.at(counts).equals(@at(counts).over(teeth.at(counts))) }

  match teeth {
    :known(number) => Rate { ..self, scale: @scale.over(Fraction.whole(number)) }
    :lost(gear) => Rate { ..self, product: @product.with_factor(gear, :inverse) }
  }
}

// The rate depends on a gear that the set leaves unsolved.
pub fn Rate.is_unsolved(self, set: [Positive?]) -> Bool {
  claim result == any gear, count in set { count is none and @product.has(gear) }

  for gear, count in set {
    if count is none and @product.has(gear) { return true }
  }

  false
}

pub fn Rate.value(self, set: [Positive?]) -> Fraction {
  proved require set.size == @gear_count(), not @is_unsolved(set)
  claim every counts: Counts {
    if allows(set, counts) { result.exact().equals(@at(counts)) }
  }

  made = @product.value(set)
  value = @scale.times(made)
  prove every counts: Counts {
    if allows(set, counts) { value.exact().equals(@at(counts)) }
  } by {
    @product.same_with(counts_in(set), counts)
    substitute(made.exact(), @product.at(counts_in(set)), @product.at(counts))
    multiply_sides(made.exact(), @product.at(counts), @scale.exact(), @scale.exact())
  }

  value
}

// What the lost counts have to make for the rate to be the one wanted.
pub fn Rate.need(self, wanted: Fraction) -> Need {
  claim result.product == @product
  claim every counts: Counts { result.holds(counts) == @at(counts).equals(wanted.exact()) }

  need = Need { product: @product, value: wanted.over(@scale) }
  prove every counts: Counts { need.holds(counts) == @at(counts).equals(wanted.exact()) } by {
    substitute(need.value.exact(), wanted.exact().over(@scale.exact()), @product.at(counts))
  }

  need
}

pub spec fn is_need_of(need: Need, rate: Rate, wanted: Fraction) -> Bool {
  need.product == rate.product
    and every counts: Counts { need.holds(counts) == rate.at(counts).equals(wanted.exact()) }
}

// What the lost counts have to make for two rates to be equal.
pub fn Rate.need_to_match(self, other: Rate) -> Need {
  proved require other.gear_count() == @gear_count()
  proved require every gear in 0..@gear_count() { @power(gear) * other.power(gear) >= 0 }
  claim result.gear_count() == @gear_count()
  claim every counts: Counts { result.holds(counts) == @at(counts).equals(other.at(counts)) }

  need = Need { product: @product.over(other.product) else never, value: other.scale.over(@scale) }
  prove every counts: Counts { need.holds(counts) == @at(counts).equals(other.at(counts)) } by {
    substitute_both(
      need.product.at(counts),
      need.value.exact(),
      @product.at(counts).over(other.product.at(counts)),
      other.scale.exact().over(@scale.exact()),
    )
  }

  need
}
