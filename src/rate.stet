// Rates that may depend on the lost gear's tooth count, and solving for that count.
import ./fraction { Fraction, Positive }
import ./ratio { Ratio, multiply_sides, substitute, substitute_both }

pub type Teeth = known(Positive) | lost

// How a rate changes with the lost gear's count. A path through a train crosses that gear's arbor
// at most once, so the count can multiply a rate, divide it, or do both and cancel out.
pub type Dependence = fixed | proportional | inverse

// The power of the count in a rate.
pub spec fn Dependence.power(self) -> Int {
  match self {
    :fixed => 0
    :proportional => 1
    :inverse => -1
  }
}

// `scale` is what the rate would be if the lost gear had one tooth.
pub data Rate { scale: Fraction, dependence: Dependence = :fixed }

// The rate's value, if the lost gear has `count` teeth.
pub spec fn Rate.at(self, count: Ratio) -> Ratio {
  match @dependence {
    :fixed => @scale.exact()
    :proportional => @scale.exact().times(count)
    :inverse => @scale.exact().over(count)
  }
}

pub spec fn Teeth.at(self, count: Ratio) -> Ratio {
  match self {
    :known(number) => Ratio.whole(number.value())
    :lost => count
  }
}

// Whether the lost gear may have this many teeth. Until a count is found, it may have any number.
pub spec fn is_possible(teeth: Ratio, found: Fraction?) -> Bool {
  if found is some(count) { teeth.equals(count.exact()) } else { true }
}

// It doesn't matter how the count is written.
pub proof fn Rate.same_at(self, count: Ratio, same: Ratio) {
  require count.equals(same)
  claim @at(count).equals(@at(same))
}

// Turns an arbor's speed into the number of a gear's teeth that pass in the same time.
pub fn Rate.times(self, teeth: Teeth) -> Rate {
  proved require not (teeth is :lost and @dependence is :proportional)
  claim every count: Ratio { result.at(count).equals(@at(count).times(teeth.at(count))) }

  match (teeth, @dependence) {
    (:known(number), _) => Rate { ..self, scale: @scale.times(Fraction.whole(number)) }
    (:lost, :inverse) => Rate { ..self, dependence: :fixed }
    (:lost, :fixed) => Rate { ..self, dependence: :proportional }
    (:lost, :proportional) => never
  }
}

// The opposite of `times`.
pub fn Rate.over(self, teeth: Teeth) -> Rate {
  proved require not (teeth is :lost and @dependence is :inverse)
  claim every count: Ratio { result.at(count).equals(@at(count).over(teeth.at(count))) }

  match (teeth, @dependence) {
    (:known(number), _) => Rate { ..self, scale: @scale.over(Fraction.whole(number)) }
    (:lost, :proportional) => Rate { ..self, dependence: :fixed }
    (:lost, :fixed) => Rate { ..self, dependence: :inverse }
    (:lost, :inverse) => never
  }
}

// Returns the rate's value, or none if that needs the lost gear's count and there isn't one.
pub fn Rate.value(self, count: Fraction?) -> Fraction? {
  claim (result is none) == (count is none and @dependence is not :fixed)
  claim if @dependence is :fixed { result == @scale }
  claim every teeth: Ratio {
    if result is some(value) and is_possible(teeth, count) { value.exact().equals(@at(teeth)) }
  }

  if @dependence is :fixed { return @scale }
  found = try count
  value = if @dependence is :proportional { @scale.times(found) } else { @scale.over(found) }
  prove every teeth: Ratio {
    if is_possible(teeth, count) { value.exact().equals(@at(teeth)) }
  } by {
    @same_at(teeth, found.exact())
    substitute(value.exact(), @at(found.exact()), @at(teeth))
  }

  value
}

// Whether two rates are equal at the lost gear's count or, if there's none, at every count.
pub fn Rate.matches(self, other: Rate, count: Fraction?) -> Bool {
  proved require count is not none or @dependence == other.dependence
  claim every teeth: Ratio {
    if is_possible(teeth, count) { result == @at(teeth).equals(other.at(teeth)) }
  }

  if @dependence == other.dependence {
    prove every teeth: Ratio {
      @scale.exact().equals(other.scale.exact()) == @at(teeth).equals(other.at(teeth))
    } by {
      factor = if @dependence is :proportional { teeth } else { Ratio.whole(1).over(teeth) }
      multiply_sides(@scale.exact(), other.scale.exact(), factor, factor)
    }

    return @scale.equals(other.scale)
  }

  (some(mine), some(theirs)) = (@value(count), other.value(count)) else never
  prove every teeth: Ratio {
    if is_possible(teeth, count) {
      mine.exact().equals(theirs.exact()) == @at(teeth).equals(other.at(teeth))
    }
  } by {
    substitute_both(mine.exact(), theirs.exact(), @at(teeth), other.at(teeth))
  }

  mine.equals(theirs)
}

pub type Solution = whole(Positive) | fractional(Fraction) | no_effect

pub spec fn Solution.allows(self, count: Ratio) -> Bool {
  match self {
    :whole(teeth) => count.equals(Ratio.whole(teeth.value()))
    :fractional(teeth) => count.equals(teeth.exact())
    :no_effect => true
  }
}

// The number of teeth that was reached, whether or not it's whole.
pub fn Solution.teeth(self) -> Fraction? {
  claim every count: Ratio { is_possible(count, result) == @allows(count) }

  match self {
    :whole(count) => Fraction.whole(count)
    :fractional(teeth) => teeth
    :no_effect => none
  }
}

// Finds the lost gear's count at which the rate is the one wanted.
pub fn Rate.solve(self, wanted: Fraction) -> Solution {
  // The number of teeth that's reached gives the rate wanted, and no other number does.
  claim if result is :whole(teeth) { @is_met_only_at(Ratio.whole(teeth.value()), wanted) }
  claim if result is :fractional(teeth) {
    @is_met_only_at(teeth.exact(), wanted) and not teeth.exact().is_whole()
  }

  // "No effect" means that any two counts give the same rate. Otherwise no two do.
  claim (result is :no_effect) == (@dependence is :fixed)
  claim every one: Ratio, other: Ratio {
    if not one.equals(other) { (result is :no_effect) == @at(one).equals(@at(other)) }
  } by {
    @differs_at_each_count(one, other)
  }

  teeth = match @dependence {
    :fixed => return :no_effect
    :proportional => wanted.over(@scale)
    :inverse => @scale.over(wanted)
  }

  prove @is_met_only_at(teeth.exact(), wanted) by { @is_met_by_quotient(teeth.exact(), wanted) }
  number = teeth.to_whole() else return :fractional(teeth)
  prove every count: Ratio {
    count.equals(teeth.exact()) == count.equals(Ratio.whole(number.value()))
  }

  :whole(number)
}

pub spec fn Rate.is_met_only_at(self, teeth: Ratio, wanted: Fraction) -> Bool {
  every count: Ratio { @at(count).equals(wanted.exact()) == count.equals(teeth) }
}

// The quotient that `solve` works out is the one count that gives the rate wanted.
proof fn Rate.is_met_by_quotient(self, teeth: Ratio, wanted: Fraction) {
  spec quotient = if @dependence is :proportional {
    wanted.exact().over(@scale.exact())
  } else {
    @scale.exact().over(wanted.exact())
  }

  require @dependence is not :fixed, teeth.equals(quotient)

  claim @is_met_only_at(teeth, wanted)

  prove every count: Ratio { @at(count).equals(wanted.exact()) == count.equals(teeth) } by {
    substitute(teeth, quotient, count)
  }
}

pub proof fn Rate.differs_at_each_count(self, one: Ratio, other: Ratio) {
  claim @at(one).equals(@at(other)) == (@dependence is :fixed or one.equals(other))

  scale = @scale.exact()
  if @dependence is :proportional { multiply_sides(one, other, scale, scale) }
  if @dependence is :inverse {
    multiply_sides(Ratio.whole(1).over(one), Ratio.whole(1).over(other), scale, scale)
  }
}
