// Rates that may depend on the lost gear's tooth count, and solving for that count.
import ./fraction { Fraction, Positive, ratios_chain }

pub type Teeth = known(Positive) | lost

// How a rate changes with the lost gear's count. A path through a train crosses that gear's arbor
// at most once, so the count can multiply a rate, divide it, or do both and cancel out.
pub type Dependence = fixed | proportional | inverse

// `scale` is what the rate would be if the lost gear had one tooth.
pub data Rate { scale: Fraction, dependence: Dependence = :fixed }

// If the lost gear has `count` teeth, the rate's value is top_at(count) / bottom_at(count).
pub spec fn Rate.top_at(self, count: Int) -> Int {
  @scale.top.value() * if @dependence is :proportional { count } else { 1 }
}

pub spec fn Rate.bottom_at(self, count: Int) -> Int {
  @scale.bottom.value() * if @dependence is :inverse { count } else { 1 }
}

// Whether the rate is exactly `value` if the lost gear has `count` teeth.
pub spec fn Rate.gives(self, value: Fraction, count: Int) -> Bool {
  value.is_ratio(@top_at(count), @bottom_at(count))
}

pub spec fn Rate.equals_at(self, other: Rate, count: Int) -> Bool {
  @top_at(count) * other.bottom_at(count) == other.top_at(count) * @bottom_at(count)
}

pub spec fn Teeth.number(self, count: Int) -> Int {
  match self {
    :known(number) => number.value()
    :lost => count
  }
}

// Whether the lost gear may have this many teeth. Until a count is found, it may have any number.
pub spec fn is_possible(teeth: Int, found: Positive?) -> Bool {
  if found is some(count) { teeth == count.value() } else { teeth > 0 }
}

// Turns an arbor's speed into the number of a gear's teeth that pass in the same time.
pub fn Rate.times(self, teeth: Teeth) -> Rate {
  claim every count: Int {
    result.top_at(count) * @bottom_at(count)
      == @top_at(count) * teeth.number(count) * result.bottom_at(count)
  }

  match (teeth, @dependence) {
    (:known(number), _) => Rate { ..self, scale: @scale.times(Fraction.whole(number)) }
    (:lost, :inverse) => Rate { ..self, dependence: :fixed }
    (:lost, :fixed) => Rate { ..self, dependence: :proportional }
    (:lost, :proportional) => panic("the lost gear drives only once along a path")
  }
}

// The opposite of `times`.
pub fn Rate.over(self, teeth: Teeth) -> Rate {
  claim every count: Int {
    result.top_at(count) * teeth.number(count) * @bottom_at(count)
      == @top_at(count) * result.bottom_at(count)
  }

  match (teeth, @dependence) {
    (:known(number), _) => Rate { ..self, scale: @scale.over(Fraction.whole(number)) }
    (:lost, :proportional) => Rate { ..self, dependence: :fixed }
    (:lost, :fixed) => Rate { ..self, dependence: :inverse }
    (:lost, :inverse) => panic("the lost gear is driven only once along a path")
  }
}

// Returns the rate's value, or none if that needs the lost gear's count and there isn't one.
pub fn Rate.value(self, count: Positive?) -> Fraction? {
  claim (result is none) == (count is none and @dependence is not :fixed)
  claim if (result, count) is (some(value), some(teeth)) { @gives(value, teeth.value()) }
  claim if @dependence is :fixed { result == @scale }

  match @dependence {
    :fixed => @scale
    :proportional => @scale.times(Fraction.whole(try count))
    :inverse => @scale.over(Fraction.whole(try count))
  }
}

// At one count, a rate has only one value, however it's written.
pub proof fn Rate.has_one_value(self, value: Fraction, other: Fraction, count: Int) {
  require count > 0, @gives(value, count)
  claim @gives(other, count) == value.is_ratio(other.top.value(), other.bottom.value())

  (a, b) = (value.top.value(), value.bottom.value())
  (c, d) = (other.top.value(), other.bottom.value())
  (e, f) = (@top_at(count), @bottom_at(count))
  if @gives(other, count) { ratios_chain(a, b, e, f, c, d) }
  if value.is_ratio(c, d) { ratios_chain(c, d, a, b, e, f) }
}

// Whether two rates are equal at the lost gear's count or, if there's none, at every count.
pub fn Rate.matches(self, other: Rate, count: Positive?) -> Bool {
  claim every teeth: Int {
    if result and is_possible(teeth, count) { @equals_at(other, teeth) }
  }

  if @dependence == other.dependence { return @scale.equals(other.scale) }

  teeth = count else return false
  (some(mine), some(theirs)) = (@value(count), other.value(count)) else panic("there's a count")
  if not mine.equals(theirs) { return false }
  proof @shares_value(other, mine, theirs, teeth.value())
  true
}

proof fn Rate.shares_value(self, other: Rate, mine: Fraction, theirs: Fraction, count: Int) {
  require @gives(mine, count),
    other.gives(theirs, count),
    mine.is_ratio(theirs.top.value(), theirs.bottom.value())
  claim @equals_at(other, count)

  // This rate is `mine`, which is `theirs`, which is the other rate.
  (top, bottom) = (other.top_at(count), other.bottom_at(count))
  ratios_chain(
    mine.top.value(),
    mine.bottom.value(),
    theirs.top.value(),
    theirs.bottom.value(),
    top,
    bottom,
  )
}

pub type Solution = whole(Positive) | fractional(Fraction) | no_effect

// Finds the lost gear's count at which the rate is the one wanted.
pub fn Rate.solve(self, wanted: Fraction) -> Solution {
  // A count that's found is positive and exact, and no other count would do.
  claim if result is :whole(teeth) { teeth.value() > 0 and @gives(wanted, teeth.value()) }
  claim every count: Int {
    if count > 0 and @gives(wanted, count) {
      match result {
        :whole(teeth) => teeth.value() == count
        :fractional(_) => false
        :no_effect => true
      }
    }
  }

  // A fraction that's refused would give the rate wanted, if a gear could have that many teeth.
  claim if result is :fractional(teeth) {
    if @dependence is :proportional {
      wanted.is_ratio(
        @scale.top.value() * teeth.top.value(),
        @scale.bottom.value() * teeth.bottom.value(),
      )
    } else {
      wanted.is_ratio(
        @scale.top.value() * teeth.bottom.value(),
        @scale.bottom.value() * teeth.top.value(),
      )
    }
  }

  // "No effect" means that any two counts give the same rate. Otherwise no two do.
  claim every one: Int, other: Int {
    if 0 < one < other {
      (result is :no_effect)
        == (@top_at(one) * @bottom_at(other) == @top_at(other) * @bottom_at(one))
    }
  }

  teeth = match @dependence {
    :fixed => return :no_effect
    :proportional => wanted.over(@scale)
    :inverse => @scale.over(wanted)
  }

  proof @differs_at_each_count()
  prove every count: Int { @gives(wanted, count) == teeth.is_ratio(count, 1) } by {
    @is_met_only_at(teeth, wanted, count)
  }

  number = teeth.to_whole() else return :fractional(teeth)
  :whole(number)
}

// The quotient that `solve` works out is the one count that gives the rate wanted.
proof fn Rate.is_met_only_at(self, teeth: Fraction, wanted: Fraction, count: Int) {
  spec upper = wanted.top.value() * @scale.bottom.value()
  spec lower = wanted.bottom.value() * @scale.top.value()

  require match @dependence {
    :fixed => false
    :proportional => teeth.is_ratio(upper, lower)
    :inverse => teeth.is_ratio(lower, upper)
  }

  claim @gives(wanted, count) == teeth.is_ratio(count, 1)

  if @dependence is :proportional {
    teeth.ratios_agree(upper, lower, count)
  } else {
    // A gear that divides the rate has the same quotient, upside down.
    teeth.ratios_agree(lower, upper, count)
  }
}

proof fn Rate.differs_at_each_count(self) {
  require @dependence is not :fixed
  claim every one: Int, other: Int {
    if one < other {
      @top_at(one) * @bottom_at(other) != @top_at(other) * @bottom_at(one)
    }
  } by {
    cases @dependence
  }
}
