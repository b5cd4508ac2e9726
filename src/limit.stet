// The most and the least that some lost counts could make, within their ranges.
part proofs/limit

import ./counts { CountSet, Counts, counts_in }
import ./fraction { Fraction, Positive }
import ./lost { LostGear, Range, are_in_range }
import ./need { Need }
import ./product { Dependence, Product }
import ./ratio { Ratio }

pub type Extreme = most | least

// The number is further this way than the other.
pub spec fn Extreme.is_further(self, number: Ratio, other: Ratio) -> Bool {
  match self {
    :most => other.is_below(number)
    :least => number.is_below(other)
  }
}

// The need doesn't name the ?, and goes further than any counts within the ranges do.
pub spec fn is_beyond(need: Need, gears: [LostGear], extreme: Extreme) -> Bool {
  opaque
  (every gear, lost in gears { lost.range is not none or not need.product.has(gear) })
    and every counts: Counts {
      if are_in_range(gears, counts) {
        extreme.is_further(need.value.exact(), need.product.at(counts))
      }
    }
}

// Some counts within the ranges make exactly this limit, and none go further.
pub spec fn is_limit(limit: Ratio, product: Product, gears: [LostGear], extreme: Extreme) -> Bool {
  opaque
  (any counts: Counts {
    are_in_range(gears, counts) and limit.equals(product.at(counts))
  })
    and every counts: Counts {
      if are_in_range(gears, counts) { not extreme.is_further(product.at(counts), limit) }
    }
}

// Returns the most or the least that the need's counts could make, or none unless it's beyond that.
pub fn limit_passed(need: Need, gears: [LostGear], extreme: Extreme) -> Fraction? {
  proved require need.gear_count() == gears.size
  claim (result is not none) == is_beyond(need, gears, extreme)
  claim if result is some(limit) { is_limit(limit.exact(), need.product, gears, extreme) }

  set = try furthest_set(need.product, gears, extreme)
  proof settles_limit(set, need, gears, extreme)

  // These are compared before cancelling, which is only worth doing for a limit that is shown.
  (made, needed) = need.sides(set)
  is_passed = match extreme {
    :most => needed.compare(made) > 0
    :least => needed.compare(made) < 0
  }

  if not is_passed { return none }
  need.product.value(set)
}

// The counts within the ranges that take the product furthest. Returns none if it has the ?.
fn furthest_set(product: Product, gears: [LostGear], extreme: Extreme) -> CountSet? {
  proved require product.gear_count() == gears.size
  claim (result is none) == any gear, lost in gears { lost.range is none and product.has(gear) }
  claim if result is some(set) {
    set.size == gears.size and is_furthest(set, product, gears, extreme)
  }

  var set: CountSet = []
  for gear, lost in gears {
    if lost.range is none and product.has(gear) { return none }
    set.push(lost.range.map(range => furthest_count(range, product.dependences[gear], extreme)))
  }

  set
}

fn furthest_count(range: Range, dependence: Dependence, extreme: Extreme) -> Positive {
  match (extreme, dependence) {
    (:most, :proportional) | (:least, :inverse) => range.high
    else => range.low
  }
}
