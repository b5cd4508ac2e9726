// The most and the least that some lost counts could make, within their ranges.
import ./counts { Counts }
import ./lost { LostGear, are_in_range }
import ./need { Need }
import ./product { Product }
import ./ratio { Ratio }

pub type Extreme = most | least

// The number is further this way than the other.
pub spec fn Extreme.is_further(self, number: Ratio, other: Ratio) -> Bool {
  match self {
    :most => other.is_below(number)
    :least => number.is_below(other)
  }
}

// The need doesn't name the ?, and goes further than any counts within the ranges do.
pub spec fn is_beyond(need: Need, gears: [LostGear], extreme: Extreme) -> Bool {
  opaque
  (every gear, lost in gears { lost.range is not none or not need.product.has(gear) })
    and every counts: Counts {
      if are_in_range(gears, counts) {
        extreme.is_further(need.value.exact(), need.product.at(counts))
      }
    }
}

// Some counts within the ranges make exactly this limit, and none go further.
pub spec fn is_limit(limit: Ratio, product: Product, gears: [LostGear], extreme: Extreme) -> Bool {
  opaque
  (any counts: Counts {
    are_in_range(gears, counts) and limit.equals(product.at(counts))
  })
    and every counts: Counts {
      if are_in_range(gears, counts) { not extreme.is_further(product.at(counts), limit) }
    }
}
