// Finds the sets of counts that fit a train.
part proofs/fitting

import ./conditions { Conditions, is_rate_of }
import ./counts { CountSet, Counts, allows, are_distinct, counts_in, is_listed }
import ./fraction { Positive }
import ./lost { are_in_range }
import ./need { all_hold, depend_on, hold_alike }
import ./rate { Rate }
import ./ratio { Ratio, multiply_sides, substitute_both }
import ./running {
  Run, are_whole, fits_only_with, fits_with, give_same_rates, has_no_effect, runs_with,
}
import ./search { is_solution, sets_that_meet }
import ./train { Subject, Train }

// Returns every set of counts that fits. If no count could change a rate or jam a ring, it returns
// one set with no counts in it, whether or not the rates are the ones wanted.
pub fn sets_that_fit(train: Train, conditions: Conditions) -> List<CountSet> {
  proved require train.is_well_formed(), conditions.are_those_of(train)
  claim if result.size > 0 { are_answers(train, conditions.rates, result) }
  claim if result.size == 0 {
    conditions.have_counts() and has_effect(train) and nothing_fits(train)
  }

  if not conditions.have_counts() {
    unsolved = List<Positive?>.filled(train.lost_gears.size, none)
    proof answer_without_counts(train, conditions, unsolved)
    return [unsolved]
  }

  sets = sets_that_meet(conditions.needs, train.lost_gears)
  proof answer_with_counts(train, conditions, sets)
  sets
}

pub spec fn has_effect(train: Train) -> Bool {
  require train.is_well_formed()

  any gear, _ in train.lost_gears { not has_no_effect(train, gear) }
}

pub spec fn nothing_fits(train: Train) -> Bool {
  require train.is_well_formed()

  every counts: Counts {
    not (are_in_range(train.lost_gears, counts) and fits_with(train, counts))
  }
}

// All that `evaluate` claims of its sets.
pub spec fn are_answers(train: Train, rates: [Rate], sets: [CountSet]) -> Bool {
  require train.is_well_formed()

  sets.size > 0
    and are_distinct(sets)
    and (every set in sets { is_answer(train, set) })
    and (every counts: Counts {
      if are_in_range(train.lost_gears, counts) and fits_with(train, counts) {
        is_listed(sets, counts)
      }
    })
    and if any count in sets[0] { count is not none } {
      (every set in sets { fits_and_is_in_range(train, set) })
        and if sets[0] is [some(count)] { fits_only_with(train, Ratio.whole(count.value())) }
    } else {
      every rate in rates { rate.product.is_one() }
    }
}

// The train runs with the set, which has counts for just the gears that have an effect.
pub spec fn is_answer(train: Train, set: [Positive?]) -> Bool {
  require train.is_well_formed()

  set.size == train.lost_gears.size
    and (every gear, count in set { (count is none) == has_no_effect(train, gear) })
    and every counts: Counts {
      if allows(set, counts) { runs_with(train, counts) }
    }
}

// Each of the set's counts is within its gear's range. Whatever the unsolved gears have, the train
// runs with them, and keeps every rate wanted.
pub spec fn fits_and_is_in_range(train: Train, set: [Positive?]) -> Bool {
  opaque

  require train.is_well_formed()

  (every gear, lost in train.lost_gears {
    if set.get(gear) is some(some(count)) and lost.range is some(range) { range.has(count.value()) }
  })
    and every counts: Counts {
      if allows(set, counts) { fits_with(train, counts) }
    }
}
