// The three ways to refuse a train whose lost gears no counts fit.
part proofs/refusal

import ./conditions { Conditions }
import ./counts { Counts }
import ./fitting { fits_if_met, nothing_fits }
import ./fraction { Fraction, Positive }
import ./need { Need, all_hold }
import ./ratio { Ratio }
import ./running { fits_only_with, fits_with, runs_only_with, runs_with }
import ./train { Train }

// A lone ? would need this many teeth, for a ring to turn or else for the rate wanted.
pub data NotWhole { teeth: Fraction, is_for_ring: Bool }

// The fraction is the one that a ring needs, or else the one that the rate wanted does.
pub spec fn is_fraction_needed(train: Train, refusal: NotWhole) -> Bool {
  require train.is_well_formed()

  teeth = refusal.teeth.exact()
  not teeth.is_whole()
    and refusal.is_for_ring == runs_only_with(train, teeth)
    and (refusal.is_for_ring or fits_only_with(train, teeth))
}

// A ring turns only if a lone ? has this many teeth, and they don't give the rate wanted.
pub data RingConflict { count: Positive }

pub spec fn conflicts(train: Train, count: Positive) -> Bool {
  require train.is_well_formed()

  runs_only_with(train, Ratio.whole(count.value()))
    and every counts: Counts { not fits_with(train, counts) }
}

// No set of counts meets these conditions.
pub data NothingFits { conditions: Conditions }

// Fails with the reason why no counts fit.
pub fn refuse_counts(train: Train, take conditions: Conditions) -> never {
  proved require train.is_well_formed(), conditions.are_those_of(train)
  proved require conditions.have_counts(), nothing_fits(train)
  claim if fails NothingFits(refusal) {
    not train.has_lone_count() and refusal.conditions == old conditions
  }

  claim if fails NotWhole(refusal) {
    train.has_lone_count() and is_fraction_needed(train, refusal)
  }

  claim if fails RingConflict { count } { train.has_lone_count() and conflicts(train, count) }

  if not train.has_lone_count() { fail NothingFits { conditions } }

  // A ring's need comes first, since no other rate wanted could get round it.
  need = (conditions.rings.first() else conditions.needs[0]).upright()
  proof lone_count_is_needed(train, conditions, need)
  count = need.value.to_whole()
    else fail NotWhole { teeth: need.value, is_for_ring: not conditions.rings.is_empty() }

  // A whole count that only the rate needed would have fitted.
  proof lone_count_conflicts(train, need.value.exact(), count)
  fail RingConflict { count }
}
