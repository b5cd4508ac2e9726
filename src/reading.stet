// What evaluating a train finds, and the figures that can be read from that.
part proofs/reading

import ./counts { CountSet, Counts, allows, counts_in }
import ./fraction { Fraction }
import ./motion { Motion, are_forced }
import ./need { Need }
import ./rate { Rate, is_need_of }
import ./running { Run }
import ./train { Subject, Train }

// `sets` has every set of counts that fits. If no lost gear has an effect, or none is lost, it has
// one set, with no counts in it.
pub data Reading { motions: List<Motion>, beats_per_hour: Rate, sets: List<CountSet> }

// Returns none if the value depends on an unsolved gear, or differs between the sets.
pub fn Reading.value_of(self, rate: Rate) -> Fraction? {
  proved require @has_sets_of(rate.gear_count())
  claim @has_value(rate, result)

  proof if rate.product.is_one() { @has_fixed_value(rate) }
  if rate.product.is_one() { return rate.scale }
  if rate.is_unsolved(@sets[0]) { return none }
  value = rate.value(@sets[0])
  need = rate.need(value)
  proof @has_value_if_met(rate, value, need)
  if @sets[1..].all(set => need.is_met(set)) { value } else { none }
}

pub spec fn Reading.has_value(self, rate: Rate, found: Fraction?) -> Bool {
  opaque
  (found is none) == @leaves_unknown(rate) and if found is some(value) { @gives(rate, value) }
}

// There's at least one set, and they all have counts for the same ones of this many lost gears.
pub spec fn Reading.has_sets_of(self, gear_count: Int) -> Bool {
  @sets.size > 0 and every set in @sets {
    set.size == gear_count and every gear, count in set { (count is none) == @is_unsolved(gear) }
  }
}

pub spec fn Reading.is_unsolved(self, gear: Int) -> Bool {
  @sets.first() is some(set) and set.get(gear) is some(none)
}

pub spec fn Reading.has_counts(self) -> Bool {
  @sets.first() is some(set) and any count in set { count is not none }
}

// The rate has this value with every set, whatever the unsolved gears' counts are.
pub spec fn Reading.gives(self, rate: Rate, value: Fraction) -> Bool {
  every set in @sets {
    every counts: Counts {
      if allows(set, counts) { value.exact().equals(rate.at(counts)) }
    }
  }
}

pub spec fn Reading.leaves_unknown(self, rate: Rate) -> Bool {
  first = @sets.first() else return true
  (any gear, count in first { count is none and rate.product.has(gear) }) or any set in @sets {
    not rate.at(counts_in(set)).equals(rate.at(counts_in(first)))
  }
}

pub fn Reading.rate_of(self, subject: Subject) -> Rate {
  proved require subject.belongs(@motions.size)
  claim @has_rate(subject, result)

  match subject {
    :beats => @beats_per_hour
    :hand(hand) => @motions[hand.arbor].turns_per_hour
  }
}

pub spec fn Reading.has_rate(self, subject: Subject, rate: Rate) -> Bool {
  match subject {
    :beats => rate == @beats_per_hour
    :hand(hand) => @motions.get(hand.arbor) is some(motion) and rate == motion.turns_per_hour
  }
}

// However the train runs, each arbor's motion and the beat rate are the reading's.
pub spec fn Reading.describes(self, train: Train) -> Bool {
  require train.is_well_formed()

  @motions.size == train.arbors.size and are_forced(train, @motions) and every run: Run {
    if run.suits(train) {
      run.rate_of(train, :beats).equals(@beats_per_hour.at(run.counts))
    }
  }
}

// The sets and the rates are for this train's lost gears. If there are no counts, the rates
// wanted can still be worked out.
pub spec fn Reading.is_reportable(self, train: Train) -> Bool {
  gear_count = train.lost_gears.size
  @motions.size == train.arbors.size
    and @has_sets_of(gear_count)
    and @beats_per_hour.gear_count() == gear_count
    and (every motion in @motions { motion.turns_per_hour.gear_count() == gear_count })
    and (@has_counts() or every wanted in train.wanted { @is_fixed(wanted.subject) })
}

pub spec fn Reading.is_fixed(self, subject: Subject) -> Bool {
  match subject {
    :beats => @beats_per_hour.product.is_one()
    :hand(hand) =>
      @motions.get(hand.arbor) is some(motion) and motion.turns_per_hour.product.is_one()
  }
}
