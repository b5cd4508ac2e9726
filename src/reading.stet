// Evaluates a train. The claims of `evaluate` are the rules in NOTES.md.
part proofs/reading

import ./beats { beat_rate, beats_twice_per_tooth }
import ./conditions { Conditions, is_rate_of }
import ./counts { CountSet, Counts, allows, are_distinct, counts_in, is_listed }
import ./fitting { fits_and_is_in_range, sets_that_fit }
import ./fraction { Fraction }
import ./lost { are_in_range }
import ./motion {
  Jam, Motion, Undriven, all_turn, are_forced, names_unjoined, needs_of_rings, run_at,
  runs_if_all_turn, spread, turns_if_it_runs,
}
import ./need { Need }
import ./rate { Rate, is_need_of }
import ./ratio { Ratio, substitute }
import ./refusal {
  NotWhole, NothingFits, RingConflict, conflicts, is_fraction_needed, refuse_counts,
}
import ./running { Run, fits_only_with, fits_with, has_no_effect, is_all_joined, runs_with }
import ./train { Subject, Train }

// `sets` has every set of counts that fits. If no lost gear has an effect, or none is lost, it has
// one set, with no counts in it.
pub data Reading { motions: List<Motion>, beats_per_hour: Rate, sets: List<CountSet> }

// Returns none if the value depends on an unsolved gear, or differs between the sets.
pub fn Reading.value_of(self, rate: Rate) -> Fraction? {
  proved require @has_sets_of(rate.gear_count())
  claim @has_value(rate, result)

  proof if rate.product.is_one() { @has_fixed_value(rate) }
  if rate.product.is_one() { return rate.scale }
  if rate.is_unsolved(@sets[0]) { return none }
  value = rate.value(@sets[0])
  need = rate.need(value)
  proof @has_value_if_met(rate, value, need)
  if @sets[1..].all(set => need.is_met(set)) { value } else { none }
}

pub spec fn Reading.has_value(self, rate: Rate, found: Fraction?) -> Bool {
  opaque
  (found is none) == @leaves_unknown(rate) and if found is some(value) { @gives(rate, value) }
}

// There's at least one set, and they all have counts for the same ones of this many lost gears.
pub spec fn Reading.has_sets_of(self, gear_count: Int) -> Bool {
  @sets.size > 0 and every set in @sets {
    set.size == gear_count and every gear, count in set { (count is none) == @is_unsolved(gear) }
  }
}

pub spec fn Reading.is_unsolved(self, gear: Int) -> Bool {
  @sets.first() is some(set) and set.get(gear) is some(none)
}

pub spec fn Reading.has_counts(self) -> Bool {
  @sets.first() is some(set) and any count in set { count is not none }
}

// The rate has this value with every set, whatever the unsolved gears' counts are.
pub spec fn Reading.gives(self, rate: Rate, value: Fraction) -> Bool {
  every set in @sets {
    every counts: Counts {
      if allows(set, counts) { value.exact().equals(rate.at(counts)) }
    }
  }
}

pub spec fn Reading.leaves_unknown(self, rate: Rate) -> Bool {
  first = @sets.first() else return true
  (any gear, count in first { count is none and rate.product.has(gear) }) or any set in @sets {
    not rate.at(counts_in(set)).equals(rate.at(counts_in(first)))
  }
}

pub fn Reading.rate_of(self, subject: Subject) -> Rate {
  proved require subject.belongs(@motions.size)
  claim @has_rate(subject, result)

  match subject {
    :beats => @beats_per_hour
    :hand(hand) => @motions[hand.arbor].turns_per_hour
  }
}

pub spec fn Reading.has_rate(self, subject: Subject, rate: Rate) -> Bool {
  match subject {
    :beats => rate == @beats_per_hour
    :hand(hand) => @motions.get(hand.arbor) is some(motion) and rate == motion.turns_per_hour
  }
}

// However the train runs, each arbor's motion and the beat rate are the reading's.
pub spec fn Reading.describes(self, train: Train) -> Bool {
  require train.is_well_formed()

  @motions.size == train.arbors.size and are_forced(train, @motions) and every run: Run {
    if run.suits(train) {
      run.rate_of(train, :beats).equals(@beats_per_hour.at(run.counts))
    }
  }
}

// The sets and the rates are for this train's lost gears. If there are no counts, the rates
// wanted can still be worked out.
pub spec fn Reading.is_reportable(self, train: Train) -> Bool {
  gear_count = train.lost_gears.size
  @motions.size == train.arbors.size
    and @has_sets_of(gear_count)
    and @beats_per_hour.gear_count() == gear_count
    and (every motion in @motions { motion.turns_per_hour.gear_count() == gear_count })
    and (@has_counts() or every wanted in train.wanted { @is_fixed(wanted.subject) })
}

pub spec fn Reading.is_fixed(self, subject: Subject) -> Bool {
  match subject {
    :beats => @beats_per_hour.product.is_one()
    :hand(hand) =>
      @motions.get(hand.arbor) is some(motion) and motion.turns_per_hour.product.is_one()
  }
}

pub fn evaluate(train: Train) -> Reading {
  proved require train.is_well_formed()

  // Rules 2 and 3. The train can run as the reading says, and in no other way.
  claim if succeeds {
    every set in result.sets {
      every counts: Counts {
        if allows(set, counts) { run_at(result.motions, counts).suits(train) }
      }
    }
  }

  claim if succeeds { result.describes(train) }
  claim if fails Undriven { arbor: name } { names_unjoined(train, name) }
  claim if fails Jam { mesh } {
    train.meshes.has(mesh) and every counts: Counts { not runs_with(train, counts) }
  }

  // Rule 4. A set's counts are whole by their type.
  claim if succeeds and result.has_counts() {
    every set in result.sets { fits_and_is_in_range(train, set) }
  }

  // If just one gear is lost, no other number of teeth would do, whole or not.
  claim if succeeds and result.sets is [[some(count)], ..] {
    fits_only_with(train, Ratio.whole(count.value()))
  }

  // Rule 5. No set is left out or repeated, and a clock that could be mended is never turned away.
  claim every counts: Counts {
    if are_in_range(train.lost_gears, counts) and fits_with(train, counts) {
      if succeeds {
        is_listed(result.sets, counts)
      } else {
        fails Undriven { .. } and not is_all_joined(train)
      }
    }
  }

  claim if succeeds { are_distinct(result.sets) }
  claim if fails NothingFits(refusal) { refusal.conditions.are_those_of(train) }
  claim if fails NotWhole(refusal) { is_fraction_needed(train, refusal) }
  claim if fails RingConflict { count } { conflicts(train, count) }

  // Rule 6. A gear that has no effect gets no count and no refusal, and no other gear is left
  // unsolved.
  claim if succeeds {
    every gear, _ in train.lost_gears { result.is_unsolved(gear) == has_no_effect(train, gear) }
  }

  claim if is_all_joined(train)
      and not train.lost_gears.is_empty()
      and (every gear, _ in train.lost_gears { has_no_effect(train, gear) }) {
    succeeds
  }

  claim if succeeds { result.is_reportable(train) }
  claim if fails NotWhole { .. } or fails RingConflict { .. } { train.has_lone_count() }
  claim if fails NothingFits { .. } { not train.has_lone_count() }

  motions = spread(train)
  prove every counts: Counts {
    runs_with(train, counts) == all_turn(train, motions, counts)
      and runs_with(train, counts) == run_at(motions, counts).suits(train)
  } by {
    runs_if_all_turn(train, motions, counts)
  }

  rings = needs_of_rings(train, motions)
  beats_per_hour = beat_rate(train.escape_wheel, motions)
  var reading = Reading { motions, beats_per_hour, sets: [] }
  proof reading.describes_runs(train)
  conditions = Conditions(train, reading.rates_wanted(train), rings)
  reading.sets = sets_that_fit(train, conditions)
  if reading.sets.is_empty() { refuse_counts(train, conditions) }
  reading
}

fn Reading.rates_wanted(self, train: Train) -> List<Rate> {
  proved require train.is_well_formed(), @describes(train)
  claim result.size == train.wanted.size
  claim every index, wanted in train.wanted {
    @has_rate(wanted.subject, result[index]) and is_rate_of(train, wanted.subject, result[index])
  } by {
    @gives_rate(train, wanted.subject, result[index])
  }

  train.wanted.map(wanted => @rate_of(wanted.subject))
}
