// Evaluates a train. The claims of `evaluate` are rules 2 to 6 in NOTES.md, and they're exact, as
// rule 1 asks. Rules 7 to 9 are about what's said, so wording.stet states them.
part proofs/evaluation

import ./beats { beat_rate, beats_twice_per_tooth }
import ./conditions { Conditions, is_rate_of }
import ./counts { Counts, allows, are_distinct, is_listed }
import ./fitting { fits_and_is_in_range, sets_that_fit }
import ./lost { are_in_range }
import ./motion {
  Jam, Undriven, all_turn, are_forced, names_unjoined, needs_of_rings, run_at, runs_if_all_turn,
  spread, turns_if_it_runs,
}
import ./rate { Rate }
import ./ratio { Ratio, substitute }
import ./reading { Reading }
import ./refusal {
  NotWhole, NothingFits, RingConflict, conflicts, is_fraction_needed, refuse_counts,
}
import ./running { Run, fits_only_with, fits_with, has_no_effect, is_all_joined, runs_with }
import ./train { Subject, Train }

pub fn evaluate(train: Train) -> Reading {
  proved require train.is_well_formed()

  // Rules 2 and 3. The train can run as the reading says, and in no other way.
  claim if succeeds {
    every set in result.sets {
      every counts: Counts {
        if allows(set, counts) { run_at(result.motions, counts).suits(train) }
      }
    }
  }

  claim if succeeds { result.describes(train) }
  claim if fails Undriven { arbor: name } { names_unjoined(train, name) }
  claim if fails Jam { mesh } {
    train.meshes.has(mesh) and every counts: Counts { not runs_with(train, counts) }
  }

  // Rule 4. A set's counts are whole by their type.
  claim if succeeds and result.has_counts() {
    every set in result.sets { fits_and_is_in_range(train, set) }
  }

  // If just one gear is lost, no other number of teeth would do, whole or not.
  claim if succeeds and result.sets is [[some(count)], ..] {
    fits_only_with(train, Ratio.whole(count.value()))
  }

  // Rule 5. No set is left out or repeated, and a clock that could be mended is never turned away.
  claim every counts: Counts {
    if are_in_range(train.lost_gears, counts) and fits_with(train, counts) {
      if succeeds {
        is_listed(result.sets, counts)
      } else {
        fails Undriven { .. } and not is_all_joined(train)
      }
    }
  }

  claim if succeeds { are_distinct(result.sets) }
  claim if fails NothingFits(refusal) { refusal.conditions.are_those_of(train) }
  claim if fails NotWhole(refusal) { is_fraction_needed(train, refusal) }
  claim if fails RingConflict { count } { conflicts(train, count) }

  // Rule 6. A gear that has no effect gets no count and no refusal, and no other gear is left
  // unsolved.
  claim if succeeds {
    every gear, _ in train.lost_gears { result.is_unsolved(gear) == has_no_effect(train, gear) }
  }

  claim if is_all_joined(train)
      and not train.lost_gears.is_empty()
      and (every gear, _ in train.lost_gears { has_no_effect(train, gear) }) {
    succeeds
  }

  claim if succeeds { result.is_reportable(train) }
  claim if fails NotWhole { .. } or fails RingConflict { .. } { train.has_lone_count() }
  claim if fails NothingFits { .. } { not train.has_lone_count() }

  motions = spread(train)
  prove every counts: Counts {
    runs_with(train, counts) == all_turn(train, motions, counts)
      and runs_with(train, counts) == run_at(motions, counts).suits(train)
  } by {
    runs_if_all_turn(train, motions, counts)
  }

  rings = needs_of_rings(train, motions)
  beats_per_hour = beat_rate(train.escape_wheel, motions)
  var reading = Reading { motions, beats_per_hour, sets: [] }
  proof describes_runs(reading, train)
  conditions = Conditions(train, own_rates(train, reading), rings)
  reading.sets = sets_that_fit(train, conditions)
  if reading.sets.is_empty() { refuse_counts(train, conditions) }
  reading
}

// The train's own rate for each that's wanted.
fn own_rates(train: Train, reading: Reading) -> List<Rate> {
  proved require train.is_well_formed(), reading.describes(train)
  claim result.size == train.wanted.size
  claim every index, wanted in train.wanted {
    reading.has_rate(wanted.subject, result[index])
      and is_rate_of(train, wanted.subject, result[index])
  } by {
    gives_rate(reading, train, wanted.subject, result[index])
  }

  train.wanted.map(wanted => reading.rate_of(wanted.subject))
}
