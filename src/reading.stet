// Evaluates a train. The claims of `evaluate` are the rules in NOTES.md.
part proofs/reading

import big { Nat }
import ./fraction { Fraction, Positive }
import ./motion {
  Jam, Motion, Undriven, all_turn, are_forced, carries, check_meshes, count_for_rings,
  depends_one_way, follows_drive, names_unjoined, run_at, runs_if_all_turn, spread,
  turns_if_it_runs,
}
import ./rate { Rate, Solution }
import ./ratio { Ratio, multiply_sides, substitute, substitute_both }
import ./running {
  Run, fits_only_with, fits_with, has_no_effect, is_all_joined, runs_only_with, runs_with,
}
import ./train { Gear, Subject, Train, Wanted }

// `count` is the lost gear's, if one was found.
pub data Reading { motions: List<Motion>, beats_per_hour: Rate, count: Positive? }

// Returns none if the value depends on a count that wasn't found.
pub fn Reading.value_of(self, rate: Rate) -> Fraction? {
  claim if result is some(value) { @gives(rate, value) }
  claim (result is none) == @leaves_unknown(rate)

  rate.value(@count.map(count => Fraction.whole(count)))
}

// The rate has this value at the count that was found or, if there's none, at every count.
pub spec fn Reading.gives(self, rate: Rate, value: Fraction) -> Bool {
  every count: Ratio {
    if allows(@count, count) { value.exact().equals(rate.at(count)) }
  }
}

pub spec fn Reading.leaves_unknown(self, rate: Rate) -> Bool {
  @count is none and rate.dependence is not :fixed
}

pub fn Reading.rate_of(self, subject: Subject) -> Rate {
  proved require subject.belongs(@motions.size)
  claim @has_rate(subject, result)

  match subject {
    :beats => @beats_per_hour
    :hand(hand) => @motions[hand.arbor].turns_per_hour
  }
}

pub spec fn Reading.has_rate(self, subject: Subject, rate: Rate) -> Bool {
  match subject {
    :beats => rate == @beats_per_hour
    :hand(hand) => @motions.get(hand.arbor) is some(motion) and rate == motion.turns_per_hour
  }
}

// However the train runs, each arbor's motion and the beat rate are the reading's.
pub spec fn Reading.describes(self, train: Train) -> Bool {
  require train.is_well_formed()

  @motions.size == train.arbors.size and are_forced(train, @motions) and every run: Run {
    if run.suits(train) {
      run.rate_of(train, :beats).equals(@beats_per_hour.at(run.count))
    }
  }
}

// Only a lost gear has a count, and without one, the rate that's wanted can still be worked out.
pub spec fn Reading.is_reportable(self, train: Train) -> Bool {
  @motions.size == train.arbors.size
    and (@count is none or train.lost_gear is not none)
    and if @count is none and train.wanted is some(wanted) { @is_fixed(wanted.subject) }
}

pub spec fn Reading.is_fixed(self, subject: Subject) -> Bool {
  match subject {
    :beats => @beats_per_hour.dependence is :fixed
    :hand(hand) =>
      @motions.get(hand.arbor) is some(motion) and motion.turns_per_hour.dependence is :fixed
  }
}

// The lost gear would need this many teeth.
pub data NotWhole { teeth: Fraction }

// A ring turns only if the lost gear has this many teeth, and they don't give the rate wanted.
pub data RingConflict { count: Positive }

pub fn evaluate(train: Train) -> Reading {
  proved require train.is_well_formed()

  // Rules 2 and 3. The train can run as the reading says, and in no other way.
  claim every teeth: Ratio {
    if succeeds and allows(result.count, teeth) { run_at(result.motions, teeth).suits(train) }
  }

  claim if succeeds { result.describes(train) }
  claim if fails Undriven { arbor: name } { names_unjoined(train, name) }
  claim if fails Jam { mesh } {
    train.meshes.has(mesh) and every count: Ratio { not runs_with(train, count) }
  }

  // Rule 4.
  claim if succeeds and result.count is some(count) {
    fits_only_with(train, Ratio.whole(count.value()))
  }

  // Rule 5. The fraction is the one that the rate wanted needs, or else the one that a ring does.
  claim if fails NotWhole { teeth } {
    not teeth.exact().is_whole()
      and (fits_only_with(train, teeth.exact()) or runs_only_with(train, teeth.exact()))
  }

  claim if fails RingConflict { count: teeth } {
    runs_only_with(train, Ratio.whole(teeth.value()))
      and every count: Ratio { not fits_with(train, count) }
  }

  // Whatever the reason, a clock that could be mended is never turned away.
  claim every count: Ratio {
    if is_all_joined(train) and count.is_whole() and fits_with(train, count) { succeeds }
  }

  // Rule 6. A gear that has no effect gets no count and no refusal, and no other gear is left
  // unsolved.
  claim if train.wanted is some(wanted) and is_all_joined(train) {
    has_no_effect(train, wanted.subject) == (succeeds and result.count is none)
  }

  claim if succeeds { result.is_reportable(train) }
  claim if fails NotWhole { .. } or fails RingConflict { .. } { train.lost_gear is not none }

  motions = spread(train)

  // A gear that has no effect can have one tooth or two, so no ring fixes its count.
  prove if train.wanted is some(wanted) and has_no_effect(train, wanted.subject) {
    runs_with(train, Ratio.whole(1)) and runs_with(train, Ratio.whole(2))
  }

  forced = count_that_runs(train, motions)
  beats_per_hour = beat_rate(train.escape_wheel, motions)
  var reading = Reading { motions, beats_per_hour, count: forced }
  proof reading.describes_runs(train)
  prove every count: Ratio {
    runs_with(train, count) == run_at(reading.motions, count).suits(train)
  } by {
    runs_if_all_turn(train, reading.motions, count)
  }

  if train.wanted is some(wanted) {
    rate = reading.rate_of(wanted.subject)
    prove every count: Ratio {
      fits_with(train, count) == meets(rate, wanted.per_hour, forced, count)
    } by {
      reading.fits_if_met(train, wanted, rate, count)
    }

    proof if forced is none { reading.no_effect_if_fixed(train, wanted.subject, rate) }
    reading.count = find_count(rate, wanted.per_hour, forced)
  }

  reading
}

// Returns the only count with which the train can run, or none if it runs with any.
fn count_that_runs(train: Train, motions: [Motion]) -> Positive? {
  proved require train.is_well_formed(), depends_one_way(train, motions)
  proved require follows_drive(train, motions), are_forced(train, motions)
  claim if succeeds {
    every count: Ratio { runs_with(train, count) == allows(result, count) }
  }

  claim if fails Jam { mesh } {
    train.meshes.has(mesh) and every count: Ratio { not runs_with(train, count) }
  }

  claim if fails NotWhole { teeth } {
    not teeth.exact().is_whole() and runs_only_with(train, teeth.exact())
  }

  claim if train.lost_gear is none { (succeeds and result is none) or fails Jam { .. } }

  prove every count: Ratio { runs_with(train, count) == all_turn(train, motions, count) } by {
    runs_if_all_turn(train, motions, count)
  }

  ring = count_for_rings(train, motions)

  // A jam comes first, since a fraction is only worth showing if the train would turn with it.
  check_meshes(train, motions, ring.teeth())
  whole_count(ring)
}

// Whether the lost gear may have `count` teeth. Until a count is found, it may have any number.
pub spec fn allows(found: Positive?, count: Ratio) -> Bool {
  if found is some(teeth) { count.equals(Ratio.whole(teeth.value())) }
}

spec fn meets(rate: Rate, wanted: Fraction, forced: Positive?, count: Ratio) -> Bool {
  allows(forced, count) and rate.at(count).equals(wanted.exact())
}

// `forced` is the only count that a ring allows, if there is one. Returns none if the count has no
// effect on the rate, as when no gear is lost.
fn find_count(rate: Rate, wanted: Fraction, forced: Positive?) -> Positive? {
  claim (succeeds and result is none) == (forced is none and rate.dependence is :fixed)
  claim if succeeds and result is not none {
    every count: Ratio { meets(rate, wanted, forced, count) == allows(result, count) }
  }

  claim if fails NotWhole { teeth } {
    not teeth.exact().is_whole() and every count: Ratio {
      meets(rate, wanted, forced, count) == count.equals(teeth.exact())
    }
  }

  claim if fails RingConflict { count: teeth } {
    forced == teeth and every count: Ratio { not meets(rate, wanted, forced, count) }
  }

  count = forced else return whole_count(rate.solve(wanted))
  actual = rate.value(Fraction.whole(count)) else never
  if not actual.equals(wanted) { fail RingConflict { count } }
  count
}

fn whole_count(solution: Solution) -> Positive? {
  match solution {
    :whole(count) => count
    :fractional(teeth) => fail NotWhole { teeth }
    :no_effect => none
  }
}

// The beat rate is 2 × the wheel's teeth × its arbor's speed, if the lost gear has `count` teeth.
spec fn beats_twice_per_tooth(beats: Rate, wheel: Gear, motions: [Motion], count: Ratio) -> Bool {
  wheel.arbor < motions.size
    and beats.at(count)
      .equals(motions[wheel.arbor].at(count).passing(wheel, count).times(Ratio.whole(2)))
}

fn beat_rate(wheel: Gear, motions: [Motion]) -> Rate {
  proved require carries(motions, wheel)
  claim if wheel.teeth is not :lost {
    result.dependence == motions[wheel.arbor].turns_per_hour.dependence
  }

  claim every count: Ratio { beats_twice_per_tooth(result, wheel, motions, count) }

  passing = motions[wheel.arbor].teeth_per_hour(wheel)
  beats = passing.times(:known(Nat.from_u64(2)))

  // Doubling two equal numbers leaves them equal. Without these steps, the search is long.
  prove every count: Ratio { beats_twice_per_tooth(beats, wheel, motions, count) } by {
    (teeth, two) = (motions[wheel.arbor].at(count).passing(wheel, count), Ratio.whole(2))
    multiply_sides(passing.at(count), teeth, two, two)
    substitute(beats.at(count), passing.at(count).times(two), teeth.times(two))
  }

  beats
}
