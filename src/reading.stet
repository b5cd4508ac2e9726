// Evaluates a train. The claims of `evaluate` are the rules in NOTES.md.
import ./fraction { Fraction, Positive }
import ./motion {
  Jam, Motion, Undriven, all_turn, turns_if_it_runs, names_unjoined, carries, check_meshes,
  count_for_rings, follows_drive, spread, turns_together,
}
import ./rate { Rate, Solution, is_possible }
import ./ratio { Ratio, equally_whole, substitute }
import ./running { Run }
import ./train { Gear, Subject, Train }

// `count` is the lost gear's, if one was found.
pub data Reading { motions: List<Motion>, beats_per_hour: Rate, count: Positive? }

pub fn Reading.teeth(self) -> Fraction? { @count.map(count => Fraction.whole(count)) }

pub fn Reading.rate_of(self, subject: Subject) -> Rate {
  proved require subject.belongs(@motions.size)
  claim match subject {
    :beats => result == @beats_per_hour
    :hand(hand) => @motions.get(hand.arbor) is some(motion) and result == motion.turns_per_hour
  }

  match subject {
    :beats => @beats_per_hour
    :hand(hand) => @motions[hand.arbor].turns_per_hour
  }
}

// The lost gear would need this many teeth.
pub data NotWhole { teeth: Fraction }

// A ring turns only if the lost gear has this many teeth, and they don't give the rate wanted.
pub data RingConflict { count: Positive }

pub fn evaluate(train: Train) -> Reading {
  proved require train.is_well_formed()
  claim if succeeds { result.motions.size == train.arbors.size }
  claim if succeeds { follows_drive(train, result.motions) }
  claim every teeth: Ratio {
    if succeeds {
      beats_twice_per_tooth(result.beats_per_hour, train.escape_wheel, result.motions, teeth)
    }
  }

  claim every mesh in train.meshes {
    every teeth: Ratio {
      if succeeds and is_possible(teeth, result.teeth()) {
        turns_together(mesh, result.motions, teeth)
      }
    }
  }

  // A count gives exactly the rate wanted. It's left unsolved only if it has no effect on that
  // rate.
  claim if succeeds {
    match (train.wanted, result.count) {
      (some(wanted), some(count)) => result.rate_of(wanted.subject)
        .at(Ratio.whole(count.value()))
        .equals(wanted.per_hour.exact())
      (some(wanted), none) => result.rate_of(wanted.subject).dependence is :fixed
      (none, _) => true
    }
  }

  claim if fails Undriven { arbor: name } { names_unjoined(train, name) }
  claim if fails Jam { mesh } {
    train.meshes.has(mesh) and every run: Run { not run.suits(train) }
  }

  motions = spread(train)
  prove every run: Run {
    if run.suits(train) { all_turn(train, motions, run.count) }
  } by {
    turns_if_it_runs(train, motions, run)
  }

  ring = count_for_rings(train, motions)

  // A jam comes first, since a fraction is only worth showing if the train would turn with it.
  check_meshes(train, motions, ring.teeth())
  forced = whole_count(ring)
  beats_per_hour = beat_rate(train.escape_wheel, motions)
  var reading = Reading { motions, beats_per_hour, count: forced }
  if train.wanted is some(wanted) {
    reading.count = find_count(reading.rate_of(wanted.subject), wanted.per_hour, forced)
  }

  reading
}

// `forced` is the only count that a ring allows, if there is one. Returns none if the count has no
// effect on the rate, as when no gear is lost.
fn find_count(rate: Rate, wanted: Fraction, forced: Positive?) -> Positive? {
  claim if succeeds {
    (result is none) == (forced is none and rate.dependence is :fixed)
  }

  claim if succeeds and result is some(count) {
    teeth = Ratio.whole(count.value())
    rate.at(teeth).equals(wanted.exact())
      and is_possible(teeth, forced.map(number => Fraction.whole(number)))
  }

  claim every teeth: Ratio {
    if teeth.is_whole()
        and is_possible(teeth, forced.map(number => Fraction.whole(number)))
        and rate.at(teeth).equals(wanted.exact()) {
      succeeds
    }
  }

  count = forced else {
    solution = rate.solve(wanted)
    prove every teeth: Ratio {
      if solution is :fractional(reached) and teeth.equals(reached.exact()) { not teeth.is_whole() }
    } by {
      if solution is :fractional(reached) { equally_whole(teeth, reached.exact()) }
    }

    return whole_count(solution)
  }

  actual = rate.value(Fraction.whole(count)) else never
  prove every teeth: Ratio {
    if is_possible(teeth, forced.map(number => Fraction.whole(number))) {
      actual.exact().equals(wanted.exact()) == rate.at(teeth).equals(wanted.exact())
    }
  } by {
    substitute(actual.exact(), rate.at(teeth), wanted.exact())
  }

  if not actual.equals(wanted) { fail RingConflict { count } }
  count
}

fn whole_count(solution: Solution) -> Positive? {
  match solution {
    :whole(count) => count
    :fractional(teeth) => fail NotWhole { teeth }
    :no_effect => none
  }
}

// The beat rate is 2 × the wheel's teeth × its arbor's speed, if the lost gear has `count` teeth.
pub spec fn beats_twice_per_tooth(
  beats: Rate,
  wheel: Gear,
  motions: [Motion],
  count: Ratio,
) -> Bool {
  wheel.arbor < motions.size
    and beats.at(count)
      .equals(motions[wheel.arbor].at(count).passing(wheel, count).times(Ratio.whole(2)))
}

fn beat_rate(wheel: Gear, motions: [Motion]) -> Rate {
  proved require carries(motions, wheel)
  claim every count: Ratio { beats_twice_per_tooth(result, wheel, motions, count) }

  passing = motions[wheel.arbor].teeth_per_hour(wheel)
  beats = Rate { scale: passing.scale.times(Fraction.of(2)), dependence: passing.dependence }
  prove every count: Ratio { beats_twice_per_tooth(beats, wheel, motions, count) } by {
    two = Ratio.whole(2)
    substitute(
      beats.at(count),
      passing.at(count).times(two),
      motions[wheel.arbor].at(count).passing(wheel, count).times(two),
    )
  }

  beats
}
