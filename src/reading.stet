// Evaluates a train. The claims of `evaluate` are the rules in NOTES.md.
import ./fraction { Fraction, Positive, ratios_chain }
import ./motion { Motion, check_meshes, count_for_rings, follows_drive, spread, turns_together }
import ./rate { Rate, Solution, is_possible }
import ./train { Gear, Subject, Train }

// `count` is the lost gear's, if one was found.
pub data Reading { motions: List<Motion>, beats_per_hour: Rate, count: Positive? }

pub fn Reading.rate_of(self, subject: Subject) -> Rate {
  claim match subject {
    :beats => result == @beats_per_hour
    :hand(hand) => @motions.get(hand.arbor) is some(motion) and result == motion.turns_per_hour
  }

  match subject {
    :beats => @beats_per_hour
    :hand(hand) => @motions[hand.arbor].turns_per_hour
  }
}

// The lost gear would need this many teeth.
pub data NotWhole { teeth: Fraction }

// A ring turns only if the lost gear has this many teeth, and they don't give the rate wanted.
pub data RingConflict { count: Positive }

pub fn evaluate(train: Train) -> Reading {
  claim if succeeds { follows_drive(train, result.motions) }
  claim every teeth: Int {
    if succeeds and teeth > 0 {
      beats_twice_per_tooth(result.beats_per_hour, train.escape_wheel, result.motions, teeth)
    }
  }

  claim every mesh in train.meshes {
    every teeth: Int {
      if succeeds and is_possible(teeth, result.count) {
        turns_together(mesh, result.motions, teeth)
      }
    }
  }

  // A count gives exactly the rate wanted. It's left unsolved only if it has no effect on that
  // rate.
  claim if succeeds {
    match (train.wanted, result.count) {
      (some(wanted), some(count)) =>
        result.rate_of(wanted.subject).gives(wanted.per_hour, count.value())
      (some(wanted), none) => result.rate_of(wanted.subject).dependence is :fixed
      (none, _) => true
    }
  }

  motions = spread(train)
  forced = whole_count(count_for_rings(train, motions))
  check_meshes(train, motions, forced)
  beats_per_hour = beat_rate(train.escape_wheel, motions)
  var reading = Reading { motions, beats_per_hour, count: forced }
  if train.wanted is some(wanted) {
    reading.count = find_count(reading.rate_of(wanted.subject), wanted.per_hour, forced)
  }

  reading
}

// `forced` is the only count that a ring allows, if there is one. Returns none if the count has no
// effect on the rate, as when no gear is lost.
fn find_count(rate: Rate, wanted: Fraction, forced: Positive?) -> Positive? {
  claim if succeeds {
    (result is none) == (forced is none and rate.dependence is :fixed)
  }

  claim if succeeds and result is some(count) {
    rate.gives(wanted, count.value()) and is_possible(count.value(), forced)
  }

  claim every teeth: Int {
    if is_possible(teeth, forced) and rate.gives(wanted, teeth) { succeeds }
  }

  count = forced else return whole_count(rate.solve(wanted))
  actual = rate.value(count) else panic("there's a count")
  proof rate.has_one_value(actual, wanted, count.value())
  if not actual.equals(wanted) { fail RingConflict { count } }
  count
}

fn whole_count(solution: Solution) -> Positive? {
  match solution {
    :whole(count) => count
    :fractional(teeth) => fail NotWhole { teeth }
    :no_effect => none
  }
}

// The beat rate is 2 × the wheel's teeth × its arbor's speed, if the lost gear has `count` teeth.
pub spec fn beats_twice_per_tooth(beats: Rate, wheel: Gear, motions: [Motion], count: Int) -> Bool {
  motion = motions.get(wheel.arbor) else return false
  speed = motion.turns_per_hour
  beats.top_at(count) * speed.bottom_at(count)
    == 2 * wheel.teeth.number(count) * speed.top_at(count) * beats.bottom_at(count)
}

fn beat_rate(wheel: Gear, motions: [Motion]) -> Rate {
  claim every count: Int {
    if count > 0 { beats_twice_per_tooth(result, wheel, motions, count) }
  }

  passing = motions[wheel.arbor].teeth_per_hour(wheel)
  beats = Rate { scale: passing.scale.times(Fraction.of(2)), dependence: passing.dependence }
  prove every count: Int {
    if count > 0 { beats_twice_per_tooth(beats, wheel, motions, count) }
  } by {
    if count > 0 {
      speed = motions[wheel.arbor].turns_per_hour
      (a, b) = (beats.top_at(count), beats.bottom_at(count))
      (c, d) = (2 * passing.top_at(count), passing.bottom_at(count))
      (e, f) = (2 * wheel.teeth.number(count) * speed.top_at(count), speed.bottom_at(count))
      ratios_chain(a, b, c, d, e, f)
    }
  }

  beats
}
