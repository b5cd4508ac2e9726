// Evaluates a train. The claims of `evaluate` are the rules in NOTES.md.
import ./fraction { Fraction, ratios_chain }
import ./motion { Motion, check_meshes, follows_drive, spread, turns_together }
import ./rate { Rate }
import ./train { Gear, Train }

pub data Reading { motions: List<Motion>, beats_per_hour: Rate }

pub fn evaluate(train: Train) -> Reading {
  claim if succeeds { follows_drive(train, result.motions) }
  claim every count: Int {
    if succeeds and count > 0 {
      beats_twice_per_tooth(result.beats_per_hour, train.escape_wheel, result.motions, count)
    }
  }

  claim every mesh in train.meshes {
    every count: Int {
      if succeeds and count > 0 { turns_together(mesh, result.motions, count) }
    }
  }

  motions = spread(train)
  check_meshes(train, motions, none)
  beats_per_hour = beat_rate(train.escape_wheel, motions)
  Reading { motions, beats_per_hour }
}

// The beat rate is 2 × the wheel's teeth × its arbor's speed, if the lost gear has `count` teeth.
pub spec fn beats_twice_per_tooth(beats: Rate, wheel: Gear, motions: [Motion], count: Int) -> Bool {
  motion = motions.get(wheel.arbor) else return false
  speed = motion.turns_per_hour
  beats.top_at(count) * speed.bottom_at(count)
    == 2 * wheel.teeth.number(count) * speed.top_at(count) * beats.bottom_at(count)
}

fn beat_rate(wheel: Gear, motions: [Motion]) -> Rate {
  claim every count: Int {
    if count > 0 { beats_twice_per_tooth(result, wheel, motions, count) }
  }

  passing = motions[wheel.arbor].teeth_per_hour(wheel)
  beats = Rate { scale: passing.scale.times(Fraction.of(2)), dependence: passing.dependence }
  prove every count: Int {
    if count > 0 { beats_twice_per_tooth(beats, wheel, motions, count) }
  } by {
    if count > 0 {
      speed = motions[wheel.arbor].turns_per_hour
      (a, b) = (beats.top_at(count), beats.bottom_at(count))
      (c, d) = (2 * passing.top_at(count), passing.bottom_at(count))
      (e, f) = (2 * wheel.teeth.number(count) * speed.top_at(count), speed.bottom_at(count))
      prove a * d == c * b by { cases passing.dependence }
      ratios_chain(a, b, c, d, e, f)
    }
  }

  beats
}
