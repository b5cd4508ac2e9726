// The beat rate, which follows from the escape wheel's motion.
import big { Nat }
import ./counts { Counts }
import ./motion { Motion, carries }
import ./rate { Rate }
import ./ratio { Ratio, substitute }
import ./train { Gear }

// The beat rate is 2 × the wheel's teeth × its arbor's speed, if the lost gears have these counts.
pub spec fn beats_twice_per_tooth(
  beats: Rate,
  wheel: Gear,
  motions: [Motion],
  counts: Counts,
) -> Bool {
  wheel.arbor < motions.size
    and beats.at(counts)
      .equals(motions[wheel.arbor].at(counts).passing(wheel, counts).times(Ratio.whole(2)))
}

pub fn beat_rate(wheel: Gear, motions: [Motion]) -> Rate {
  proved require carries(motions, wheel)
  claim result.gear_count() == motions[wheel.arbor].turns_per_hour.gear_count()
  claim every counts: Counts { beats_twice_per_tooth(result, wheel, motions, counts) }

  passing = motions[wheel.arbor].teeth_per_hour(wheel)
  beats = passing.times(:known(Nat.from_u64(2)))

  // Doubling two equal numbers leaves them equal. Without these steps, the proof is slow.
  prove every counts: Counts { beats_twice_per_tooth(beats, wheel, motions, counts) } by {
    (teeth, two) = (motions[wheel.arbor].at(counts).passing(wheel, counts), Ratio.whole(2))
    substitute(beats.at(counts), passing.at(counts).times(two), teeth.times(two))
  }

  beats
}
