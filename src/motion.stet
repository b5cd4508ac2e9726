// How each arbor of a train turns. A list of motions has one for each arbor, in the train's order.
part spreading, meshing

import ./counts { Counts }
import ./need { Need, all_hold, are_sized }
import ./product { Product }
import ./rate { Rate }
import ./ratio { substitute, substitute_both }
import ./running { Run, Turning, is_joined, leads_from_drive, runs_with }
import ./train { Direction, Gear, Mesh, Train }

pub data Motion { direction: Direction, turns_per_hour: Rate }

// How the train runs, according to these motions, if the lost gears have these counts.
pub spec fn run_at(motions: [Motion], counts: Counts) -> Run {
  opaque

  claim result.counts == counts and result.arbors.size == motions.size
  claim every arbor in 0..motions.size { result.arbors[arbor] == motions[arbor].at(counts) }

  Run { counts, arbors: motions.map(motion => motion.at(counts)) }
}

pub spec fn Motion.at(self, counts: Counts) -> Turning {
  Turning { direction: @direction, turns_per_hour: @turns_per_hour.at(counts) }
}

pub fn Motion.teeth_per_hour(self, gear: Gear) -> Rate {
  proved require @can_carry(gear)
  claim @has_passing_powers(gear, result)
  claim every counts: Counts { result.at(counts).equals(@at(counts).passing(gear, counts)) }

  @turns_per_hour.times(gear.teeth)
}

// A lost gear's own arbor never speeds up with its count.
pub spec fn Motion.can_carry(self, gear: Gear) -> Bool {
  if gear.teeth is :lost(lost) {
    lost < @turns_per_hour.gear_count() and @turns_per_hour.power(lost) <= 0
  }
}

pub spec fn carries(motions: [Motion], gear: Gear) -> Bool {
  motions.get(gear.arbor) is some(motion) and motion.can_carry(gear)
}

// However the train runs, the arbor has this motion.
pub spec fn is_forced(train: Train, arbor: Size, motion: Motion) -> Bool {
  opaque
  every run: Run {
    if run.suits(train) {
      run.arbors.get(arbor) is some(actual) and actual.equals(motion.at(run.counts))
    }
  }
}

pub spec fn are_forced(train: Train, motions: [Motion]) -> Bool {
  every arbor, motion in motions { is_forced(train, arbor, motion) }
}

// There's a motion for each arbor, and no count multiplies one rate and divides another.
pub spec fn depends_one_way(train: Train, motions: [Motion]) -> Bool {
  motions.size == train.arbors.size and crosses_once(train, motions.map(motion => some(motion)))
}

// The power of one lost count in the number of this gear's teeth that pass.
pub spec fn Motion.passing_power(self, gear: Gear, lost: Int) -> Int {
  @turns_per_hour.power(lost) + gear.teeth.power(lost)
}

pub spec fn Motion.has_passing_powers(self, gear: Gear, passing: Rate) -> Bool {
  passing.gear_count() == @turns_per_hour.gear_count()
    and every lost in 0..passing.gear_count() { passing.power(lost) == @passing_power(gear, lost) }
}

// The driven arbor turns as the repairer said, whatever the lost gears' counts.
pub spec fn follows_drive(train: Train, motions: [Motion]) -> Bool {
  every counts: Counts { run_at(motions, counts).follows_drive(train) }
}
