// How each arbor of a train turns. A list of motions has one for each arbor, in the train's order.
part spreading, meshing

import ./fraction { Fraction }
import ./rate { Rate, Solution, is_possible }
import ./ratio { Ratio, substitute, substitute_both }
import ./running { Run, Turning, is_joined, leads_from_drive, runs_with }
import ./train { Direction, Gear, Mesh, Train }

pub data Motion { direction: Direction, turns_per_hour: Rate }

// How the train runs, according to these motions, if the lost gear has `count` teeth.
pub spec fn run_at(motions: [Motion], count: Ratio) -> Run {
  opaque

  claim result.count == count and result.arbors.size == motions.size
  claim every arbor in 0..motions.size { result.arbors[arbor] == motions[arbor].at(count) }

  Run { count, arbors: motions.map(motion => motion.at(count)) }
}

pub spec fn Motion.at(self, count: Ratio) -> Turning {
  Turning { direction: @direction, turns_per_hour: @turns_per_hour.at(count) }
}

pub fn Motion.teeth_per_hour(self, gear: Gear) -> Rate {
  proved require @can_carry(gear)
  claim every count: Ratio { result.at(count).equals(@at(count).passing(gear, count)) }

  @turns_per_hour.times(gear.teeth)
}

// The lost gear's own arbor never speeds up with its count.
pub spec fn Motion.can_carry(self, gear: Gear) -> Bool {
  not (gear.teeth is :lost and @turns_per_hour.dependence is :proportional)
}

pub spec fn carries(motions: [Motion], gear: Gear) -> Bool {
  motions.get(gear.arbor) is some(motion) and motion.can_carry(gear)
}

// However the train runs, the arbor has this motion.
pub spec fn is_forced(train: Train, arbor: Size, motion: Motion) -> Bool {
  opaque
  every run: Run {
    if run.suits(train) {
      run.arbors.get(arbor) is some(actual) and actual.equals(motion.at(run.count))
    }
  }
}

pub spec fn are_forced(train: Train, motions: [Motion]) -> Bool {
  every arbor, motion in motions { is_forced(train, arbor, motion) }
}

// There's a motion for each arbor, and the count doesn't multiply one rate and divide another.
pub spec fn depends_one_way(train: Train, motions: [Motion]) -> Bool {
  motions.size == train.arbors.size and crosses_once(train, motions.map(motion => some(motion)))
}

// The driven arbor turns as the repairer said, whatever the lost gear's count.
pub spec fn follows_drive(train: Train, motions: [Motion]) -> Bool {
  every count: Ratio { run_at(motions, count).follows_drive(train) }
}
