// How each arbor of a train turns. A list of motions has one for each arbor, in the train's order.
import ./fraction { Fraction }
import ./rate { Rate, Solution, is_possible }
import ./ratio { Ratio, substitute }
import ./train { Direction, Gear, Mesh, Train }

pub data Motion { direction: Direction, turns_per_hour: Rate }

// No chain of meshes joins this arbor to the driven one.
pub data Undriven { arbor: Text }

// The mesh closes a ring whose gears work against each other.
pub data Jam { mesh: Mesh }

pub fn Motion.teeth_per_hour(self, gear: Gear) -> Rate { @turns_per_hour.times(gear.teeth) }

// Returns the motion of the arbor that `driven` is on, given that of `driver`'s.
fn Motion.across(self, driver: Gear, driven: Gear) -> Motion {
  Motion {
    direction: @direction.reversed(),
    turns_per_hour: @teeth_per_hour(driver).over(driven.teeth),
  }
}

// Passes the drive's motion outward from mesh to mesh. Where meshes form a ring it follows only one
// way round, so `check_meshes` has the last word.
pub fn spread(train: Train) -> List<Motion> {
  claim if succeeds {
    result.size == train.arbors.size and follows_drive(train, result)
  }

  var meshes_at = List.filled(train.arbors.size, List<(Gear, Gear)>())
  for mesh in train.meshes {
    meshes_at[mesh.first.arbor].push((mesh.first, mesh.second))
    meshes_at[mesh.second.arbor].push((mesh.second, mesh.first))
  }

  drive = train.drive
  start = Motion {
    direction: drive.direction,
    turns_per_hour: Rate { scale: drive.turns_per_hour },
  }

  spec given = start
  var found = List<Motion?>.filled(train.arbors.size, none)
  var waiting: List<(Size, Motion)> = [(drive.arbor, start)]
  found[drive.arbor] = start
  while waiting.pop() is some((arbor, motion)) {
    invariant drive.arbor < found.size and found[drive.arbor] == given

    for (driver, driven) in meshes_at[arbor] {
      if found[driven.arbor] is not none { continue }
      next = motion.across(driver, driven)
      found[driven.arbor] = next
      waiting.push((driven.arbor, next))
    }
  }

  var motions = List<Motion>()
  for arbor, name in train.arbors {
    invariant motions.size == arbor and if drive.arbor < arbor { motions[drive.arbor] == given }

    motions.push(found[arbor] else fail Undriven { arbor: name })
  }

  motions
}

// The driven arbor turns as the repairer said, whatever the lost gear's count.
pub spec fn follows_drive(train: Train, motions: [Motion]) -> Bool {
  motions.get(train.drive.arbor) is some(motion)
    and motion.direction == train.drive.direction
    and motion.turns_per_hour.dependence is :fixed
    and motion.turns_per_hour.scale == train.drive.turns_per_hour
}

// How many of the gear's teeth pass in an hour, if the lost gear has `count` teeth.
pub spec fn Motion.passing(self, gear: Gear, count: Ratio) -> Ratio {
  @turns_per_hour.at(count).times(gear.teeth.at(count))
}

// The two gears turn opposite ways, and speed times teeth is the same for both, if the lost gear
// has `count` teeth.
pub spec fn turns_together(mesh: Mesh, motions: [Motion], count: Ratio) -> Bool {
  first = motions.get(mesh.first.arbor) else return false
  second = motions.get(mesh.second.arbor) else return false
  first.direction != second.direction
    and first.passing(mesh.first, count).equals(second.passing(mesh.second, count))
}

fn can_turn(mesh: Mesh, motions: [Motion], count: Fraction?) -> Bool {
  claim every teeth: Ratio {
    if result and is_possible(teeth, count) { turns_together(mesh, motions, teeth) }
  }

  first = motions[mesh.first.arbor]
  second = motions[mesh.second.arbor]
  one = first.teeth_per_hour(mesh.first)
  other = second.teeth_per_hour(mesh.second)
  prove every teeth: Ratio {
    one.at(teeth).equals(other.at(teeth))
      == first.passing(mesh.first, teeth).equals(second.passing(mesh.second, teeth))
  } by {
    substitute(one.at(teeth), first.passing(mesh.first, teeth), other.at(teeth))
    substitute(
      other.at(teeth),
      second.passing(mesh.second, teeth),
      first.passing(mesh.first, teeth),
    )
  }

  first.direction != second.direction and one.matches(other, count)
}

// A ring that runs through the lost gear may turn with only one count. Returns that count, or
// :no_effect if no ring depends on it.
pub fn count_for_rings(train: Train, motions: [Motion]) -> Solution {
  for mesh in train.meshes {
    one = motions[mesh.first.arbor].teeth_per_hour(mesh.first)
    other = motions[mesh.second.arbor].teeth_per_hour(mesh.second)
    if one.dependence == other.dependence { continue }
    if one.dependence is :fixed { return other.solve(one.scale) }
    if other.dependence is :fixed { return one.solve(other.scale) }
    panic("a ring crosses the lost gear's arbor only once")
  }

  :no_effect
}

// Fails unless every mesh can turn, at the lost gear's count or, if there's none, at any count.
pub fn check_meshes(train: Train, motions: [Motion], count: Fraction?) {
  claim every mesh in train.meshes {
    every teeth: Ratio {
      if succeeds and is_possible(teeth, count) { turns_together(mesh, motions, teeth) }
    }
  }

  for mesh in train.meshes {
    if not can_turn(mesh, motions, count) { fail Jam { mesh } }
  }
}
