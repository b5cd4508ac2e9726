// How each arbor of a train turns. A list of motions has one for each arbor, in the train's order.
import ./fraction { Fraction }
import ./rate { Rate, Solution, is_possible }
import ./ratio { Ratio, substitute }
import ./train { Direction, Gear, Mesh, Train }

pub data Motion { direction: Direction, turns_per_hour: Rate }

// No chain of meshes joins this arbor to the driven one.
pub data Undriven { arbor: Text }

// The mesh closes a ring whose gears work against each other.
pub data Jam { mesh: Mesh }

pub fn Motion.teeth_per_hour(self, gear: Gear) -> Rate {
  proved require @can_carry(gear)

  @turns_per_hour.times(gear.teeth)
}

// The lost gear's own arbor never speeds up with its count.
pub spec fn Motion.can_carry(self, gear: Gear) -> Bool {
  not (gear.teeth is :lost and @turns_per_hour.dependence is :proportional)
}

pub spec fn carries(motions: [Motion], gear: Gear) -> Bool {
  motions.get(gear.arbor) is some(motion) and motion.can_carry(gear)
}

// Returns the motion of the arbor that `driven` is on, given that of `driver`'s.
fn Motion.across(self, driver: Gear, driven: Gear) -> Motion {
  proved require @can_carry(driver),
    driven.teeth is not :lost
      or (driver.teeth is not :lost and @turns_per_hour.dependence is :fixed)

  Motion {
    direction: @direction.reversed(),
    turns_per_hour: @teeth_per_hour(driver).over(driven.teeth),
  }
}

// For each arbor, lists its meshes as one of its own gears and then the other arbor's.
fn meshes_by_arbor(train: Train) -> List<List<(Gear, Gear)>> {
  proved require train.is_well_formed()
  claim result.size == train.arbors.size
  claim every arbor, pairs in result {
    every pair in pairs { pair.0.arbor == arbor and train.has_mesh(pair.0, pair.1) }
  }

  var meshes_at = List.filled(train.arbors.size, List<(Gear, Gear)>())
  for mesh in train.meshes {
    meshes_at[mesh.first.arbor].push((mesh.first, mesh.second))
    meshes_at[mesh.second.arbor].push((mesh.second, mesh.first))
  }

  meshes_at
}

// Passes the drive's motion outward from mesh to mesh, and gives none for an arbor that it doesn't
// reach. Where meshes form a ring it follows only one way round.
fn search(train: Train) -> List<Motion?> {
  proved require train.is_well_formed()
  claim result.size == train.arbors.size
  claim result[train.drive.arbor] == drive_motion(train)
  claim crosses_once(train, result)

  meshes_at = meshes_by_arbor(train)
  var found = List<Motion?>.filled(train.arbors.size, none)
  var waiting: List<Size> = [train.drive.arbor]
  found[train.drive.arbor] = drive_motion(train)
  while waiting.pop() is some(arbor) {
    invariant found.size == train.arbors.size and found[train.drive.arbor] == drive_motion(train)
    invariant every later in waiting { later < found.size and found[later] is not none }
    invariant crosses_once(train, found)
    decreases waiting.size + found.count(entry => entry is none)

    motion = found[arbor] else never
    for (driver, driven) in meshes_at[arbor] {
      invariant found.size == train.arbors.size and found[train.drive.arbor] == drive_motion(train)
      invariant every later in waiting { later < found.size and found[later] is not none }
      invariant found[arbor] == motion and crosses_once(train, found)

      if found[driven.arbor] is not none { continue }
      found[driven.arbor] = motion.across(driver, driven)
      waiting.push(driven.arbor)
    }
  }

  found
}

fn drive_motion(train: Train) -> Motion {
  drive = train.drive
  Motion { direction: drive.direction, turns_per_hour: Rate { scale: drive.turns_per_hour } }
}

// The search reaches the lost gear's arbor only once, and no rate depends on the count until then.
// If it comes in through the lost gear, the count can only divide rates. Otherwise it can only
// multiply those of other arbors.
spec fn crosses_once(train: Train, found: [Motion?]) -> Bool {
  spec own = if train.lost_gear is some(gear) and found.get(gear.arbor) is some(some(motion)) {
    some(motion.turns_per_hour.dependence)
  } else {
    none
  }

  own is not some(:proportional) and every entry in found {
    if entry is some(motion) {
      match motion.turns_per_hour.dependence {
        :fixed => true
        :proportional => own is some(:fixed)
        :inverse => own is some(:inverse)
      }
    }
  }
}

// Gives each arbor the motion that `search` finds, so `check_meshes` has the last word on a ring.
pub fn spread(train: Train) -> List<Motion> {
  proved require train.is_well_formed()
  claim if succeeds {
    follows_drive(train, result) and depends_one_way(train, result)
  }

  found = search(train)
  var motions = List<Motion>()
  for arbor, name in train.arbors {
    invariant motions.size == arbor and every done in 0..arbor { found[done] == motions[done] }

    motions.push(found[arbor] else fail Undriven { arbor: name })
  }

  motions
}

// There's a motion for each arbor, and the count doesn't multiply one rate and divide another.
pub spec fn depends_one_way(train: Train, motions: [Motion]) -> Bool {
  motions.size == train.arbors.size and crosses_once(train, motions.map(motion => some(motion)))
}

// The driven arbor turns as the repairer said, whatever the lost gear's count.
pub spec fn follows_drive(train: Train, motions: [Motion]) -> Bool {
  motions.get(train.drive.arbor) is some(motion)
    and motion.direction == train.drive.direction
    and motion.turns_per_hour.dependence is :fixed
    and motion.turns_per_hour.scale == train.drive.turns_per_hour
}

// How many of the gear's teeth pass in an hour, if the lost gear has `count` teeth.
pub spec fn Motion.passing(self, gear: Gear, count: Ratio) -> Ratio {
  @turns_per_hour.at(count).times(gear.teeth.at(count))
}

// The two gears turn opposite ways, and speed times teeth is the same for both, if the lost gear
// has `count` teeth.
pub spec fn turns_together(mesh: Mesh, motions: [Motion], count: Ratio) -> Bool {
  first = motions.get(mesh.first.arbor) else return false
  second = motions.get(mesh.second.arbor) else return false
  first.direction != second.direction
    and first.passing(mesh.first, count).equals(second.passing(mesh.second, count))
}

fn can_turn(mesh: Mesh, motions: [Motion], count: Fraction?) -> Bool {
  proved require carries(motions, mesh.first), carries(motions, mesh.second)
  claim every teeth: Ratio {
    if result and is_possible(teeth, count) { turns_together(mesh, motions, teeth) }
  }

  first = motions[mesh.first.arbor]
  second = motions[mesh.second.arbor]
  one = first.teeth_per_hour(mesh.first)
  other = second.teeth_per_hour(mesh.second)
  prove every teeth: Ratio {
    one.at(teeth).equals(other.at(teeth))
      == first.passing(mesh.first, teeth).equals(second.passing(mesh.second, teeth))
  } by {
    substitute(one.at(teeth), first.passing(mesh.first, teeth), other.at(teeth))
    substitute(
      other.at(teeth),
      second.passing(mesh.second, teeth),
      first.passing(mesh.first, teeth),
    )
  }

  first.direction != second.direction and one.matches(other, count)
}

// A ring that runs through the lost gear may turn with only one count. Returns that count, or
// :no_effect if no ring depends on it.
pub fn count_for_rings(train: Train, motions: [Motion]) -> Solution {
  proved require train.is_well_formed(), depends_one_way(train, motions)

  for mesh in train.meshes {
    one = motions[mesh.first.arbor].teeth_per_hour(mesh.first)
    other = motions[mesh.second.arbor].teeth_per_hour(mesh.second)
    if one.dependence == other.dependence { continue }
    if one.dependence is :fixed { return other.solve(one.scale) }
    if other.dependence is :fixed { return one.solve(other.scale) }
    never
  }

  :no_effect
}

// Fails unless every mesh can turn, at the lost gear's count or, if there's none, at any count.
pub fn check_meshes(train: Train, motions: [Motion], count: Fraction?) {
  proved require train.is_well_formed(), depends_one_way(train, motions)
  claim every mesh in train.meshes {
    every teeth: Ratio {
      if succeeds and is_possible(teeth, count) { turns_together(mesh, motions, teeth) }
    }
  }

  for mesh in train.meshes {
    if not can_turn(mesh, motions, count) { fail Jam { mesh } }
  }
}
