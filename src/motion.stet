// How each arbor of a train turns. A list of motions has one for each arbor, in the train's order.
import ./fraction { Fraction }
import ./rate { Rate, Solution, is_possible }
import ./ratio { Ratio, substitute, substitute_both }
import ./running { Run, Turning, is_joined, leads_from_drive }
import ./train { Direction, Gear, Mesh, Train }

pub data Motion { direction: Direction, turns_per_hour: Rate }

// No chain of meshes joins this arbor to the driven one.
pub data Undriven { arbor: Text }

// The mesh closes a ring whose gears work against each other.
pub data Jam { mesh: Mesh }

// How the train runs, according to these motions, if the lost gear has `count` teeth.
pub spec fn run_at(motions: [Motion], count: Ratio) -> Run {
  opaque

  claim result.count == count and result.arbors.size == motions.size
  claim every arbor in 0..motions.size { result.arbors[arbor] == motions[arbor].at(count) }

  Run { count, arbors: motions.map(motion => motion.at(count)) }
}

pub spec fn Motion.at(self, count: Ratio) -> Turning {
  Turning { direction: @direction, turns_per_hour: @turns_per_hour.at(count) }
}

pub fn Motion.teeth_per_hour(self, gear: Gear) -> Rate {
  proved require @can_carry(gear)
  claim every count: Ratio { result.at(count).equals(@at(count).passing(gear, count)) }

  @turns_per_hour.times(gear.teeth)
}

// The lost gear's own arbor never speeds up with its count.
pub spec fn Motion.can_carry(self, gear: Gear) -> Bool {
  not (gear.teeth is :lost and @turns_per_hour.dependence is :proportional)
}

pub spec fn carries(motions: [Motion], gear: Gear) -> Bool {
  motions.get(gear.arbor) is some(motion) and motion.can_carry(gear)
}

// Returns the motion of the arbor that `driven` is on, given that of `driver`'s.
fn Motion.across(self, driver: Gear, driven: Gear) -> Motion {
  proved require @can_carry(driver),
    driven.teeth is not :lost
      or (driver.teeth is not :lost and @turns_per_hour.dependence is :fixed)
  claim every count: Ratio {
    result.at(count).passing(driven, count).equals(@at(count).passing(driver, count))
  }

  passing = @teeth_per_hour(driver)
  motion = Motion { direction: @direction.reversed(), turns_per_hour: passing.over(driven.teeth) }
  prove every count: Ratio {
    motion.at(count).passing(driven, count).equals(@at(count).passing(driver, count))
  } by {
    substitute(
      passing.at(count),
      @at(count).passing(driver, count),
      motion.at(count).passing(driven, count),
    )
  }

  motion
}

// However the train runs, the arbor has this motion.
pub spec fn is_forced(train: Train, arbor: Size, motion: Motion) -> Bool {
  opaque
  every run: Run {
    if run.suits(train) {
      run.arbors.get(arbor) is some(actual) and actual.equals(motion.at(run.count))
    }
  }
}

// A gear has no choice but to follow one that it meshes with.
proof fn mesh_forces(train: Train, driver: Gear, driven: Gear, motion: Motion, next: Motion) {
  require train.has_mesh(driver, driven), is_forced(train, driver.arbor, motion)
  require next.direction != motion.direction
  require every count: Ratio {
    next.at(count).passing(driven, count).equals(motion.at(count).passing(driver, count))
  }

  claim is_forced(train, driven.arbor, next)

  unfold is_forced(train, driver.arbor, motion)
  unfold is_forced(train, driven.arbor, next)
  prove every run: Run {
    if run.suits(train) {
      run.arbors.get(driven.arbor) is some(actual) and actual.equals(next.at(run.count))
    }
  } by {
    prove run.lets_mesh(driver, driven)
    (from, to, count) = (run.arbors[driver.arbor], run.arbors[driven.arbor], run.count)
    from.passes_alike(motion.at(count), driver, count)
    to.passes_alike(next.at(count), driven, count)
    substitute_both(
      from.passing(driver, count),
      motion.at(count).passing(driver, count),
      to.passing(driven, count),
      next.at(count).passing(driven, count),
    )
  }
}

// For each arbor, lists its meshes as one of its own gears and then the other arbor's.
fn meshes_by_arbor(train: Train) -> List<List<(Gear, Gear)>> {
  proved require train.is_well_formed()
  claim result.size == train.arbors.size
  claim every arbor, pairs in result {
    every pair in pairs { pair.0.arbor == arbor and train.has_mesh(pair.0, pair.1) }
  }

  claim every mesh in train.meshes {
    result[mesh.first.arbor].has((mesh.first, mesh.second))
      and result[mesh.second.arbor].has((mesh.second, mesh.first))
  }

  var meshes_at = List.filled(train.arbors.size, List<(Gear, Gear)>())
  for mesh in train.meshes {
    meshes_at[mesh.first.arbor].push((mesh.first, mesh.second))
    meshes_at[mesh.second.arbor].push((mesh.second, mesh.first))
  }

  meshes_at
}

// Passes the drive's motion outward from mesh to mesh, and gives none for an arbor that it doesn't
// reach. Where meshes form a ring it follows only one way round.
fn search(train: Train) -> List<Motion?> {
  proved require train.is_well_formed()
  claim result.size == train.arbors.size
  claim result[train.drive.arbor] == drive_motion(train)
  claim crosses_once(train, result), all_forced(train, result)
  claim every mesh in train.meshes {
    (result[mesh.first.arbor] is none) == (result[mesh.second.arbor] is none)
  }

  meshes_at = meshes_by_arbor(train)
  var found = List<Motion?>.filled(train.arbors.size, none)
  var waiting: List<Size> = [train.drive.arbor]
  found[train.drive.arbor] = drive_motion(train)
  while waiting.pop() is some(arbor) {
    invariant found.size == train.arbors.size and found[train.drive.arbor] == drive_motion(train)
    invariant every later in waiting { later < found.size and found[later] is not none }
    invariant crosses_once(train, found), all_forced(train, found)
    invariant every at, pairs in meshes_at {
      found[at] is none or waiting.has(at) or all_found(pairs, found)
    }

    decreases waiting.size + found.count(entry => entry is none)

    motion = found[arbor] else never
    for done, (driver, driven) in meshes_at[arbor] {
      invariant found.size == train.arbors.size and found[train.drive.arbor] == drive_motion(train)
      invariant every later in waiting { later < found.size and found[later] is not none }
      invariant found[arbor] == motion, crosses_once(train, found), all_forced(train, found)
      invariant all_found(meshes_at[arbor][..done], found)
      invariant every at, pairs in meshes_at {
        found[at] is none or waiting.has(at) or at == arbor or all_found(pairs, found)
      }

      if found[driven.arbor] is not none { continue }
      next = motion.across(driver, driven)
      proof mesh_forces(train, driver, driven, motion, next)
      found[driven.arbor] = next
      waiting.push(driven.arbor)
    }
  }

  found
}

spec fn all_forced(train: Train, found: [Motion?]) -> Bool {
  every arbor, entry in found {
    if entry is some(motion) { is_forced(train, arbor, motion) }
  }
}

spec fn all_found(pairs: [(Gear, Gear)], found: [Motion?]) -> Bool {
  every pair in pairs { found.get(pair.1.arbor) is some(some(_)) }
}

fn drive_motion(train: Train) -> Motion {
  claim is_forced(train, train.drive.arbor, result)

  drive = train.drive
  Motion { direction: drive.direction, turns_per_hour: Rate { scale: drive.turns_per_hour } }
}

// The search reaches the lost gear's arbor only once, and no rate depends on the count until then.
// If it comes in through the lost gear, the count can only divide rates. Otherwise it can only
// multiply those of other arbors.
spec fn crosses_once(train: Train, found: [Motion?]) -> Bool {
  spec own = if train.lost_gear is some(gear) and found.get(gear.arbor) is some(some(motion)) {
    some(motion.turns_per_hour.dependence)
  } else {
    none
  }

  own is not some(:proportional) and every entry in found {
    if entry is some(motion) {
      match motion.turns_per_hour.dependence {
        :fixed => true
        :proportional => own is some(:fixed)
        :inverse => own is some(:inverse)
      }
    }
  }
}

// Gives each arbor the motion that `search` finds, so `check_meshes` has the last word on a ring.
pub fn spread(train: Train) -> List<Motion> {
  proved require train.is_well_formed()
  claim if succeeds {
    follows_drive(train, result) and depends_one_way(train, result) and are_forced(train, result)
  }

  claim if fails Undriven { arbor: name } { names_unjoined(train, name) }

  found = search(train)
  prove every arbor, entry in found {
    if entry is none { not is_joined(train, arbor) }
  } by {
    prove every path: List<Size> {
      if leads_from_drive(train, path) { path.last() != arbor }
    } by {
      stays_in_reach(train, found, path, path.size - 1)
    }
  }

  var motions = List<Motion>()
  for arbor, name in train.arbors {
    invariant motions.size == arbor and every done in 0..arbor { found[done] == motions[done] }

    motions.push(found[arbor] else fail Undriven { arbor: name })
  }

  motions
}

pub spec fn are_forced(train: Train, motions: [Motion]) -> Bool {
  every arbor, motion in motions { is_forced(train, arbor, motion) }
}

pub spec fn names_unjoined(train: Train, name: Text) -> Bool {
  any arbor, known in train.arbors { known == name and not is_joined(train, arbor) }
}

// No chain of meshes leaves the arbors that the search found.
proof fn stays_in_reach(train: Train, found: [Motion?], path: [Size], step: Int) {
  require train.is_well_formed(), found.size == train.arbors.size
  require found[train.drive.arbor] is not none
  require every mesh in train.meshes {
    (found[mesh.first.arbor] is none) == (found[mesh.second.arbor] is none)
  }

  require leads_from_drive(train, path), 0 <= step < path.size
  claim found.get(path[step]) is some(some(_))

  if step > 0 { stays_in_reach(train, found, path, step - 1) }
}

// There's a motion for each arbor, and the count doesn't multiply one rate and divide another.
pub spec fn depends_one_way(train: Train, motions: [Motion]) -> Bool {
  motions.size == train.arbors.size and crosses_once(train, motions.map(motion => some(motion)))
}

// The driven arbor turns as the repairer said, whatever the lost gear's count.
pub spec fn follows_drive(train: Train, motions: [Motion]) -> Bool {
  every count: Ratio { run_at(motions, count).follows_drive(train) }
}

pub spec fn turns_together(mesh: Mesh, motions: [Motion], count: Ratio) -> Bool {
  run_at(motions, count).lets_mesh(mesh.first, mesh.second)
}

// The lost gear's count speeds up one side of the mesh and not the other.
pub spec fn needs_count(mesh: Mesh, motions: [Motion]) -> Bool {
  first = motions.get(mesh.first.arbor) else return false
  second = motions.get(mesh.second.arbor) else return false
  first.passing_power(mesh.first) != second.passing_power(mesh.second)
}

spec fn Motion.passing_power(self, gear: Gear) -> Int {
  @turns_per_hour.dependence.power() + if gear.teeth is :lost { 1 } else { 0 }
}

// How many teeth pass in an hour, on each side of a mesh.
fn passing_rates(mesh: Mesh, motions: [Motion]) -> (Rate, Rate) {
  proved require carries(motions, mesh.first), carries(motions, mesh.second)
  claim needs_count(mesh, motions) == (result.0.dependence != result.1.dependence)
  claim every teeth: Ratio {
    turns_together(mesh, motions, teeth)
      == (are_opposed(mesh, motions) and result.0.at(teeth).equals(result.1.at(teeth)))
  }

  first = motions[mesh.first.arbor]
  second = motions[mesh.second.arbor]
  one = first.teeth_per_hour(mesh.first)
  other = second.teeth_per_hour(mesh.second)
  prove every teeth: Ratio {
    turns_together(mesh, motions, teeth)
      == (are_opposed(mesh, motions) and one.at(teeth).equals(other.at(teeth)))
  } by {
    substitute_both(
      one.at(teeth),
      other.at(teeth),
      first.at(teeth).passing(mesh.first, teeth),
      second.at(teeth).passing(mesh.second, teeth),
    )
  }

  (one, other)
}

fn are_opposed(mesh: Mesh, motions: [Motion]) -> Bool {
  proved require carries(motions, mesh.first), carries(motions, mesh.second)

  motions[mesh.first.arbor].direction != motions[mesh.second.arbor].direction
}

fn can_turn(mesh: Mesh, motions: [Motion], count: Fraction?) -> Bool {
  proved require carries(motions, mesh.first), carries(motions, mesh.second)
  proved require count is not none or not needs_count(mesh, motions)
  claim every teeth: Ratio {
    if is_possible(teeth, count) { result == turns_together(mesh, motions, teeth) }
  }

  (one, other) = passing_rates(mesh, motions)
  are_opposed(mesh, motions) and one.matches(other, count)
}

// Every mesh turns, if the lost gear has `count` teeth.
pub spec fn all_turn(train: Train, motions: [Motion], count: Ratio) -> Bool {
  every mesh in train.meshes { turns_together(mesh, motions, count) }
}

// A ring that runs through the lost gear may turn with only one count. Returns that count, or
// :no_effect if no ring depends on it.
pub fn count_for_rings(train: Train, motions: [Motion]) -> Solution {
  proved require train.is_well_formed(), depends_one_way(train, motions)
  claim (result is :no_effect) == every mesh in train.meshes { not needs_count(mesh, motions) }
  claim if result is :fractional(teeth) { not teeth.exact().is_whole() }
  claim every count: Ratio {
    if all_turn(train, motions, count) { result.allows(count) }
  }

  for mesh in train.meshes {
    (one, other) = passing_rates(mesh, motions)
    if one.dependence == other.dependence { continue }
    if one.dependence is :fixed { return other.solve(one.scale) }
    if other.dependence is :fixed { return one.solve(other.scale) }
    never
  }

  :no_effect
}

// Fails unless every mesh can turn, at the lost gear's count or, if there's none, at any count.
pub fn check_meshes(train: Train, motions: [Motion], count: Fraction?) {
  proved require train.is_well_formed(), depends_one_way(train, motions)
  proved require count is not none or every mesh in train.meshes { not needs_count(mesh, motions) }
  claim every teeth: Ratio {
    if is_possible(teeth, count) { succeeds == all_turn(train, motions, teeth) }
  }

  claim if fails Jam { mesh } { train.meshes.has(mesh) }

  for mesh in train.meshes {
    if not can_turn(mesh, motions, count) { fail Jam { mesh } }
  }
}

// If the train can run at all with some count, then the motions that are forced on it turn.
pub proof fn turns_if_it_runs(train: Train, motions: [Motion], run: Run) {
  require motions.size == train.arbors.size, are_forced(train, motions), run.suits(train)
  claim all_turn(train, motions, run.count)
  claim every arbor, motion in motions { run.arbors[arbor].equals(motion.at(run.count)) } by {
    unfold is_forced(train, arbor, motion)
  }

  count = run.count
  prove every mesh in train.meshes { turns_together(mesh, motions, count) } by {
    (one, other) = (mesh.first, mesh.second)
    prove run.lets_mesh(one, other)
    unfold is_forced(train, one.arbor, motions[one.arbor])
    unfold is_forced(train, other.arbor, motions[other.arbor])
    (first, second) = (motions[one.arbor].at(count), motions[other.arbor].at(count))
    run.arbors[one.arbor].passes_alike(first, one, count)
    run.arbors[other.arbor].passes_alike(second, other, count)
    substitute_both(
      run.arbors[one.arbor].passing(one, count),
      run.arbors[other.arbor].passing(other, count),
      first.passing(one, count),
      second.passing(other, count),
    )
  }
}
