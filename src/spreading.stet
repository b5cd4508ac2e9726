// Finds each arbor's motion, by following the meshes out from the drive.
part of motion

// No chain of meshes joins this arbor to the driven one.
pub data Undriven { arbor: Text }

// Gives each arbor the motion that reaches it first, so `needs_of_rings` has the last word on a
// ring.
pub fn spread(train: Train) -> List<Motion> {
  proved require train.is_well_formed()
  claim if succeeds {
    follows_drive(train, result) and depends_one_way(train, result) and are_forced(train, result)
  }

  claim if fails Undriven { arbor: name } { names_unjoined(train, name) }

  found = follow_meshes(train)
  prove every arbor, entry in found {
    if entry is none { not is_joined(train, arbor) }
  } by {
    prove every path: List<Size> {
      if leads_from_drive(train, path) { path.last() != arbor }
    } by {
      stays_in_reach(train, found, path, path.size - 1)
    }
  }

  var motions = List<Motion>()
  for arbor, name in train.arbors {
    invariant motions.size == arbor and every done in 0..arbor { found[done] == motions[done] }

    motions.push(found[arbor] else fail Undriven { arbor: name })
  }

  motions
}

pub spec fn names_unjoined(train: Train, name: Text) -> Bool {
  any arbor, known in train.arbors { known == name and not is_joined(train, arbor) }
}

// Passes the drive's motion outward from mesh to mesh, and gives none for an arbor that it doesn't
// reach. Where meshes form a ring it follows only one way round.
fn follow_meshes(train: Train) -> List<Motion?> {
  proved require train.is_well_formed()
  claim result.size == train.arbors.size
  claim result[train.drive.arbor] == drive_motion(train)
  claim crosses_once(train, result), all_forced(train, result)
  claim every mesh in train.meshes {
    (result[mesh.first.arbor] is none) == (result[mesh.second.arbor] is none)
  }

  meshes_at = meshes_by_arbor(train)
  var found = List<Motion?>.filled(train.arbors.size, none)
  var waiting: List<Size> = [train.drive.arbor]
  found[train.drive.arbor] = drive_motion(train)
  while waiting.pop() is some(arbor) {
    invariant found.size == train.arbors.size and found[train.drive.arbor] == drive_motion(train)
    invariant every later in waiting { later < found.size and found[later] is not none }
    invariant crosses_once(train, found), all_forced(train, found)
    invariant every at, pairs in meshes_at {
      found[at] is none or waiting.has(at) or all_found(pairs, found)
    }

    decreases waiting.size + found.count(entry => entry is none)

    motion = found[arbor] else never
    for done, (driver, driven) in meshes_at[arbor] {
      invariant found.size == train.arbors.size and found[train.drive.arbor] == drive_motion(train)
      invariant every later in waiting { later < found.size and found[later] is not none }
      invariant found[arbor] == motion, crosses_once(train, found), all_forced(train, found)
      invariant all_found(meshes_at[arbor][..done], found)
      invariant every at, pairs in meshes_at {
        found[at] is none or waiting.has(at) or at == arbor or all_found(pairs, found)
      }

      if found[driven.arbor] is not none { continue }
      proof can_cross(train, found, driver, driven, motion)
      next = motion.across(driver, driven)
      proof still_crosses_once(train, found, driver, driven, motion, next)
      proof mesh_forces(train, driver, driven, motion, next)
      found[driven.arbor] = next
      waiting.push(driven.arbor)
    }
  }

  found
}

fn drive_motion(train: Train) -> Motion {
  claim is_forced(train, train.drive.arbor, result)
  claim result.direction == train.drive.direction
  claim every counts: Counts {
    result.turns_per_hour.at(counts) == train.drive.turns_per_hour.exact()
  }

  claim result.turns_per_hour.gear_count() == train.lost_gears.size
    and result.turns_per_hour.product.is_one()

  drive = train.drive
  speed = Rate { scale: drive.turns_per_hour, product: Product.one(train.lost_gears.size) }
  Motion { direction: drive.direction, turns_per_hour: speed }
}

// For each arbor, lists its meshes as one of its own gears and then the other arbor's.
fn meshes_by_arbor(train: Train) -> List<List<(Gear, Gear)>> {
  proved require train.is_well_formed()
  claim result.size == train.arbors.size
  claim every arbor, pairs in result {
    every pair in pairs { pair.0.arbor == arbor and train.has_mesh(pair.0, pair.1) }
  }

  claim every mesh in train.meshes {
    result[mesh.first.arbor].has((mesh.first, mesh.second))
      and result[mesh.second.arbor].has((mesh.second, mesh.first))
  }

  var meshes_at = List.filled(train.arbors.size, List<(Gear, Gear)>())
  for mesh in train.meshes {
    meshes_at[mesh.first.arbor].push((mesh.first, mesh.second))
    meshes_at[mesh.second.arbor].push((mesh.second, mesh.first))
  }

  meshes_at
}

// Returns the motion of the arbor that `driven` is on, given that of `driver`'s.
fn Motion.across(self, driver: Gear, driven: Gear) -> Motion {
  proved require @can_carry(driver)
  proved require if driven.teeth is :lost(lost) {
    lost < @turns_per_hour.gear_count() and @turns_per_hour.power(lost) >= 0
  }

  claim result.direction != @direction
  claim result.turns_per_hour.gear_count() == @turns_per_hour.gear_count()
  claim every lost in 0..@turns_per_hour.gear_count() {
    result.turns_per_hour.power(lost)
      == @turns_per_hour.power(lost) + driver.teeth.power(lost) - driven.teeth.power(lost)
  }

  claim every counts: Counts {
    result.at(counts).passing(driven, counts).equals(@at(counts).passing(driver, counts))
  }

  passing = @teeth_per_hour(driver)
  motion = Motion { direction: @direction.reversed(), turns_per_hour: passing.over(driven.teeth) }
  prove every counts: Counts {
    motion.at(counts).passing(driven, counts).equals(@at(counts).passing(driver, counts))
  } by {
    substitute(
      passing.at(counts),
      @at(counts).passing(driver, counts),
      motion.at(counts).passing(driven, counts),
    )
  }

  motion
}

// Spreading reaches a lost gear's arbor only once, and no rate depends on its count until then.
// If it comes in through that gear, the count can only divide rates. Otherwise it can only multiply
// those of other arbors.
spec fn crosses_once(train: Train, found: [Motion?]) -> Bool {
  opaque
  every entry in found {
    if entry is some(motion) {
      motion.turns_per_hour.gear_count() == train.lost_gears.size
        and every gear, lost in train.lost_gears {
          may_have_power(found.get(lost.arbor) else none, gear, motion.turns_per_hour.power(gear))
        }
    }
  }
}

// `own` is the motion of the lost gear's own arbor, if that's been found.
spec fn may_have_power(own: Motion?, gear: Int, power: Int) -> Bool {
  motion = own else return power == 0
  own_power = motion.turns_per_hour.power(gear)
  own_power <= 0 and own_power <= power <= own_power + 1
}

spec fn all_forced(train: Train, found: [Motion?]) -> Bool {
  every arbor, entry in found {
    if entry is some(motion) { is_forced(train, arbor, motion) }
  }
}

spec fn all_found(pairs: [(Gear, Gear)], found: [Motion?]) -> Bool {
  every pair in pairs { found.get(pair.1.arbor) is some(some(_)) }
}

proof fn can_cross(train: Train, found: [Motion?], driver: Gear, driven: Gear, motion: Motion) {
  require train.is_well_formed(), train.has_mesh(driver, driven), found.size == train.arbors.size
  require crosses_once(train, found), found[driver.arbor] == motion, found[driven.arbor] is none
  claim motion.turns_per_hour.gear_count() == train.lost_gears.size and motion.can_carry(driver)
  claim if driven.teeth is :lost(lost) {
    lost < train.lost_gears.size and motion.turns_per_hour.power(lost) == 0
  }
}

proof fn still_crosses_once(
  train: Train,
  found: [Motion?],
  driver: Gear,
  driven: Gear,
  motion: Motion,
  next: Motion,
) {
  require train.is_well_formed(), train.has_mesh(driver, driven), found.size == train.arbors.size
  require crosses_once(train, found), found[driver.arbor] == motion, found[driven.arbor] is none
  require next.turns_per_hour.gear_count() == train.lost_gears.size
  require every lost, _ in train.lost_gears {
    next.turns_per_hour.power(lost)
      == motion.turns_per_hour.power(lost) + driver.teeth.power(lost) - driven.teeth.power(lost)
  }

  claim crosses_once(train, found.with_item_at(driven.arbor, next))
}

// A gear has no choice but to follow one that it meshes with.
proof fn mesh_forces(train: Train, driver: Gear, driven: Gear, motion: Motion, next: Motion) {
  require train.has_mesh(driver, driven), is_forced(train, driver.arbor, motion)
  require next.direction != motion.direction
  require every counts: Counts {
    next.at(counts).passing(driven, counts).equals(motion.at(counts).passing(driver, counts))
  }

  claim is_forced(train, driven.arbor, next)

  prove every run: Run {
    if run.suits(train) {
      run.arbors.get(driven.arbor) is some(actual) and actual.equals(next.at(run.counts))
    }
  } by {
    (from, to, counts) = (run.arbors[driver.arbor], run.arbors[driven.arbor], run.counts)
    from.passes_alike(motion.at(counts), driver, counts)
    substitute_both(
      from.passing(driver, counts),
      motion.at(counts).passing(driver, counts),
      to.passing(driven, counts),
      next.at(counts).passing(driven, counts),
    )
  }
}

// No chain of meshes leaves the arbors that `follow_meshes` found.
proof fn stays_in_reach(train: Train, found: [Motion?], path: [Size], step: Int) {
  require train.is_well_formed(), found.size == train.arbors.size
  require found[train.drive.arbor] is not none
  require every mesh in train.meshes {
    (found[mesh.first.arbor] is none) == (found[mesh.second.arbor] is none)
  }

  require leads_from_drive(train, path), 0 <= step < path.size
  claim found.get(path[step]) is some(some(_))

  if step > 0 { stays_in_reach(train, found, path, step - 1) }
}
