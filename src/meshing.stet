// Decides whether all the meshes can turn, and with what count of the lost gear.
part of motion

// The mesh closes a ring whose gears work against each other.
pub data Jam { mesh: Mesh }

// A ring that runs through the lost gear may turn with only one count. Returns that count, or
// :no_effect if no ring depends on it.
pub fn count_for_rings(train: Train, motions: [Motion]) -> Solution {
  proved require train.is_well_formed(), depends_one_way(train, motions)
  claim (result is :no_effect) == every mesh in train.meshes { not needs_count(mesh, motions) }
  claim if result is :fractional(teeth) { not teeth.exact().is_whole() }
  claim every count: Ratio {
    if all_turn(train, motions, count) { result.allows(count) }
  }

  for mesh in train.meshes {
    (one, other) = passing_rates(mesh, motions)
    if one.dependence == other.dependence { continue }
    if one.dependence is :fixed { return other.solve(one.scale) }
    if other.dependence is :fixed { return one.solve(other.scale) }
    never
  }

  :no_effect
}

// Fails unless every mesh can turn, at the lost gear's count or, if there's none, at any count.
pub fn check_meshes(train: Train, motions: [Motion], count: Fraction?) {
  proved require train.is_well_formed(), depends_one_way(train, motions)
  proved require count is not none or every mesh in train.meshes { not needs_count(mesh, motions) }
  claim every teeth: Ratio {
    if is_possible(teeth, count) { succeeds == all_turn(train, motions, teeth) }
  }

  claim if fails Jam { mesh } { train.meshes.has(mesh) }

  for mesh in train.meshes {
    if not can_turn(mesh, motions, count) { fail Jam { mesh } }
  }
}

fn can_turn(mesh: Mesh, motions: [Motion], count: Fraction?) -> Bool {
  proved require carries(motions, mesh.first), carries(motions, mesh.second)
  proved require count is not none or not needs_count(mesh, motions)
  claim every teeth: Ratio {
    if is_possible(teeth, count) { result == turns_together(mesh, motions, teeth) }
  }

  (one, other) = passing_rates(mesh, motions)
  are_opposed(mesh, motions) and one.matches(other, count)
}

// How many teeth pass in an hour, on each side of a mesh.
fn passing_rates(mesh: Mesh, motions: [Motion]) -> (Rate, Rate) {
  proved require carries(motions, mesh.first), carries(motions, mesh.second)
  claim needs_count(mesh, motions) == (result.0.dependence != result.1.dependence)
  claim every teeth: Ratio {
    turns_together(mesh, motions, teeth)
      == (are_opposed(mesh, motions) and result.0.at(teeth).equals(result.1.at(teeth)))
  }

  first = motions[mesh.first.arbor]
  second = motions[mesh.second.arbor]
  one = first.teeth_per_hour(mesh.first)
  other = second.teeth_per_hour(mesh.second)
  prove every teeth: Ratio {
    turns_together(mesh, motions, teeth)
      == (are_opposed(mesh, motions) and one.at(teeth).equals(other.at(teeth)))
  } by {
    substitute_both(
      one.at(teeth),
      other.at(teeth),
      first.at(teeth).passing(mesh.first, teeth),
      second.at(teeth).passing(mesh.second, teeth),
    )
  }

  (one, other)
}

fn are_opposed(mesh: Mesh, motions: [Motion]) -> Bool {
  proved require carries(motions, mesh.first), carries(motions, mesh.second)

  motions[mesh.first.arbor].direction != motions[mesh.second.arbor].direction
}

pub spec fn turns_together(mesh: Mesh, motions: [Motion], count: Ratio) -> Bool {
  run_at(motions, count).lets_mesh(mesh.first, mesh.second)
}

// Every mesh turns, if the lost gear has `count` teeth.
pub spec fn all_turn(train: Train, motions: [Motion], count: Ratio) -> Bool {
  every mesh in train.meshes { turns_together(mesh, motions, count) }
}

// The lost gear's count speeds up one side of the mesh and not the other.
pub spec fn needs_count(mesh: Mesh, motions: [Motion]) -> Bool {
  first = motions.get(mesh.first.arbor) else return false
  second = motions.get(mesh.second.arbor) else return false
  first.passing_power(mesh.first) != second.passing_power(mesh.second)
}

spec fn Motion.passing_power(self, gear: Gear) -> Int {
  @turns_per_hour.dependence.power() + if gear.teeth is :lost { 1 } else { 0 }
}

// If the train can run at all with some count, then the motions that are forced on it turn.
pub proof fn turns_if_it_runs(train: Train, motions: [Motion], run: Run) {
  require motions.size == train.arbors.size, are_forced(train, motions), run.suits(train)
  claim all_turn(train, motions, run.count)
  claim every arbor, motion in motions { run.arbors[arbor].equals(motion.at(run.count)) } by {
    unfold is_forced(train, arbor, motion)
  }

  count = run.count
  prove every mesh in train.meshes { turns_together(mesh, motions, count) } by {
    (one, other) = (mesh.first, mesh.second)
    (first, second) = (motions[one.arbor].at(count), motions[other.arbor].at(count))

    // On each side, the run passes as many teeth as the motion that's forced on it.
    run.arbors[one.arbor].passes_alike(first, one, count)
    run.arbors[other.arbor].passes_alike(second, other, count)
    substitute_both(
      run.arbors[one.arbor].passing(one, count),
      run.arbors[other.arbor].passing(other, count),
      first.passing(one, count),
      second.passing(other, count),
    )
  }
}

pub proof fn runs_if_all_turn(train: Train, motions: [Motion], count: Ratio) {
  require motions.size == train.arbors.size,
    follows_drive(train, motions),
    are_forced(train, motions)
  claim runs_with(train, count) == all_turn(train, motions, count)
  claim runs_with(train, count) == run_at(motions, count).suits(train)

  prove every run: Run {
    if run.suits(train) { all_turn(train, motions, run.count) }
  } by {
    turns_if_it_runs(train, motions, run)
  }
}
