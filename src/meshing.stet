// Decides whether all the meshes can turn, and what that needs of the lost gears' counts.
part of motion

// The mesh closes a ring whose gears work against each other.
pub data Jam { mesh: Mesh }

// A ring that runs through a lost gear turns with only some counts. Returns what all the rings
// need, leaving out whatever follows from the rest. Fails if no counts would do.
pub fn needs_of_rings(train: Train, motions: [Motion]) -> List<Need> {
  proved require train.is_well_formed(), depends_one_way(train, motions)
  claim if succeeds {
    every counts: Counts { all_turn(train, motions, counts) == all_hold(result, counts) }
  }

  claim if succeeds { are_ring_needs(result, train.lost_gears.size) }
  claim if fails Jam { mesh } {
    train.meshes.has(mesh) and every counts: Counts { not all_turn(train, motions, counts) }
  }

  var needs = List<Need>()
  for done, mesh in train.meshes {
    // A need is only kept if some count is left in it once the earlier ones are met.
    invariant are_ring_needs(needs, train.lost_gears.size)

    // The needs hold just when the meshes so far all turn.
    invariant every counts: Counts {
      all_hold(needs, counts)
        == every earlier in train.meshes[..done] { turns_together(earlier, motions, counts) }
    }

    if not are_opposed(mesh, motions) { fail Jam { mesh } }
    (one, other) = passing_rates(mesh, motions)
    if one == other { continue }
    need = remaining_need(needs, one.need_to_match(other))
    prove every counts: Counts {
      if all_hold(needs, counts) { turns_together(mesh, motions, counts) == need.holds(counts) }
    }

    if not need.product.is_one() {
      needs.push(need.upright())
    } else if not need.is_always_met() {
      fail Jam { mesh }
    }
  }

  needs
}

// Each need has some lost count in it. If just one gear is lost, there's one need at most.
pub spec fn are_ring_needs(needs: [Need], gear_count: Int) -> Bool {
  are_sized(needs, gear_count)
    and (every need in needs { not need.product.is_one() })
    and if gear_count == 1 { needs.size <= 1 }
}

// What's left of a ring's need, once the earlier ones are met.
fn remaining_need(earlier: [Need], need: Need) -> Need {
  spec gear_count = need.gear_count()
  proved require are_ring_needs(earlier, gear_count)
  claim result.gear_count() == gear_count
  claim if gear_count == 1 and not earlier.is_empty() { result.product.is_one() }
  claim every counts: Counts {
    if all_hold(earlier, counts) { result.holds(counts) == need.holds(counts) }
  }

  var rest = need
  for known in earlier {
    // Cancelling a gear that two rings share leaves another ring, which crosses each gear once.
    rest = rest.given(known) else panic("no ring has a count squared")
  }

  rest
}

// How many teeth pass in an hour, on each side of a mesh.
fn passing_rates(mesh: Mesh, motions: [Motion]) -> (Rate, Rate) {
  proved require carries(motions, mesh.first), carries(motions, mesh.second)
  claim motions[mesh.first.arbor].has_passing_powers(mesh.first, result.0)
  claim motions[mesh.second.arbor].has_passing_powers(mesh.second, result.1)
  claim every counts: Counts {
    turns_together(mesh, motions, counts)
      == (are_opposed(mesh, motions) and result.0.at(counts).equals(result.1.at(counts)))
  }

  first = motions[mesh.first.arbor]
  second = motions[mesh.second.arbor]
  one = first.teeth_per_hour(mesh.first)
  other = second.teeth_per_hour(mesh.second)
  prove every counts: Counts {
    turns_together(mesh, motions, counts)
      == (are_opposed(mesh, motions) and one.at(counts).equals(other.at(counts)))
  } by {
    substitute_both(
      one.at(counts),
      other.at(counts),
      first.at(counts).passing(mesh.first, counts),
      second.at(counts).passing(mesh.second, counts),
    )
  }

  (one, other)
}

fn are_opposed(mesh: Mesh, motions: [Motion]) -> Bool {
  proved require carries(motions, mesh.first), carries(motions, mesh.second)

  motions[mesh.first.arbor].direction != motions[mesh.second.arbor].direction
}

pub spec fn turns_together(mesh: Mesh, motions: [Motion], counts: Counts) -> Bool {
  run_at(motions, counts).lets_mesh(mesh.first, mesh.second)
}

// Every mesh turns, if the lost gears have these counts.
pub spec fn all_turn(train: Train, motions: [Motion], counts: Counts) -> Bool {
  every mesh in train.meshes { turns_together(mesh, motions, counts) }
}

// If the train can run at all with some counts, then the motions that are forced on it turn.
pub proof fn turns_if_it_runs(train: Train, motions: [Motion], run: Run) {
  require motions.size == train.arbors.size, are_forced(train, motions), run.suits(train)
  claim all_turn(train, motions, run.counts)
  claim every arbor, motion in motions { run.arbors[arbor].equals(motion.at(run.counts)) } by {
    unfold is_forced(train, arbor, motion)
  }

  counts = run.counts
  prove every mesh in train.meshes { turns_together(mesh, motions, counts) } by {
    (one, other) = (mesh.first, mesh.second)
    (first, second) = (motions[one.arbor].at(counts), motions[other.arbor].at(counts))

    // On each side, the run passes as many teeth as the motion that's forced on it.
    run.arbors[one.arbor].passes_alike(first, one, counts)
    run.arbors[other.arbor].passes_alike(second, other, counts)
    substitute_both(
      run.arbors[one.arbor].passing(one, counts),
      run.arbors[other.arbor].passing(other, counts),
      first.passing(one, counts),
      second.passing(other, counts),
    )
  }
}

pub proof fn runs_if_all_turn(train: Train, motions: [Motion], counts: Counts) {
  require motions.size == train.arbors.size,
    follows_drive(train, motions),
    are_forced(train, motions)
  claim runs_with(train, counts) == all_turn(train, motions, counts)
  claim runs_with(train, counts) == run_at(motions, counts).suits(train)

  prove every run: Run {
    if run.suits(train) { all_turn(train, motions, run.counts) }
  } by {
    turns_if_it_runs(train, motions, run)
  }
}
