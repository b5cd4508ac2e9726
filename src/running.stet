// What it means for a train to run, which is what the claims hold the program to. Nothing here is
// ever worked out, and none of it knows how the program finds its answers.
import ./counts { Counts }
import ./ratio { Ratio, multiply_sides }
import ./train { Direction, Gear, Subject, Train, Wanted }

pub spec data Turning { direction: Direction, turns_per_hour: Ratio }

// One way that a train might run: counts for the lost gears, which may be fractions, and how each
// arbor turns.
pub spec data Run { counts: Counts, arbors: List<Turning> }

pub spec fn Turning.equals(self, other: Turning) -> Bool {
  @direction == other.direction and @turns_per_hour.equals(other.turns_per_hour)
}

// How many teeth of a gear on this arbor pass in an hour, if the lost gears have these counts.
pub spec fn Turning.passing(self, gear: Gear, counts: Counts) -> Ratio {
  @turns_per_hour.times(gear.teeth.at(counts))
}

pub proof fn Turning.passes_alike(self, other: Turning, gear: Gear, counts: Counts) {
  claim @turns_per_hour.equals(other.turns_per_hour)
    == @passing(gear, counts).equals(other.passing(gear, counts))

  teeth = gear.teeth.at(counts)
  multiply_sides(@turns_per_hour, other.turns_per_hour, teeth, teeth)
}

// The two gears turn opposite ways, and pass the same number of teeth in an hour.
pub spec fn Run.lets_mesh(self, one: Gear, other: Gear) -> Bool {
  first = @arbors.get(one.arbor) else return false
  second = @arbors.get(other.arbor) else return false
  first.direction != second.direction
    and first.passing(one, @counts).equals(second.passing(other, @counts))
}

// The driven arbor turns as the repairer said.
pub spec fn Run.follows_drive(self, train: Train) -> Bool {
  @arbors.get(train.drive.arbor) is some(driven)
    and driven.direction == train.drive.direction
    and driven.turns_per_hour.equals(train.drive.turns_per_hour.exact())
}

// The train can run this way.
pub spec fn Run.suits(self, train: Train) -> Bool {
  @arbors.size == train.arbors.size
    and @follows_drive(train)
    and every mesh in train.meshes { @lets_mesh(mesh.first, mesh.second) }
}

// The beats or the hand's turns in an hour. The clock beats twice for each tooth of the escape
// wheel.
pub spec fn Run.rate_of(self, train: Train, subject: Subject) -> Ratio {
  require train.escape_wheel.arbor < @arbors.size, subject.belongs(@arbors.size)

  wheel = train.escape_wheel
  match subject {
    :beats => @arbors[wheel.arbor].passing(wheel, @counts).times(Ratio.whole(2))
    :hand(hand) => @arbors[hand.arbor].turns_per_hour
  }
}

// The train can run this way, and then keeps every rate that's wanted.
pub spec fn Run.fits(self, train: Train) -> Bool {
  require train.is_well_formed()

  @suits(train) and every wanted in train.wanted {
    @rate_of(train, wanted.subject).equals(wanted.per_hour.exact())
  }
}

// A clock is fast if its dial shows an hour before the pendulum has made an hour's beats. A hand is
// fast if it makes more turns in an hour than it should.
pub spec fn runs_fast(wanted: Wanted, actual: Ratio) -> Bool {
  match wanted.subject {
    :beats => actual.is_below(wanted.per_hour.exact())
    :hand(_) => wanted.per_hour.exact().is_below(actual)
  }
}

pub spec fn runs_with(train: Train, counts: Counts) -> Bool {
  opaque
  any run: Run { run.counts == counts and run.suits(train) }
}

pub spec fn fits_with(train: Train, counts: Counts) -> Bool {
  opaque

  require train.is_well_formed()

  any run: Run { run.counts == counts and run.fits(train) }
}

pub spec fn are_whole(train: Train, counts: Counts) -> Bool {
  every gear, _ in train.lost_gears { counts.at(gear).is_whole() }
}

// The train has one lost gear. It runs with this many teeth, and jams with any other number.
pub spec fn runs_only_with(train: Train, teeth: Ratio) -> Bool {
  train.lost_gears.size == 1
    and every counts: Counts { runs_with(train, counts) == counts.at(0).equals(teeth) }
}

// The train has one lost gear. It keeps the rates wanted with this many teeth, and with no other
// number.
pub spec fn fits_only_with(train: Train, teeth: Ratio) -> Bool {
  require train.is_well_formed()

  train.lost_gears.size == 1
    and every counts: Counts { fits_with(train, counts) == counts.at(0).equals(teeth) }
}

// The train runs with some whole counts. Changing this gear's alone, to any whole number, neither
// jams it nor changes a rate wanted.
pub spec fn has_no_effect(train: Train, gear: Size) -> Bool {
  opaque

  require train.is_well_formed()

  (any counts: Counts { are_whole(train, counts) and runs_with(train, counts) })
    and every counts: Counts, teeth: Ratio {
      if are_whole(train, counts) and teeth.is_whole() and runs_with(train, counts) {
        runs_with(train, counts.changed(gear, teeth))
          and give_same_rates(train, counts, counts.changed(gear, teeth))
      }
    }
}

// However the train runs with the two lots of counts, each rate wanted is the same with both.
pub spec fn give_same_rates(train: Train, before: Counts, after: Counts) -> Bool {
  opaque

  require train.is_well_formed()

  every one: Run, other: Run {
    if one.counts == before and other.counts == after and one.suits(train) and other.suits(train) {
      every wanted in train.wanted {
        one.rate_of(train, wanted.subject).equals(other.rate_of(train, wanted.subject))
      }
    }
  }
}

pub spec fn is_all_joined(train: Train) -> Bool {
  every arbor, _ in train.arbors { is_joined(train, arbor) }
}

// A chain of meshes leads from the driven arbor to this one.
pub spec fn is_joined(train: Train, arbor: Size) -> Bool {
  any path: List<Size> { path.last() == arbor and leads_from_drive(train, path) }
}

pub spec fn leads_from_drive(train: Train, path: [Size]) -> Bool {
  path.first() == train.drive.arbor and every step in 1..path.size {
    any mesh in train.meshes {
      ends = (mesh.first.arbor, mesh.second.arbor)
      ends == (path[step - 1], path[step]) or ends == (path[step], path[step - 1])
    }
  }
}
