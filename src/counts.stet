// Tooth counts for the lost gears. A lost gear is known by its position in the order written.
import ./fraction { Positive }
import ./ratio { Ratio }

// A whole count for each lost gear, or none for a gear that's left unsolved.
pub type CountSet = List<Positive?>

// For claims: a count for every lost gear, which may be a fraction.
pub spec data Counts { teeth: List<Ratio> }

pub spec fn Counts.at(self, gear: Int) -> Ratio { @teeth.get(gear) else Ratio.whole(1) }

// The same counts, apart from this gear's.
pub spec fn Counts.changed(self, gear: Size, teeth: Ratio) -> Counts {
  opaque

  claim every other: Size {
    result.at(other) == if other == gear { teeth } else { @at(other) }
  }

  size = max(@teeth.size, gear + 1)
  Counts { teeth: range_list(0, size).map(other => if other == gear { teeth } else { @at(other) }) }
}

// The counts agree with the set. A gear that it leaves unsolved may have any number of teeth.
pub spec fn allows(set: [Positive?], counts: Counts) -> Bool {
  every gear, count in set {
    if count is some(teeth) { counts.at(gear).equals(Ratio.whole(teeth.value())) }
  }
}

// The set's counts, with one tooth for each gear that it leaves unsolved.
pub spec fn counts_in(set: [Positive?]) -> Counts {
  opaque

  claim every gear, count in set { result.at(gear) == Ratio.whole(teeth_or_one(count)) }

  Counts { teeth: set.map(count => Ratio.whole(teeth_or_one(count))) }
}

pub spec fn teeth_or_one(count: Positive?) -> Int {
  claim result > 0

  if count is some(teeth) { teeth.value() } else { 1 }
}

// One of the sets agrees with the counts.
pub spec fn is_listed(sets: [CountSet], counts: Counts) -> Bool {
  any set in sets { allows(set, counts) }
}

pub spec fn are_distinct(sets: [CountSet]) -> Bool {
  every first, one in sets {
    every second, other in sets { first == second or differ(one, other) }
  }
}

// Some gear has one count in one set, and another count in the other.
pub spec fn differ(one: [Positive?], other: [Positive?]) -> Bool {
  any gear, count in one {
    count is some(mine) and other.get(gear) is some(some(theirs)) and mine.value() != theirs.value()
  }
}
