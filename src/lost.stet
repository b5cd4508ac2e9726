// A lost gear, and the counts that the repairer says it might have.
import big { Nat }
import ./counts { Counts }
import ./fraction { Positive }
import ./ratio { Ratio }

// Both ends are included.
pub data Range { low: Positive, high: Positive } where low.compare(high) <= 0

pub fn Range.size(self) -> Nat {
  claim result.value() == @high.value() - @low.value() + 1

  gap = @high.checked_sub(@low) else never
  gap.add(Nat.from_u64(1))
}

// `range` is none for a count that's written as ?, which has no bounds.
pub data LostGear { name: Text, arbor: Size, range: Range? }

pub spec fn Range.has(self, teeth: Int) -> Bool { @low.value() <= teeth <= @high.value() }

// The count is whole, and within any range.
pub spec fn LostGear.admits(self, teeth: Ratio) -> Bool {
  teeth.is_whole() and if @range is some(range) { range.has(teeth.whole_part()) }
}

pub spec fn are_in_range(gears: [LostGear], counts: Counts) -> Bool {
  every gear, lost in gears { lost.admits(counts.at(gear)) }
}

pub spec fn has_one_unbounded_at_most(gears: [LostGear]) -> Bool {
  every one, first in gears {
    every other, second in gears {
      if first.range is none and second.range is none { one == other }
    }
  }
}
