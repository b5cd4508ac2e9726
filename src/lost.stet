// A lost gear, and the counts that the repairer says it might have.
import big { Nat }
import ./fraction { Positive }
import ./ratio { Ratio }

// Both ends are included.
pub data Range { low: Positive, high: Positive } where low.compare(high) <= 0

pub fn Range.size(self) -> Nat {
  claim result.value() == @high.value() - @low.value() + 1

  gap = @high.checked_sub(@low) else never
  gap.add(Nat.from_u64(1))
}

// `range` is none for a count that's written as ?, which has no bounds.
pub data LostGear { name: Text, arbor: Size, range: Range? }

// The count is whole, and within any range.
pub spec fn LostGear.admits(self, teeth: Ratio) -> Bool {
  teeth.is_whole()
    and if @range is some(range) {
      range.low.value() <= teeth.top / teeth.bottom <= range.high.value()
    }
}

pub spec fn has_one_unbounded_at_most(gears: [LostGear]) -> Bool {
  every one, first in gears {
    every other, second in gears {
      if first.range is none and second.range is none { one == other }
    }
  }
}
