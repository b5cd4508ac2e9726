// Finds every set of counts that meets some needs. It tries each count in each range, and works out
// the one count that has no bounds from the others.
import big { Nat }
import ./counts { CountSet }
import ./fraction { Positive }
import ./lost { LostGear, Range, has_one_unbounded_at_most }
import ./need { Need, are_sized, depend_on }

// Returns the sets in rising order. They have no count for a gear that no need depends on.
pub fn sets_that_meet(needs: [Need], gears: [LostGear]) -> List<CountSet> {
  proved require are_sized(needs, gears.size), has_one_unbounded_at_most(gears)

  // Hands that turn together have the same need, which is only worth testing once.
  var search = Search { needs: Set.of(needs).keys(), ranges: [], unbounded: none }
  for gear, lost in gears {
    need = needs.first_where(need => need.product.has(gear))
    search.ranges.push(if need is none { none } else { lost.range })
    if lost.range is none and need is some(fixing) { search.unbounded = (gear, fixing) }
  }

  var set: CountSet = search.ranges.map(range => range?.low)
  var sets = search.vary(0, edit set)
  sets.sort_with((one, other) => comes_before(one, other))
  sets
}

type Search {
  needs: List<Need>,
  ranges: List<Range?>,      // For each gear, the counts to try.
  unbounded: (Size, Need)?,  // The gear whose count is worked out, and a need that depends on it.
}

// Tries every count of the gears from `start` on. They come in, and go back, at their lowest.
fn Search.vary(self, start: Size, edit set: CountSet) -> List<CountSet> {
  // A range of one count is passed over. So each level of the recursion at least doubles the number
  // of sets to try, and it stays shallow however many gears there are.
  skipped = @ranges[start..].find_where(range => range is some(r) and r.low != r.high)
    else return @finish(edit set)
  gear = start + skipped
  range = @ranges[gear] else never

  var sets = List<CountSet>(), count = range.low
  while count.compare(range.high) <= 0 {
    set[gear] = count
    sets.append(@vary(gear + 1, edit set))
    count = count.add(Nat.from_u64(1))
  }

  set[gear] = range.low
  sets
}

// Returns the one set, if any, that has these counts of the gears with ranges and meets the needs.
fn Search.finish(self, edit set: CountSet) -> List<CountSet> {
  (gear, need) = @unbounded else return @keep_if_met(set)
  set[gear] = need.solve(gear, set) else return []
  sets = @keep_if_met(set)
  set[gear] = none
  sets
}

fn Search.keep_if_met(self, set: CountSet) -> List<CountSet> {
  if @needs.all(need => need.is_met(set)) { [set] } else { [] }
}

// Orders sets by their first counts, then their second, and so on.
fn comes_before(one: [Positive?], other: [Positive?]) -> Bool {
  require one.size == other.size

  for gear, count in one {
    if count is some(mine) and other[gear] is some(theirs) {
      order = mine.compare(theirs)
      if order != 0 { return order < 0 }
    }
  }

  false
}
