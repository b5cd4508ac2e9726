// Finds every set of counts that meets some needs. It tries each count in each range, and works out
// the one count that has no bounds from the others.
part proofs/search

import big { Nat }
import ./counts { CountSet, Counts, allows, are_distinct, counts_in, is_listed }
import ./fraction { Positive }
import ./lost { LostGear, Range, are_in_range, has_one_unbounded_at_most }
import ./need { Need, all_hold, are_sized, depend_on, hold_alike }

// The set meets every need. It has a count, within any range, for just the gears that they depend
// on.
pub spec fn is_solution(set: [Positive?], needs: [Need], gears: [LostGear]) -> Bool {
  set.size == gears.size and all_hold(needs, counts_in(set)) and every gear, count in set {
    (count is not none) == depend_on(needs, gear)
      and if count is some(teeth) and gears[gear].range is some(range) { range.has(teeth.value()) }
  }
}

// Returns the sets in rising order.
pub fn sets_that_meet(needs: [Need], gears: [LostGear]) -> List<CountSet> {
  proved require are_sized(needs, gears.size), has_one_unbounded_at_most(gears)
  claim every set in result { is_solution(set, needs, gears) }
  claim every counts: Counts {
    if are_in_range(gears, counts) and all_hold(needs, counts) { is_listed(result, counts) }
  }

  claim are_distinct(result)

  search = plan(needs, gears)
  var set: CountSet = search.ranges.map(range => range?.low)
  var sets = search.vary(0, edit set)
  prove every found in sets { is_solution(found, needs, gears) }
  sets.sort_with((one, other) => comes_before(one, other))
  sets
}

type Search {
  needs: List<Need>,
  ranges: List<Range?>,      // For each gear, the counts to try.
  unbounded: (Size, Need)?,  // The gear whose count is worked out, and a need that depends on it.
}

fn plan(needs: [Need], gears: [LostGear]) -> Search {
  proved require are_sized(needs, gears.size), has_one_unbounded_at_most(gears)
  claim result.is_sound() and result.ranges.size == gears.size
  claim (every need in needs { result.needs.has(need) })
    and every need in result.needs { needs.has(need) }
  claim every gear, range in result.ranges {
    range == if depend_on(needs, gear) { gears[gear].range } else { none }
  }

  var ranges = List<Range?>(), unbounded: (Size, Need)? = none
  for gear, lost in gears {
    invariant ranges.size == gear
    invariant every done, range in ranges {
      range == if depend_on(needs, done) { gears[done].range } else { none }
    }

    invariant if unbounded is some((at, need)) {
      at < gear and gears[at].range is none and needs.has(need) and need.product.has(at)
    }

    invariant every done in 0..gear {
      if gears[done].range is none and depend_on(needs, done) {
        unbounded is some((at, _)) and at == done
      }
    }

    need = needs.first_where(need => need.product.has(gear))
    ranges.push(if need is none { none } else { lost.range })
    if lost.range is none and need is some(fixing) { unbounded = (gear, fixing) }
  }

  // Hands that turn together have the same need, which is only worth testing once.
  Search { needs: Set.of(needs).keys(), ranges, unbounded }
}

// Tries every count of the gears from `start` on. They come in, and go back, at their lowest.
fn Search.vary(self, start: Size, edit set: CountSet) -> List<CountSet> {
  proved require @is_sound(), start <= @ranges.size, @is_trial(set)
  proved require every gear in start..set.size { set[gear] == @ranges[gear]?.low }
  claim set == old set
  claim every found in result { @is_answer(found) and extends(found, set, start) }
  claim every counts: Counts {
    if @covers(counts) and allows(set[..start], counts) { is_listed(result, counts) }
  }

  claim are_distinct(result)

  gear = @next_to_vary(start)
  prove every counts: Counts {
    if @covers(counts) and allows(set[..start], counts) { allows(set[..gear], counts) }
  }

  if gear == set.size { return @finish(edit set) }
  spec initial = set
  range = @ranges[gear] else never

  var sets = List<CountSet>(), count: Positive = range.low
  while count.compare(range.high) <= 0 {
    invariant range.low.value() <= count.value()

    // No set with a smaller count of this gear has been missed or repeated.
    invariant @has_all_below(sets, initial, gear, count.value())

    set[gear] = count
    more = @vary(gear + 1, edit set)
    proof @adds_next(sets, more, initial, set, gear, count)
    sets.append(more)
    count = count.add(Nat.from_u64(1))
  }

  set[gear] = range.low
  sets
}

// Passes over any range of one count. So each level of `vary` at least doubles the number of sets
// to try, and it stays shallow however many gears there are. Returns the number of gears at the
// end.
fn Search.next_to_vary(self, start: Size) -> Size {
  proved require start <= @ranges.size
  claim start <= result <= @ranges.size and @ranges.get(result) is not some(none)
  claim every gear in start..result {
    if @ranges[gear] is some(range) { range.low == range.high }
  }

  for gear in start..@ranges.size {
    if @ranges[gear] is some(range) and range.low != range.high { return gear }
  }

  @ranges.size
}

// Returns the one set, if any, that has these counts of the gears with ranges and meets the needs.
fn Search.finish(self, edit set: CountSet) -> List<CountSet> {
  proved require @is_sound(), @is_trial(set)
  claim set == old set and result.size <= 1
  claim every found in result { @is_answer(found) and extends(found, set, set.size) }
  claim every counts: Counts {
    if @covers(counts) and allows(set, counts) { is_listed(result, counts) }
  }

  (gear, need) = @unbounded else return @keep_if_met(set)
  prove every counts: Counts {
    if @covers(counts) and allows(set, counts) {
      need.holds(counts)
        and need.product.sees_alike(counts, counts_in(set), gear)
        and counts.at(gear).is_whole()
    }
  }

  set[gear] = need.solve(gear, set) else return []
  sets = @keep_if_met(set)
  set[gear] = none
  sets
}

fn Search.keep_if_met(self, set: CountSet) -> List<CountSet> {
  proved require are_sized(@needs, set.size)
  proved require every gear, count in set { count is not none or not depend_on(@needs, gear) }
  claim result == [] or (result == [set] and all_hold(@needs, counts_in(set)))
  claim every counts: Counts {
    if all_hold(@needs, counts) and allows(set, counts) { result == [set] }
  } by {
    hold_alike(@needs, set, counts)
  }

  if @needs.all(need => need.is_met(set)) { [set] } else { [] }
}

// Orders sets by their first counts, then their second, and so on.
fn comes_before(one: [Positive?], other: [Positive?]) -> Bool {
  require one.size == other.size

  for gear, count in one {
    if count is some(mine) and other[gear] is some(theirs) {
      order = mine.compare(theirs)
      if order != 0 { return order < 0 }
    }
  }

  false
}
