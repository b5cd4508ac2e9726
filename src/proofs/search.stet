// What the search keeps true as it goes.
part of search

// It tries or works out a count for just the gears that the needs depend on.
spec fn Search.is_sound(self) -> Bool {
  are_sized(@needs, @ranges.size)
    and (every gear, range in @ranges {
      depend_on(@needs, gear) == (range is not none or @works_out(gear))
    })
    and if @unbounded is some((gear, need)) {
      @ranges.get(gear) is some(none) and @needs.has(need) and need.product.has(gear)
    }
}

spec fn Search.works_out(self, gear: Int) -> Bool { @unbounded is some((at, _)) and at == gear }

// The search has to find these counts.
spec fn Search.covers(self, counts: Counts) -> Bool {
  all_hold(@needs, counts) and every gear, entry in @ranges {
    counts.at(gear).is_whole()
      and if entry is some(range) { range.has(counts.at(gear).whole_part()) }
  }
}

// The set has a count from each range, and no others.
spec fn Search.is_trial(self, set: [Positive?]) -> Bool {
  set.size == @ranges.size and every gear, entry in @ranges {
    if entry is some(range) {
      set[gear] is some(count) and range.has(count.value())
    } else {
      set[gear] is none
    }
  }
}

spec fn Search.is_answer(self, set: [Positive?]) -> Bool {
  opaque
  set.size == @ranges.size and all_hold(@needs, counts_in(set)) and every gear, entry in @ranges {
    if entry is some(range) {
      set[gear] is some(count) and range.has(count.value())
    } else {
      (set[gear] is not none) == @works_out(gear)
    }
  }
}

// The set that was found has the trial's counts, for the gears before `end`.
spec fn extends(found: [Positive?], trial: [Positive?], end: Int) -> Bool {
  found.size == trial.size
    and every gear, count in trial { gear >= end or count is none or found[gear] == count }
}

// These are all the sets that go on from the trial with a count below `limit` for the gear.
spec fn Search.has_all_below(
  self,
  sets: [CountSet],
  trial: [Positive?],
  gear: Size,
  limit: Int,
) -> Bool {
  opaque

  require gear < trial.size

  are_distinct(sets)
    and (every found in sets {
      @is_answer(found)
        and extends(found, trial, gear)
        and found[gear] is some(count)
        and count.value() < limit
    })
    and every counts: Counts {
      if @covers(counts)
          and allows(trial[..gear], counts)
          and counts.at(gear).whole_part() < limit {
        is_listed(sets, counts)
      }
    }
}

proof fn Search.adds_next(
  self,
  sets: [CountSet],
  more: [CountSet],
  trial: [Positive?],
  next: [Positive?],
  gear: Size,
  count: Positive,
) {
  require gear < trial.size, trial.size == next.size == @ranges.size, next[gear] == count
  require every other in 0..gear { next[other] == trial[other] }
  require @has_all_below(sets, trial, gear, count.value()), are_distinct(more)
  require every found in more { @is_answer(found) and extends(found, next, gear + 1) }
  require every counts: Counts {
    if @covers(counts) and allows(next[..gear + 1], counts) { is_listed(more, counts) }
  }

  claim @has_all_below(sets + more, trial, gear, count.value() + 1)
}
