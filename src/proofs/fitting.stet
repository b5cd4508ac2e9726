// Lemmas that carry what's known of the needs over to the counts that a train runs and fits with.
part of reading

spec fn is_need_of(need: Need, rate: Rate, wanted: Fraction) -> Bool {
  need.product == rate.product
    and every counts: Counts { need.holds(counts) == rate.at(counts).equals(wanted.exact()) }
}

spec fn are_needs(needs: [Need], train: Train, rates: [Rate], rings: [Need]) -> Bool {
  rates.size == train.wanted.size
    and needs.size == rates.size + rings.size
    and are_sized(needs, train.lost_gears.size)
    and (every index, rate in rates {
      is_need_of(needs[index], rate, train.wanted[index].per_hour)
    })
    and needs[rates.size..] == rings
}

spec fn has_effect(train: Train) -> Bool {
  require train.is_well_formed()

  any gear, _ in train.lost_gears { not has_no_effect(train, gear) }
}

spec fn nothing_fits(train: Train) -> Bool {
  require train.is_well_formed()

  every counts: Counts {
    not (are_in_range(train.lost_gears, counts) and fits_with(train, counts))
  }
}

// All that `evaluate` claims of its sets.
spec fn are_answers(train: Train, rates: [Rate], sets: [CountSet]) -> Bool {
  require train.is_well_formed()

  sets.size > 0
    and are_distinct(sets)
    and (every set in sets { is_answer(train, set) })
    and (every counts: Counts {
      if are_in_range(train.lost_gears, counts) and fits_with(train, counts) {
        is_listed(sets, counts)
      }
    })
    and if any count in sets[0] { count is not none } {
      (every set in sets { fits_and_is_in_range(train, set) })
        and if sets[0] is [some(count)] { fits_only_with(train, Ratio.whole(count.value())) }
    } else {
      every rate in rates { rate.product.is_one() }
    }
}

// The train runs with the set, which has counts for just the gears that have an effect.
spec fn is_answer(train: Train, set: [Positive?]) -> Bool {
  require train.is_well_formed()

  set.size == train.lost_gears.size
    and (every gear, count in set { (count is none) == has_no_effect(train, gear) })
    and every counts: Counts {
      if allows(set, counts) { runs_with(train, counts) }
    }
}

proof fn fits_if_met(train: Train, rates: [Rate], rings: [Need], needs: [Need], counts: Counts) {
  require train.is_well_formed(),
    describe(train, rates, rings),
    are_needs(needs, train, rates, rings)
  claim fits_with(train, counts) == all_hold(needs, counts)
  claim if fits_with(train, counts) { runs_with(train, counts) }

  prove every run: Run {
    if run.suits(train) { run.fits(train) == all_hold(needs[..rates.size], run.counts) }
  } by {
    prove every index, wanted in train.wanted {
      run.rate_of(train, wanted.subject).equals(wanted.per_hour.exact())
        == needs[index].holds(run.counts)
    } by {
      unfold is_rate_of(train, wanted.subject, rates[index])
    }
  }
}

// Two runs have the same rate just when the counts make the same of its product.
proof fn rates_follow_product(train: Train, subject: Subject, rate: Rate, one: Run, other: Run) {
  require train.is_well_formed(),
    subject.belongs(train.arbors.size),
    is_rate_of(train, subject, rate)
  require one.suits(train), other.suits(train)
  claim one.rate_of(train, subject).equals(other.rate_of(train, subject))
    == rate.product.at(one.counts).equals(rate.product.at(other.counts))

  substitute_both(
    one.rate_of(train, subject),
    other.rate_of(train, subject),
    rate.at(one.counts),
    rate.at(other.counts),
  )
  multiply_sides(
    rate.product.at(one.counts),
    rate.product.at(other.counts),
    rate.scale.exact(),
    rate.scale.exact(),
  )
}

// A new count for one gear does no harm just when no need depends on that gear.
proof fn changing_count(
  train: Train,
  rates: [Rate],
  rings: [Need],
  needs: [Need],
  counts: Counts,
  gear: Size,
  teeth: Ratio,
) {
  require train.is_well_formed(),
    describe(train, rates, rings),
    are_needs(needs, train, rates, rings)
  require gear < train.lost_gears.size, runs_with(train, counts)
  claim (runs_with(train, counts.changed(gear, teeth))
      and give_same_rates(train, counts, counts.changed(gear, teeth)))
    == (not depend_on(needs, gear) or counts.at(gear).equals(teeth))

  after = counts.changed(gear, teeth)
  is_same = counts.at(gear).equals(teeth)

  prove every ring in rings { ring.holds(after) == (not ring.product.has(gear) or is_same) } by {
    if ring.product.has(gear) { ring.fixes(counts, after, gear) }
  }

  prove every rate in rates {
    rate.product.at(counts).equals(rate.product.at(after))
      == (not rate.product.has(gear) or is_same)
  } by {
    rate.product.changes_by(counts, after, gear)
  }

  if runs_with(train, after) {
    same_rates_if_same_products(train, rates, rings, counts, after)
  }
}

proof fn same_rates_if_same_products(
  train: Train,
  rates: [Rate],
  rings: [Need],
  before: Counts,
  after: Counts,
) {
  require train.is_well_formed(),
    describe(train, rates, rings),
    runs_with(train, before),
    runs_with(train, after)
  claim give_same_rates(train, before, after)
    == every rate in rates { rate.product.at(before).equals(rate.product.at(after)) }

  prove every one: Run, other: Run {
    if one.counts == before and other.counts == after and one.suits(train) and other.suits(train) {
      (every wanted in train.wanted {
        one.rate_of(train, wanted.subject).equals(other.rate_of(train, wanted.subject))
      }) == every rate in rates { rate.product.at(before).equals(rate.product.at(after)) }
    }
  } by {
    prove every index, wanted in train.wanted {
      one.rate_of(train, wanted.subject).equals(other.rate_of(train, wanted.subject))
        == rates[index].product.at(before).equals(rates[index].product.at(after))
    } by {
      rates_follow_product(train, wanted.subject, rates[index], one, other)
    }
  }
}

proof fn no_effect_if_not_needed(
  train: Train,
  rates: [Rate],
  rings: [Need],
  needs: [Need],
  gear: Size,
) {
  require train.is_well_formed(),
    describe(train, rates, rings),
    are_needs(needs, train, rates, rings)
  require gear < train.lost_gears.size
  claim has_no_effect(train, gear)
    == (not depend_on(needs, gear)
      and any counts: Counts { are_whole(train, counts) and runs_with(train, counts) })

  prove every counts: Counts, teeth: Ratio {
    if runs_with(train, counts) {
      (runs_with(train, counts.changed(gear, teeth))
          and give_same_rates(train, counts, counts.changed(gear, teeth)))
        == (not depend_on(needs, gear) or counts.at(gear).equals(teeth))
    }
  } by {
    changing_count(train, rates, rings, needs, counts, gear, teeth)
  }

  // A gear that has no effect could have one tooth or two, and its count can't equal both.
  unfold has_no_effect(train, gear)
  prove every counts: Counts {
    if has_no_effect(train, gear) and are_whole(train, counts) and runs_with(train, counts) {
      not depend_on(needs, gear)
    }
  } by {
    teeth = if counts.at(gear).equals(Ratio.whole(1)) { Ratio.whole(2) } else { Ratio.whole(1) }
    prove teeth.is_whole() and not counts.at(gear).equals(teeth)
  }
}

proof fn answer_without_counts(
  train: Train,
  rates: [Rate],
  rings: [Need],
  needs: [Need],
  set: CountSet,
) {
  require train.is_well_formed(),
    describe(train, rates, rings),
    are_needs(needs, train, rates, rings)
  require are_ring_needs(rings, train.lost_gears.size),
    every need in needs { need.product.is_one() }
  require set.size == train.lost_gears.size, every count in set { count is none }
  claim are_answers(train, rates, [set])

  prove are_whole(train, counts_in(set)) and runs_with(train, counts_in(set))
  prove every gear, _ in train.lost_gears { has_no_effect(train, gear) } by {
    no_effect_if_not_needed(train, rates, rings, needs, gear)
  }
}

proof fn answer_with_counts(
  train: Train,
  rates: [Rate],
  rings: [Need],
  needs: [Need],
  sets: [CountSet],
) {
  require train.is_well_formed(),
    describe(train, rates, rings),
    are_needs(needs, train, rates, rings)
  require any need in needs { not need.product.is_one() }
  require are_distinct(sets), every set in sets { is_solution(set, needs, train.lost_gears) }
  require every counts: Counts {
    if are_in_range(train.lost_gears, counts) and all_hold(needs, counts) {
      is_listed(sets, counts)
    }
  }

  claim has_effect(train)
  claim if sets.size > 0 { are_answers(train, rates, sets) } else { nothing_fits(train) }

  prove every counts: Counts { fits_with(train, counts) == all_hold(needs, counts) } by {
    fits_if_met(train, rates, rings, needs, counts)
  }

  prove every gear, _ in train.lost_gears {
    if depend_on(needs, gear) { not has_no_effect(train, gear) }
  } by {
    no_effect_if_not_needed(train, rates, rings, needs, gear)
  }

  prove every set in sets {
    is_answer(train, set)
      and fits_and_is_in_range(train, set)
      and if set is [some(count)] { fits_only_with(train, Ratio.whole(count.value())) }
  } by {
    solution_is_answer(train, rates, rings, needs, set)
  }
}

proof fn solution_is_answer(
  train: Train,
  rates: [Rate],
  rings: [Need],
  needs: [Need],
  set: CountSet,
) {
  require train.is_well_formed(),
    describe(train, rates, rings),
    are_needs(needs, train, rates, rings)
  require is_solution(set, needs, train.lost_gears)
  claim is_answer(train, set), fits_and_is_in_range(train, set)
  claim if set is [some(count)] { fits_only_with(train, Ratio.whole(count.value())) }

  prove every counts: Counts {
    if allows(set, counts) { fits_with(train, counts) and runs_with(train, counts) }
  } by {
    hold_alike(needs, set, counts)
    fits_if_met(train, rates, rings, needs, counts)
  }

  prove every gear, count in set { (count is none) == has_no_effect(train, gear) } by {
    no_effect_if_not_needed(train, rates, rings, needs, gear)
  }

  prove every counts: Counts {
    if set is [some(_)] and fits_with(train, counts) { allows(set, counts) }
  } by {
    fits_if_met(train, rates, rings, needs, counts)
    if needs.first_where(need => need.product.has(0)) is some(need) {
      need.fixes(counts_in(set), counts, 0)
    }
  }
}

// `need` is the ring's if there is one, and otherwise the rate's.
proof fn lone_count_is_needed(
  train: Train,
  rates: [Rate],
  rings: [Need],
  needs: [Need],
  need: Need,
) {
  require train.is_well_formed(),
    describe(train, rates, rings),
    are_needs(needs, train, rates, rings)
  require train.has_lone_count(), rings.size <= 1, need.product.dependences is [:proportional]
  require every counts: Counts {
    need.holds(counts) == (rings.first() else needs[0]).holds(counts)
  }

  claim fits_only_with(train, need.value.exact()) or runs_only_with(train, need.value.exact())
  claim runs_only_with(train, need.value.exact()) == (rings.size > 0)

  // With no ring, the train runs with twice as many teeth too.
  twice = Counts { teeth: [need.value.exact().times(Ratio.whole(2))] }
  prove not twice.at(0).equals(need.value.exact()) and (rings.size > 0 or runs_with(train, twice))

  prove every counts: Counts {
    need.holds(counts) == counts.at(0).equals(need.value.exact())
  } by {
    unfold need.holds(counts)
    unfold need.product.at(counts)
  }

  prove every counts: Counts { fits_with(train, counts) == all_hold(needs, counts) } by {
    fits_if_met(train, rates, rings, needs, counts)
  }
}

proof fn lone_count_conflicts(train: Train, teeth: Ratio, count: Positive) {
  require train.is_well_formed(), train.has_lone_count(), nothing_fits(train)
  require fits_only_with(train, teeth) or runs_only_with(train, teeth),
    teeth.equals(Ratio.whole(count.value()))
  claim conflicts(train, count)

  whole = Ratio.whole(count.value())
  prove every counts: Counts { counts.at(0).equals(teeth) == counts.at(0).equals(whole) }

  prove Counts { teeth: [whole] }.at(0).equals(whole) and not fits_only_with(train, teeth)
}
