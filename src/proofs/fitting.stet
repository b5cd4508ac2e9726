// Lemmas that carry what's known of the needs over to the counts that a train runs and fits with.
part of fitting

pub proof fn fits_if_met(train: Train, conditions: Conditions, counts: Counts) {
  require train.is_well_formed(), conditions.are_those_of(train)
  claim fits_with(train, counts) == all_hold(conditions.needs, counts)
  claim if fits_with(train, counts) { runs_with(train, counts) }

  prove every run: Run {
    if run.suits(train) {
      run.fits(train) == all_hold(conditions.needs[..conditions.rates.size], run.counts)
    }
  } by {
    prove every index, wanted in train.wanted {
      run.rate_of(train, wanted.subject).equals(wanted.per_hour.exact())
        == conditions.needs[index].holds(run.counts)
    } by {
      unfold is_rate_of(train, wanted.subject, conditions.rates[index])
    }
  }
}

// Two runs have the same rate just when the counts make the same of its product.
proof fn rates_follow_product(train: Train, subject: Subject, rate: Rate, one: Run, other: Run) {
  require train.is_well_formed(),
    subject.belongs(train.arbors.size),
    is_rate_of(train, subject, rate)
  require one.suits(train), other.suits(train)
  claim one.rate_of(train, subject).equals(other.rate_of(train, subject))
    == rate.product.at(one.counts).equals(rate.product.at(other.counts))

  substitute_both(
    one.rate_of(train, subject),
    other.rate_of(train, subject),
    rate.at(one.counts),
    rate.at(other.counts),
  )
  multiply_sides(
    rate.product.at(one.counts),
    rate.product.at(other.counts),
    rate.scale.exact(),
    rate.scale.exact(),
  )
}

// A new count for one gear does no harm just when no need depends on that gear.
proof fn changing_count(
  train: Train,
  conditions: Conditions,
  counts: Counts,
  gear: Size,
  teeth: Ratio,
) {
  require train.is_well_formed(), conditions.are_those_of(train)
  require gear < train.lost_gears.size, runs_with(train, counts)
  claim (runs_with(train, counts.changed(gear, teeth))
      and give_same_rates(train, counts, counts.changed(gear, teeth)))
    == (not depend_on(conditions.needs, gear) or counts.at(gear).equals(teeth))

  after = counts.changed(gear, teeth)
  is_same = counts.at(gear).equals(teeth)

  prove every ring in conditions.rings {
    ring.holds(after) == (not ring.product.has(gear) or is_same)
  } by {
    if ring.product.has(gear) { ring.fixes(counts, after, gear) }
  }

  prove every rate in conditions.rates {
    rate.product.at(counts).equals(rate.product.at(after))
      == (not rate.product.has(gear) or is_same)
  } by {
    rate.product.changes_by(counts, after, gear)
  }

  if runs_with(train, after) {
    same_rates_if_same_products(train, conditions, counts, after)
  }
}

proof fn same_rates_if_same_products(
  train: Train,
  conditions: Conditions,
  before: Counts,
  after: Counts,
) {
  require train.is_well_formed(),
    conditions.are_those_of(train),
    runs_with(train, before),
    runs_with(train, after)
  claim give_same_rates(train, before, after)
    == every rate in conditions.rates { rate.product.at(before).equals(rate.product.at(after)) }

  prove every one: Run, other: Run {
    if one.counts == before and other.counts == after and one.suits(train) and other.suits(train) {
      (every wanted in train.wanted {
        one.rate_of(train, wanted.subject).equals(other.rate_of(train, wanted.subject))
      })
        == every rate in conditions.rates { rate.product.at(before).equals(rate.product.at(after)) }
    }
  } by {
    prove every index, wanted in train.wanted {
      one.rate_of(train, wanted.subject).equals(other.rate_of(train, wanted.subject))
        == conditions.rates[index].product.at(before)
          .equals(conditions.rates[index].product.at(after))
    } by {
      rates_follow_product(train, wanted.subject, conditions.rates[index], one, other)
    }
  }
}

proof fn no_effect_if_not_needed(train: Train, conditions: Conditions, gear: Size) {
  require train.is_well_formed(), conditions.are_those_of(train)
  require gear < train.lost_gears.size
  claim has_no_effect(train, gear)
    == (not depend_on(conditions.needs, gear)
      and any counts: Counts { are_whole(train, counts) and runs_with(train, counts) })

  prove every counts: Counts, teeth: Ratio {
    if runs_with(train, counts) {
      (runs_with(train, counts.changed(gear, teeth))
          and give_same_rates(train, counts, counts.changed(gear, teeth)))
        == (not depend_on(conditions.needs, gear) or counts.at(gear).equals(teeth))
    }
  } by {
    changing_count(train, conditions, counts, gear, teeth)
  }

  // A gear that has no effect could have one tooth or two, and its count can't equal both.
  unfold has_no_effect(train, gear)
  prove every counts: Counts {
    if has_no_effect(train, gear) and are_whole(train, counts) and runs_with(train, counts) {
      not depend_on(conditions.needs, gear)
    }
  } by {
    teeth = if counts.at(gear).equals(Ratio.whole(1)) { Ratio.whole(2) } else { Ratio.whole(1) }
    prove teeth.is_whole() and not counts.at(gear).equals(teeth)
  }
}

proof fn answer_without_counts(train: Train, conditions: Conditions, set: CountSet) {
  require train.is_well_formed(), conditions.are_those_of(train)
  require not conditions.have_counts()
  require set.size == train.lost_gears.size, every count in set { count is none }
  claim are_answers(train, conditions.rates, [set])

  prove are_whole(train, counts_in(set)) and runs_with(train, counts_in(set))
  prove every gear, _ in train.lost_gears { has_no_effect(train, gear) } by {
    no_effect_if_not_needed(train, conditions, gear)
  }
}

proof fn answer_with_counts(train: Train, conditions: Conditions, sets: [CountSet]) {
  require train.is_well_formed(), conditions.are_those_of(train)
  require conditions.have_counts()
  require are_distinct(sets),
    every set in sets { is_solution(set, conditions.needs, train.lost_gears) }
  require every counts: Counts {
    if are_in_range(train.lost_gears, counts) and all_hold(conditions.needs, counts) {
      is_listed(sets, counts)
    }
  }

  claim has_effect(train)
  claim if sets.size > 0 { are_answers(train, conditions.rates, sets) } else { nothing_fits(train) }

  prove every counts: Counts {
    fits_with(train, counts) == all_hold(conditions.needs, counts)
  } by {
    fits_if_met(train, conditions, counts)
  }

  prove every gear, _ in train.lost_gears {
    if depend_on(conditions.needs, gear) { not has_no_effect(train, gear) }
  } by {
    no_effect_if_not_needed(train, conditions, gear)
  }

  prove every set in sets {
    is_answer(train, set)
      and fits_and_is_in_range(train, set)
      and if set is [some(count)] { fits_only_with(train, Ratio.whole(count.value())) }
  } by {
    solution_is_answer(train, conditions, set)
  }
}

proof fn solution_is_answer(train: Train, conditions: Conditions, set: CountSet) {
  require train.is_well_formed(), conditions.are_those_of(train)
  require is_solution(set, conditions.needs, train.lost_gears)
  claim is_answer(train, set), fits_and_is_in_range(train, set)
  claim if set is [some(count)] { fits_only_with(train, Ratio.whole(count.value())) }

  prove every counts: Counts {
    if allows(set, counts) { fits_with(train, counts) and runs_with(train, counts) }
  } by {
    hold_alike(conditions.needs, set, counts)
    fits_if_met(train, conditions, counts)
  }

  prove every gear, count in set { (count is none) == has_no_effect(train, gear) } by {
    no_effect_if_not_needed(train, conditions, gear)
  }

  prove every counts: Counts {
    if set is [some(_)] and fits_with(train, counts) { allows(set, counts) }
  } by {
    fits_if_met(train, conditions, counts)
    if conditions.needs.first_where(need => need.product.has(0)) is some(need) {
      need.fixes(counts_in(set), counts, 0)
    }
  }
}
