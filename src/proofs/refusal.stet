// Lemmas about the one count that a lone ? would need.
part of refusal

// `need` is the ring's if there is one, and otherwise the rate's.
proof fn lone_count_is_needed(train: Train, conditions: Conditions, need: Need) {
  require train.is_well_formed(), conditions.are_those_of(train)
  require train.has_lone_count(),
    conditions.rings.size <= 1,
    need.product.dependences is [:proportional]
  require every counts: Counts {
    need.holds(counts) == (conditions.rings.first() else conditions.needs[0]).holds(counts)
  }

  claim fits_only_with(train, need.value.exact()) or runs_only_with(train, need.value.exact())
  claim runs_only_with(train, need.value.exact()) == (conditions.rings.size > 0)

  // With no ring, the train runs with twice as many teeth too.
  twice = Counts { teeth: [need.value.exact().times(Ratio.whole(2))] }
  prove not twice.at(0).equals(need.value.exact())
    and (conditions.rings.size > 0 or runs_with(train, twice))

  prove every counts: Counts {
    need.holds(counts) == counts.at(0).equals(need.value.exact())
  } by {
    unfold need.holds(counts)
    unfold need.product.at(counts)
  }

  prove every counts: Counts {
    fits_with(train, counts) == all_hold(conditions.needs, counts)
  } by {
    fits_if_met(train, conditions, counts)
  }
}

proof fn lone_count_conflicts(train: Train, teeth: Ratio, count: Positive) {
  require train.is_well_formed(), train.has_lone_count(), nothing_fits(train)
  require fits_only_with(train, teeth) or runs_only_with(train, teeth),
    teeth.equals(Ratio.whole(count.value()))
  claim conflicts(train, count)

  whole = Ratio.whole(count.value())
  prove every counts: Counts { counts.at(0).equals(teeth) == counts.at(0).equals(whole) }

  prove Counts { teeth: [whole] }.at(0).equals(whole) and not fits_only_with(train, teeth)
}
