// Lemmas about when a rate has the same value with all of a reading's sets.
part of reading

proof fn Reading.has_fixed_value(self, rate: Rate) {
  require @sets.size > 0, rate.product.is_one()
  claim @has_value(rate, rate.scale)

  prove every counts: Counts { rate.at(counts) == rate.scale.exact() } by {
    rate.product.is_always_one(counts)
  }
}

// `value` is the rate's with the first set, and `need` is for it to stay so.
proof fn Reading.has_value_if_met(self, rate: Rate, value: Fraction, need: Need) {
  require @has_sets_of(rate.gear_count()), is_need_of(need, rate, value)
  require every gear, count in @sets[0] { count is not none or not rate.product.has(gear) }
  require every counts: Counts {
    if allows(@sets[0], counts) { value.exact().equals(rate.at(counts)) }
  }

  claim if every set in @sets[1..] { need.holds(counts_in(set)) } {
    @has_value(rate, value)
  } else {
    @has_value(rate, none)
  }

  first = counts_in(@sets[0])
  prove allows(@sets[0], first)
  prove every set in @sets {
    need.holds(counts_in(set)) == rate.at(counts_in(set)).equals(rate.at(first))
  }

  prove every set in @sets {
    every counts: Counts {
      if allows(set, counts) { need.holds(counts) == need.holds(counts_in(set)) }
    }
  } by {
    need.same_with(counts, counts_in(set))
  }
}
