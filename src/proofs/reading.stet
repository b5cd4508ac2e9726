// Lemmas that carry what's known of a reading's rates over to every way that the train could run.
part of reading

proof fn Reading.describes_runs(self, train: Train) {
  require train.is_well_formed(), @motions.size == train.arbors.size, are_forced(train, @motions)
  require every count: Ratio {
    beats_twice_per_tooth(@beats_per_hour, train.escape_wheel, @motions, count)
  }

  claim @describes(train)

  prove every run: Run {
    if run.suits(train) {
      run.rate_of(train, :beats).equals(@beats_per_hour.at(run.count))
    }
  } by {
    (wheel, count, two) = (train.escape_wheel, run.count, Ratio.whole(2))
    (actual, found) = (run.arbors[wheel.arbor], @motions[wheel.arbor].at(count))
    actual.passes_alike(found, wheel, count)
    multiply_sides(actual.passing(wheel, count), found.passing(wheel, count), two, two)
    substitute(
      @beats_per_hour.at(count),
      found.passing(wheel, count).times(two),
      run.rate_of(train, :beats),
    )
  }
}

proof fn Reading.gives_rate(self, train: Train, subject: Subject, rate: Rate, run: Run) {
  require train.is_well_formed(), @describes(train), @has_rate(subject, rate), run.suits(train)
  claim run.rate_of(train, subject).equals(rate.at(run.count))

  turns_if_it_runs(train, @motions, run)
}

proof fn Reading.fits_if_met(self, train: Train, wanted: Wanted, rate: Rate, count: Ratio) {
  require train.is_well_formed(),
    @describes(train),
    train.wanted == wanted,
    @has_rate(wanted.subject, rate)
  claim fits_with(train, count)
    == (runs_with(train, count) and rate.at(count).equals(wanted.per_hour.exact()))

  prove every run: Run {
    if run.suits(train) {
      run.fits(train) == rate.at(run.count).equals(wanted.per_hour.exact())
    }
  } by {
    @gives_rate(train, wanted.subject, rate, run)
    substitute(run.rate_of(train, wanted.subject), rate.at(run.count), wanted.per_hour.exact())
  }
}

proof fn Reading.no_effect_if_fixed(self, train: Train, subject: Subject, rate: Rate) {
  require train.is_well_formed(), @describes(train), @has_rate(subject, rate)
  require every count: Ratio {
    runs_with(train, count) and run_at(@motions, count).suits(train)
  }

  claim has_no_effect(train, subject) == (rate.dependence is :fixed)

  unfold has_no_effect(train, subject)
  prove every one: Run, other: Run {
    if one.suits(train) and other.suits(train) {
      one.rate_of(train, subject).equals(other.rate_of(train, subject))
        == (rate.dependence is :fixed or one.count.equals(other.count))
    }
  } by {
    @gives_rate(train, subject, rate, one)
    @gives_rate(train, subject, rate, other)
    rate.differs_at_each_count(one.count, other.count)
    substitute_both(
      one.rate_of(train, subject),
      other.rate_of(train, subject),
      rate.at(one.count),
      rate.at(other.count),
    )
  }

  // If the count matters at all, then one tooth and two give different rates.
  (first, second) = (run_at(@motions, Ratio.whole(1)), run_at(@motions, Ratio.whole(2)))
  prove first.suits(train) and second.suits(train)
  prove first.rate_of(train, subject).equals(second.rate_of(train, subject))
    == (rate.dependence is :fixed)
}
