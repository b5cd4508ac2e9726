// Lemmas that carry what's known of a reading's rates over to every way that the train could run.
part of reading

proof fn Reading.describes_runs(self, train: Train) {
  require train.is_well_formed(), @motions.size == train.arbors.size, are_forced(train, @motions)
  require every counts: Counts {
    beats_twice_per_tooth(@beats_per_hour, train.escape_wheel, @motions, counts)
  }

  claim @describes(train)

  prove every run: Run {
    if run.suits(train) {
      run.rate_of(train, :beats).equals(@beats_per_hour.at(run.counts))
    }
  } by {
    (wheel, counts, two) = (train.escape_wheel, run.counts, Ratio.whole(2))
    (actual, found) = (run.arbors[wheel.arbor], @motions[wheel.arbor].at(counts))
    actual.passes_alike(found, wheel, counts)
    multiply_sides(actual.passing(wheel, counts), found.passing(wheel, counts), two, two)
    substitute(
      @beats_per_hour.at(counts),
      found.passing(wheel, counts).times(two),
      run.rate_of(train, :beats),
    )
  }
}

proof fn Reading.gives_rate(self, train: Train, subject: Subject, rate: Rate, run: Run) {
  require train.is_well_formed(), @describes(train), @has_rate(subject, rate), run.suits(train)
  claim run.rate_of(train, subject).equals(rate.at(run.counts))

  turns_if_it_runs(train, @motions, run)
}

proof fn Reading.fits_if_met(self, train: Train, wanted: Wanted, rate: Rate, counts: Counts) {
  require train.is_well_formed(),
    @describes(train),
    train.wanted == [wanted],
    @has_rate(wanted.subject, rate)
  claim fits_with(train, counts)
    == (runs_with(train, counts) and rate.at(counts).equals(wanted.per_hour.exact()))

  prove every run: Run {
    if run.suits(train) {
      run.fits(train) == rate.at(run.counts).equals(wanted.per_hour.exact())
    }
  } by {
    @gives_rate(train, wanted.subject, rate, run)
    substitute(run.rate_of(train, wanted.subject), rate.at(run.counts), wanted.per_hour.exact())
  }
}
